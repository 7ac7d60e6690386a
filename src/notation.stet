// Reads and writes lines such as `mar>2>lee=kim`.
import unicode
import ./counting { Ballot, Candidate, Rules }
import ./lines
import ./lookup { Doubt, identify }
import ./names { Name }

part number_pad, round_trip

// What was typed at each rank, before any name is looked up.
pub type Entries = List<List<Text>>

// An entry that isn't understood, and where it is in its Entries.
pub data Question { rank_index: Size, position: Size, typed: Text, doubt: Doubt }

pub fn split_tie(text: Str) -> List<Text> {
  claim result == text.parts('=')

  text.split('=').map(entry => copy entry)
}

pub fn split(line: Str) -> Entries {
  claim result.size == line.parts('>').size
  claim every i in 0..result.size { result[i] == line.parts('>')[i].parts('=') }

  line.split('>').map(rank => split_tie(rank))
}

// Two or more digits, which aren't a candidate's number as the program writes it.
pub spec fn is_pad_line(candidates: [Name], line: [u8]) -> Bool {
  line.size >= 2
    and (every byte in line { '0' <= byte <= '9' })
    and every number in 1..=candidates.size { line != decimal(number) }
}

pub spec fn has_a_rank_for_each(entries: Entries, digits: [u8]) -> Bool {
  entries.size == digits.size
    and every i in 0..digits.size { entries[i].size == 1 and entries[i][0] == [digits[i]] }
}

// A line such as `312`, from a number pad, has a rank for each digit. But `12` stays one number if
// there's a candidate 12, since it's the normalized line for that candidate alone.
pub fn split_ranking(candidates: [Name], line: Str) -> Entries {
  claim if is_pad_line(candidates, line) {
    has_a_rank_for_each(result, line)
  } else {
    result == split(line)
  }

  if line.size < 2 or not lookup.is_number(line) { return split(line) }
  if line[0] != '0' and line.parse_digits(10) is some(number) and number <= candidates.size {
    proof one_decimal(line)
    return split(line)
  }

  line.bytes.map(digit => ["{Char(digit)}"])
}

// The entries are all ballot numbers, or 0.
spec fn are_numbers(candidates: [Name], entries: [Text]) -> Bool {
  every entry in entries {
    entry.parse_digits(10) is some(number) and number <= candidates.size
  }
}

spec fn numbered_marks(entries: [Text]) -> [Int] {
  entries.map(entry => value_of_digits(entry, 10)).filter(number => number > 0)
}

pub fn resolve_rank(candidates: [Name], rank_index: Size, entries: [Text]) -> List<Candidate> {
  claim succeeds == every entry in entries { identify(candidates, entry) succeeds }
  claim if succeeds {
    result == entries.filter_map(entry => identify(candidates, entry) catch _ { none })
  }

  claim if are_numbers(candidates, entries) { succeeds and result == numbered_marks(entries) }
  claim if succeeds {
    every mark in result { mark <= candidates.size }
  }

  claim if fails question {
    question.rank_index == rank_index
      and question.position < entries.size
      and identify(candidates, entries[question.position]) fails doubt
      and doubt == question.doubt
  }

  var marks = List<Candidate>()
  for position, entry in entries {
    mark = identify(candidates, entry) catch doubt {
      fail Question { rank_index, position, typed: unicode.trim(entry), doubt }
    }

    if mark is some(candidate) { marks.push(candidate) }
  }

  marks
}

// `used` is `whole` up to its last mark.
pub spec fn is_used_part(used: [List<Candidate>], whole: [List<Candidate>]) -> Bool {
  used.size <= whole.size
    and used == whole[..used.size]
    and (used.size == 0 or used[used.size - 1].size > 0)
    and every i in used.size..whole.size { whole[i].size == 0 }
}

// Empty ranks after the last mark are just the unused part of the ballot, and not gaps.
pub fn drop_unused_ranks(edit ballot: Ballot) {
  claim is_used_part(ballot, old ballot)

  while ballot.last() is some(marks) and marks.is_empty() { _ = ballot.pop() }
}

// Fails with a Question about the first entry that isn't understood. Leaving that entry out could
// change what counts at the other ranks, so there's no partial answer.
pub fn resolve(candidates: [Name], entries: Entries) -> Ballot {
  claim succeeds == every rank in entries {
    every entry in rank { identify(candidates, entry) succeeds }
  }

  claim if succeeds {
    result.size <= entries.size and every i in 0..entries.size {
      resolve_rank(candidates, i, entries[i]) returns marks
        and if i < result.size { result[i] == marks } else { marks.size == 0 }
    }
  }

  claim if entries.all(rank => are_numbers(candidates, rank)) {
    succeeds and every i in 0..entries.size {
      if i < result.size {
        result[i] == numbered_marks(entries[i])
      } else {
        numbered_marks(entries[i]).size == 0
      }
    }
  }

  claim if succeeds and result.size > 0 { result[result.size - 1].size > 0 }
  claim if succeeds { is_on_roster(candidates, result) }

  // The question is about an entry that really isn't understood, and says where it is.
  claim if fails question {
    question.rank_index < entries.size
      and question.position < entries[question.rank_index].size
      and identify(candidates, entries[question.rank_index][question.position]) fails doubt
      and doubt == question.doubt
  }

  var ballot: Ballot = []
  for rank_index, rank in entries { ballot.push(resolve_rank(candidates, rank_index, rank)) }
  drop_unused_ranks(edit ballot)
  ballot
}

fn write_tie(marks: [Candidate]) -> Text {
  claim result == tie_text(marks)

  marks.map(mark => "{mark}").join("=")
}

// Writes an effective ranking by ballot number, since a name could fit more than one candidate.
// An empty one is 0, which a screen reader can speak.
pub fn normalized_line(ranking: Ballot) -> Text {
  claim result == if ranking.size == 0 { "0" } else { line_text(ranking) }

  if ranking.is_empty() { "0" } else { ranking.map(marks => write_tie(marks)).join(">") }
}

pub spec fn is_on_roster(candidates: [Name], ballot: [List<Candidate>]) -> Bool {
  every marks in ballot {
    every mark in marks { mark <= candidates.size }
  }
}
