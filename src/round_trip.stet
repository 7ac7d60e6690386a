// Proves that a normalized line reads back. The results that other modules use come first.
part of notation

// Whatever the ballot and the rules, the normalized line is understood without a question, and
// counts as the same effective ranking.
pub proof fn normalized_line_reads_back(candidates: [Name], rules: Rules, ballot: Ballot) {
  require is_on_roster(candidates, ballot)

  spec ranking = counting.count(rules, ballot).ranking
  claim resolve(candidates, split_ranking(candidates, normalized_line(ranking))) returns again
    and again == ranking
    and counting.count(rules, again).ranking == ranking

  ranking_reads_back(candidates, ranking)
  normalized_line_is_no_pad_line(candidates, ranking)
}

pub spec fn is_numeric(text: [u8]) -> Bool {
  every byte in text { byte.is_digit() or byte == '>' or byte == '=' }
}

// The line can't be mistaken for a command, and has no spaces to trim.
pub proof fn normalized_line_is_numeric(ranking: Ballot) {
  require every marks in ranking { marks.size > 0 }

  spec line = normalized_line(ranking)
  claim line.size > 0 and line[0].is_digit() and is_numeric(line)

  prove every marks in ranking {
    is_numeric(tie_text(marks)) and tie_text(marks).size > 0 and tie_text(marks)[0].is_digit()
  }
}

pub proof fn tidying_keeps_a_numeric_line(line: Str) {
  require is_numeric(line)

  claim lines.tidy(line) == line

  prove unicode.trim(line) == line

  unicode.utf8_round_trips_text(line)
  unicode.utf8_round_trips_text(lines.tidy(line))
}

spec fn tie_text(marks: [Candidate]) -> [u8] { marks.map(mark => decimal(mark)).join("=") }

spec fn line_text(ranking: [List<Candidate>]) -> [u8] {
  ranking.map(marks => tie_text(marks)).join(">")
}

proof fn split_undoes_join(pieces: [[u8]], separator: u8) {
  require pieces.size > 0, every piece in pieces { not piece.has(separator) }
  decreases pieces.size

  claim pieces.join([separator]).parts(separator) == pieces

  last = pieces.size - 1
  if last > 0 { split_undoes_join(pieces[..last], separator) }
}

proof fn tie_splits_into_numbers(marks: [Candidate]) {
  require marks.size > 0, every mark in marks { mark <= Int.max_value() }

  claim tie_text(marks).parts('=') == marks.map(mark => decimal(mark))
  claim not tie_text(marks).has('>')
}

proof fn tie_reads_back(candidates: [Name], entries: [Text], marks: [Candidate]) {
  require every mark in marks { mark <= candidates.size }
  require entries == marks.map(mark => decimal(mark))

  claim are_numbers(candidates, entries) and numbered_marks(entries) == marks

  prove every i in 0..marks.size {
    entries[i].parse_digits(10) == some(marks[i]) and value_of_digits(entries[i], 10) == marks[i]
  }
}

proof fn ranking_reads_back(candidates: [Name], ranking: Ballot) {
  require is_on_roster(candidates, ranking), every marks in ranking { marks.size > 0 }

  claim resolve(candidates, split(normalized_line(ranking))) returns again and again == ranking

  entries = split(normalized_line(ranking))
  if ranking.size == 0 {
    prove entries.size == 1 and entries[0].size == 1 and entries[0][0] == "0"
    prove are_numbers(candidates, entries[0]) and numbered_marks(entries[0]).size == 0
  } else {
    prove every marks in ranking {
      not tie_text(marks).has('>')
        and tie_text(marks).parts('=') == marks.map(mark => decimal(mark))
    } by {
      tie_splits_into_numbers(marks)
    }

    split_undoes_join(ranking.map(marks => tie_text(marks)), '>')
    prove entries.size == ranking.size
    prove every i in 0..ranking.size {
      are_numbers(candidates, entries[i]) and numbered_marks(entries[i]) == ranking[i]
    } by {
      tie_reads_back(candidates, entries[i], ranking[i])
    }
  }
}

// It has a sign in it, or else it's 0 or one candidate's number.
proof fn normalized_line_is_no_pad_line(candidates: [Name], ranking: Ballot) {
  require is_on_roster(candidates, ranking), every marks in ranking { marks.size > 0 }

  claim not is_pad_line(candidates, normalized_line(ranking))
}
