// Reads a short correction, such as `swap lee and kim`. A bare number is always a ballot number,
// and a rank is always written with the word rank.
import ./commands { Verb }
import ./counting { Candidate }
import ./editing { Correction }
import ./names { Name }
import ./notation { Question }

// The words don't have the verb's form.
pub data Misuse {}

// Reads a name, a tie or a 0, as in one rank of a ranking.
fn read_marks(candidates: [Name], words: [Text]) -> List<Candidate> {
  // Names are looked up just as a ranking's are, so an unclear one is never guessed.
  claim if succeeds {
    notation.resolve_rank(candidates, 0, notation.split_tie(words.join(" "))) returns marks
      and result == marks
  }

  claim if succeeds {
    every mark in result { mark <= candidates.size }
  }

  text = words.join(" ")
  if text.is_empty() or text.has('>') { fail Misuse {} }
  notation.resolve_rank(candidates, 0, notation.split_tie(text))
}

fn read_candidate(candidates: [Name], words: [Text]) -> Candidate {
  [candidate] = read_marks(candidates, words) else fail Misuse {}
  candidate
}

fn read_rank(words: [Text]) -> Int? {
  ["rank", number] = words else return none
  number.parse_digits(10)
}

// A name may have the keyword in it, as Linh To does. Which one divides the line is never guessed.
fn divide(words: [Text], keyword: Str) -> ([Text], [Text]) {
  at = words.find_where(word => word == keyword) else fail Misuse {}
  if words[at + 1..].any(word => word == keyword) { fail Misuse {} }
  (words[..at], words[at + 1..])
}

spec fn are_marks(candidates: [Name], words: [Text], marks: [Candidate]) -> Bool {
  read_marks(candidates, words) returns found and found == marks
}

spec fn is_rank(words: [Text], rank: Int) -> Bool {
  words.size == 2 and words[0] == "rank" and words[1].parse_digits(10) == some(rank)
}

spec fn is_only(words: [Text], keyword: [u8], at: Int) -> Bool {
  every i in 0..words.size { (words[i] == keyword) == (i == at) }
}

// The words after the verb ask for this correction, with each name and rank in its own place.
spec fn asks_for(candidates: [Name], verb: Verb, words: [Text], correction: Correction) -> Bool {
  match correction {
    :add(marks) => verb == :add and marks.size > 0 and are_marks(candidates, words, marks)
    :remove(candidate) => verb == :remove and are_marks(candidates, words, [candidate])
    :remove_rank(rank) => verb == :remove and is_rank(words, rank)
    :put(candidate, rank) => verb == :put and any at in 0..words.size {
      is_only(words, "at", at)
        and are_marks(candidates, words[..at], [candidate])
        and is_rank(words[at + 1..], rank)
    }
    :swap(one, other) => verb == :swap and any at in 0..words.size {
      is_only(words, "and", at)
        and are_marks(candidates, words[..at], [one])
        and are_marks(candidates, words[at + 1..], [other])
    }
    :change(candidate, replacement) => verb == :change and any at in 0..words.size {
      is_only(words, "to", at)
        and are_marks(candidates, words[..at], [candidate])
        and are_marks(candidates, words[at + 1..], [replacement])
    }
    :change_rank(rank, marks) => verb == :change and any at in 0..words.size {
      is_only(words, "to", at)
        and is_rank(words[..at], rank)
        and are_marks(candidates, words[at + 1..], marks)
    }
  }
}

pub fn parse(candidates: [Name], verb: Verb, words: [Text]) -> Correction fails Misuse | Question {
  claim if succeeds { asks_for(candidates, verb, words, result) }
  claim if succeeds {
    every candidate in editing.named_in(result) { candidate <= candidates.size }
  }

  match verb {
    :add => {
      marks = read_marks(candidates, words)
      if marks.is_empty() { fail Misuse {} }
      :add(marks)
    }
    :remove => match read_rank(words) {
      some(rank) => :remove_rank(rank)
      none => :remove(read_candidate(candidates, words))
    }
    :put => {
      (who, place) = divide(words, "at")
      rank = read_rank(place) else fail Misuse {}
      :put(read_candidate(candidates, who), rank)
    }
    :swap => {
      (one, other) = divide(words, "and")
      :swap(read_candidate(candidates, one), read_candidate(candidates, other))
    }
    :change => {
      (target, replacement) = divide(words, "to")
      match read_rank(target) {
        some(rank) => :change_rank(rank, read_marks(candidates, replacement))
        none => :change(read_candidate(candidates, target), read_candidate(candidates, replacement))
      }
    }
  }
}
