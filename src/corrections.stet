// Reads a short correction, such as `swap lee and kim`. A bare number is always a ballot number,
// and a rank is always written with the word rank.
import unicode
import ./counting { Candidate }
import ./editing { Correction }
import ./names { Name }
import ./notation { Question }

pub table Verb | usage: Str {
  add          | "To add a last choice, type a line like: add 3."
  remove       | "To remove a candidate, type a line like: remove 3. For a whole rank: remove rank 2."
  put          | "To move or insert a candidate, type a line like: put 3 at rank 1."
  swap         | "To swap two candidates, type a line like: swap 3 and 1."
  change       | "To replace a candidate, type a line like: change 3 to 1. For a whole rank: change rank 2 to 1."
}

// The words don't have the verb's form.
pub data Misuse {}

// Returns none for a ranking, even one that starts with a fragment such as the "add" of Addison.
pub fn split_verb(line: Str) -> (Verb, List<Text>)? {
  words = unicode.words(line).map(word => word.lower_ascii())
  verb = try Verb.from_name(try words.first())
  if words.get(1) is some(next) and (next.starts_with(">") or next.starts_with("=")) { return none }
  (verb, words[1..])
}

// Reads a name, a tie or a 0, as in one rank of a ranking.
fn read_marks(candidates: [Name], words: [Text]) -> List<Candidate> {
  text = words.join(" ")
  if text.is_empty() or text.has('>') { fail Misuse {} }
  notation.resolve_rank(candidates, 0, notation.split_tie(text))
}

fn read_candidate(candidates: [Name], words: [Text]) -> Candidate {
  [candidate] = read_marks(candidates, words) else fail Misuse {}
  candidate
}

fn read_rank(words: [Text]) -> Int? {
  ["rank", number] = words else return none
  number.parse_digits(10)
}

// A name may have the keyword in it, as Linh To does. Which one divides the line is never guessed.
fn divide(words: [Text], keyword: Str) -> ([Text], [Text]) {
  at = words.find_where(word => word == keyword) else fail Misuse {}
  if words[at + 1..].any(word => word == keyword) { fail Misuse {} }
  (words[..at], words[at + 1..])
}

pub fn parse(candidates: [Name], verb: Verb, words: [Text]) -> Correction fails Misuse | Question {
  match verb {
    :add => {
      marks = read_marks(candidates, words)
      if marks.is_empty() { fail Misuse {} }
      :add(marks)
    }
    :remove => match read_rank(words) {
      some(rank) => :remove_rank(rank)
      none => :remove(read_candidate(candidates, words))
    }
    :put => {
      (who, place) = divide(words, "at")
      rank = read_rank(place) else fail Misuse {}
      :put(read_candidate(candidates, who), rank)
    }
    :swap => {
      (one, other) = divide(words, "and")
      :swap(read_candidate(candidates, one), read_candidate(candidates, other))
    }
    :change => {
      (target, replacement) = divide(words, "to")
      match read_rank(target) {
        some(rank) => :change_rank(rank, read_marks(candidates, replacement))
        none => :change(read_candidate(candidates, target), read_candidate(candidates, replacement))
      }
    }
  }
}
