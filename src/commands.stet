// Tells the three kinds of command apart. A line that's none of them is a ranking or an answer.
import ./lines { Line }

// A word that's the whole line. The current contest's session serves it, even at an open question.
pub type Request = read | undo | list | rules | help | done | quit

// The first word of a correction to the current contest's ranking. corrections.stet reads the rest.
pub type Verb = add | remove | put | swap | change

// A move or a review, which the practice as a whole obeys. With one contest, its words are names.
pub type BallotCommand = next | back | contest(typed: Text) | review

pub fn request(line: Line) -> Request? { Request.from_name(line.lowercase) }

// A normalized line starts with a digit, and must never be taken for a command, with or without
// white space in front.
spec fn has_digit_first(line: Line) -> Bool {
  line.starts_with_digit or (line.text.size > 0 and line.text[0].is_digit())
}

// Returns the first word of a line that may be a command, and the rest of it. Returns none for a
// ranking, even one whose first entry is just the "add" of Addison.
fn split_first_word(line: Line) -> (Str, Str)? {
  if line.starts_with_digit { return none }
  (first, after) = line.lowercase.cut(' ')
  rest = (after else "").trim_start()
  if rest.starts_with(">") or rest.starts_with("=") { return none }
  (first, rest)
}

// Returns the verb, and the words after it.
pub fn correction(line: Line) -> (Verb, List<Text>)? {
  claim if has_digit_first(line) { result is none }

  (first, rest) = try split_first_word(line)
  (try Verb.from_name(first), rest.words().map(word => copy word))
}

pub fn ballot_command(line: Line) -> BallotCommand? {
  claim if has_digit_first(line) { result is none }

  match try split_first_word(line) {
    ("next", "") => :next
    ("back", "") => :back
    ("contest", rest) => :contest(rest.words().list().join(" "))
    ("review", "") => :review
    else => none
  }
}
