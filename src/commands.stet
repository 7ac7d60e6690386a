// Tells the three kinds of command apart. A line that's none of them is a ranking or an answer.
import ./lines { Line }

// A word that's the whole line. The current contest's session serves it, even at an open question.
pub type Request = read | undo | list | rules | help | done | quit

// The first word of a correction to the current contest's ranking. corrections.stet reads the rest.
pub type Verb = add | remove | put | swap | change

// A move or a review, which the practice as a whole obeys. With one contest, its words are names.
pub type BallotCommand = next | back | contest(typed: Text) | review

pub fn request(line: Line) -> Request? { Request.from_name(line.text.lower_ascii()) }

// Returns the verb, and the words after it.
pub fn correction(line: Line) -> (Verb, List<Text>)? {
  claim if line.text.size > 0 and line.text[0].is_digit() { result is none }

  verb = try Verb.from_name(try line.command_words.first())
  (verb, line.command_words[1..])
}

pub fn ballot_command(line: Line) -> BallotCommand? {
  claim if line.text.size > 0 and line.text[0].is_digit() { result is none }

  match line.command_words {
    ["next"] => :next
    ["back"] => :back
    ["contest", ..] => :contest(line.command_words[1..].join(" "))
    ["review"] => :review
    else => none
  }
}
