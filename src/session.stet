// The conversation with a voter: each typed line gets a few sentences in reply.
import printf
import unicode
import ./contest { Contest }
import ./counting { Ballot }
import ./notation { Doubt, Entries, Question }
import ./readback

pub type Session {
  contest: Contest,
  ballot: Ballot? = none,
  pub readonly is_unsettled: Bool = false,  // the last ranking wasn't understood
}

pub fn Session.new(take contest: Contest) -> Session { Session { contest } }

const how_to_start = "Type a ranking, with a greater-than sign between your choices."

pub fn Session.greeting(self) -> List<Text> {
  ["This is a practice ballot for {@contest.title}.", how_to_start]
}

fn explain_doubt(contest: Contest, typed: Str, doubt: Doubt) -> Text {
  quoted = "\"{printf.replace_control_chars(typed)}\""
  match doubt {
    :no_such_number => "{quoted} is not a ballot number. The highest is {contest.candidates.size}."
    :no_such_name => "{quoted} does not start any candidate's name."
    :several(found) =>
      "{quoted} fits {found.size} candidates: {readback.describe_all(contest, found)}."
  }
}

fn ask(contest: Contest, question: Question) -> List<Text> {
  ["At rank {question.rank_index + 1}, {explain_doubt(contest, question.typed, question.doubt)}"]
}

fn Session.enter(edit self, entries: Entries) -> List<Text> {
  ballot = notation.resolve(@contest.candidates, entries) catch question {
    @is_unsettled = true
    return ask(@contest, question)
  }

  @is_unsettled = false
  @ballot = ballot
  readback.read_back(@contest, ballot)
}

pub fn Session.respond(edit self, input: [u8]) -> List<Text> {
  // Replacing the bad bytes could turn one name into the start of another.
  text = input.utf8() else return ["That line is not UTF-8 text. Nothing changed."]
  line = unicode.trim(text)
  if line.is_empty() { return [] }
  @enter(notation.split(line))
}

// An earlier ranking's line is withheld after one that wasn't understood, or it would pass for
// that.
pub fn Session.farewell(self) -> List<Text> {
  var sentences: List<Text> = ["Practice is over. No vote was cast."]
  if @is_unsettled {
    sentences.push("Your last ranking was not understood, so there is no normalized line.")
  } else if @ballot is some(ballot) {
    sentences.push(readback.normalized_sentence(counting.count(@contest.rules, ballot).ranking))
  }

  sentences
}
