// The conversation with a voter: each typed line gets a few sentences in reply.
import printf
import unicode
import ./contest { Contest }
import ./counting { Ballot }
import ./guide
import ./notation { Doubt, Entries, Question }
import ./readback

// A ranking that's waiting for the voter to clear up one of its entries.
data Pending { entries: Entries, question: Question }

type Request = read | undo | list | rules | help | done | quit

pub type Session {
  contest: Contest,
  history: List<Ballot> = [],  // the last one is the current ballot
  pending: Pending? = none,
  pub readonly is_over: Bool = false,
}

pub fn Session.new(take contest: Contest) -> Session { Session { contest } }

pub fn Session.has_open_question(self) -> Bool { @pending is not none }

pub fn Session.greeting(self) -> List<Text> { guide.greeting(@contest) }

fn explain_doubt(contest: Contest, typed: Str, doubt: Doubt) -> Text {
  quoted = "\"{printf.replace_control_chars(typed)}\""
  match doubt {
    :no_such_number => "{quoted} is not a ballot number. The highest is {contest.candidates.size}."
    :no_such_name => "{quoted} does not start any candidate's name."
    :several(found) =>
      "{quoted} fits {found.size} candidates: {readback.describe_all(contest, found)}."
  }
}

fn ask(contest: Contest, question: Question) -> List<Text> {
  [
    "At rank {question.rank_index + 1}, {explain_doubt(contest, question.typed, question.doubt)}",
    "Who do you mean? Type a ballot number or a name, 0 for nobody, or undo to cancel.",
  ]
}

fn Session.status(self) -> List<Text> {
  if @pending is some(pending) { return ask(@contest, pending.question) }
  ballot = @history.last() else return ["You have no ranking yet.", guide.how_to_rank]
  readback.read_back(@contest, ballot)
}

// A step that changes nothing isn't kept, so that undo always takes something back.
fn Session.adopt(edit self, take ballot: Ballot) -> List<Text> {
  @pending = none
  if not (@history.last() is some(current) and current == ballot) { @history.push(ballot) }
  @status()
}

fn Session.undo(edit self) -> List<Text> {
  if @pending.take() is none and @history.pop() is none { return ["There is nothing to undo."] }
  var sentences: List<Text> = ["Undone."]
  sentences.append(@status())
  sentences
}

fn Session.serve(edit self, request: Request) -> List<Text> {
  match request {
    :read => @status()
    :undo => @undo()
    :list => guide.candidates(@contest)
    :rules => guide.rules(@contest.rules)
    :help => guide.help
    :done | :quit => {
      @is_over = true
      []
    }
  }
}

fn Session.enter(edit self, entries: Entries) -> List<Text> {
  ballot = notation.resolve(@contest.candidates, entries) catch question {
    @pending = Pending { entries, question }
    return @status()
  }

  @adopt(ballot)
}

// A lone name or number answers the open question, if there is one. Anything else is a new ranking.
fn Session.enter_or_answer(edit self, line: Str) -> List<Text> {
  if not line.has('>') and not line.has('=') and @pending.take() is some(pending) {
    Pending { entries, question } = take pending
    var answered = entries
    answered[question.rank_index][question.position] = line
    return @enter(answered)
  }

  @enter(notation.split(line))
}

pub fn Session.respond(edit self, input: [u8]) -> List<Text> {
  // Replacing the bad bytes could turn one name into the start of another.
  text = input.utf8() else return ["That line is not UTF-8 text. Nothing changed."]
  line = unicode.trim(text)
  if line.is_empty() { return [] }
  if Request.from_name(line.lower_ascii()) is some(request) { return @serve(request) }
  @enter_or_answer(line)
}

// An earlier ranking's line is withheld after one that wasn't understood, or it would pass for
// that.
pub fn Session.farewell(self) -> List<Text> {
  var sentences: List<Text> = ["Practice is over. No vote was cast."]
  if @has_open_question() {
    sentences.push("Your last ranking was not understood, so there is no normalized line.")
  } else if @history.last() is some(ballot) {
    sentences.push(readback.normalized_sentence(counting.count(@contest.rules, ballot).ranking))
  }

  sentences
}
