// The conversation with a voter: each typed line gets a few sentences in reply.
import printf
import ./contest { Contest }
import ./corrections { Misuse, Verb }
import ./counting { Ballot }
import ./editing { Refusal }
import ./election { Election }
import ./guide
import ./lines
import ./lookup { Doubt }
import ./names { Name }
import ./notation { Entries, Question }
import ./readback

part turns

// A ranking that's waiting for the voter to clear up one of its entries.
data Pending { entries: Entries, question: Question }

type Request = read | undo | list | rules | help | done | quit

pub type Session {
  pub readonly election: Frozen<Election>,  // shared by the sessions of all its contests
  pub readonly index: Size,                 // of this session's contest
  history: List<Ballot> = [],               // the last one is the current ballot
  pending: Pending? = none,
  pub readonly is_over: Bool = false,
}
  // However a ballot was made, it has only the contest's candidates.
  claim @index < @election.contests.size and every ballot in @history {
    notation.is_on_roster(@election.contests[@index].candidates, ballot)
  }
  claim if @pending is some(pending) {
    pending.question.rank_index < pending.entries.size
      and pending.question.position < pending.entries[pending.question.rank_index].size
  }
  claim every method { @election == old @election and @index == old @index }

pub fn Session.new(take election: Frozen<Election>, index: Size) -> Session {
  require index < election.contests.size

  Session { election, index }
}

pub fn Session.contest(self) -> read Contest { @election.contests[@index] }

pub fn Session.has_open_question(self) -> Bool { @pending is not none }

// The ballot as it was typed, if there is one.
pub fn Session.ballot(self) -> read Ballot? { @history.last() }

fn explain_doubt(contest: Contest, typed: Str, doubt: Doubt) -> Text {
  quoted = "\"{printf.replace_control_chars(typed)}\""
  match doubt {
    :no_such_number => "{quoted} is not a ballot number. The highest is {contest.candidates.size}."
    :no_such_name if typed.has(' ') or not names.separators_in(typed).is_empty() => "{quoted} does not start any candidate's name. In a ranking, choices need a greater-than sign between them."
    :no_such_name => "{quoted} does not start any candidate's name."
    :several(found) =>
      "{quoted} fits {found.size} candidates: {readback.describe_all(contest, found)}."
  }
}

// An entry that fits nobody here may have been meant for another contest.
fn wrong_contest_hints(election: Election, question: Question) -> List<Text> {
  claim result
    == if election.contests.size > 1
        and question.doubt is :no_such_name
        and not lines.has_stray_code(question.typed) {
          spoken_hints(election.contests, Name(question.typed))
        } else {
          []
        }

  if not election.has_several_contests() or question.doubt is not :no_such_name { return [] }
  if lines.has_stray_code(question.typed) { return [] }

  fragment = Name(question.typed)
  var sentences = List<Text>()
  for index, contest in election.contests {
    invariant sentences == spoken_hints(election.contests[..index], fragment)

    if names.fits_anyone(contest.candidates, fragment) {
      sentences.push("That fits a candidate in contest {index + 1}, {contest.title}.")
    }
  }

  sentences
}

fn ask(contest: Contest, election: Election, question: Question) -> List<Text> {
  var sentences: List<Text> = [
    "At rank {question.rank_index + 1}, {explain_doubt(contest, question.typed, question.doubt)}",
  ]

  sentences.append(wrong_contest_hints(election, question))
  sentences.push(
    "Who do you mean? Type a ballot number or a name, 0 for nobody, or undo to cancel."
  )
  sentences
}

fn explain_refusal(contest: Contest, refusal: Refusal) -> Text {
  match refusal {
    :not_ranked(candidate) => "{readback.describe(contest, candidate)}, is not in your ranking."
    :no_such_rank(0) => "Your ranking has no ranks yet."
    :no_such_rank(1) => "For that change, the rank must be 1."
    :no_such_rank(last) => "For that change, the rank must be from 1 to {last}."
  }
}

pub fn Session.status(self) -> List<Text> {
  claim tells_state(self, result)

  if @pending is some(pending) { return ask(@contest(), @election.value, pending.question) }
  ballot = @history.last() else return ["You have no ranking yet.", guide.how_to_rank]
  readback.read_back(@contest(), ballot)
}

// The reply to a line that has to wait until the open question is answered.
pub fn Session.insist_on_answer(self) -> List<Text> {
  var sentences: List<Text> = ["Nothing changed. There is a question to answer first."]
  sentences.append(@status())
  sentences
}

// A step that changes nothing isn't kept, so that undo always takes something back.
fn Session.adopt(edit self, take ballot: Ballot) -> List<Text> {
  proved require notation.is_on_roster(@contest().candidates, ballot)

  claim is_adopted(old self, self, old ballot) and tells_state(self, result)

  @pending = none
  if not (@history.last() is some(current) and current == ballot) { @history.push(ballot) }
  @status()
}

fn Session.undo(edit self) -> List<Text> {
  claim is_served(old self, self, :undo, result)

  if @pending.take() is none and @history.pop() is none { return ["There is nothing to undo."] }
  var sentences: List<Text> = ["Undone."]
  sentences.append(@status())
  sentences
}

fn Session.serve(edit self, request: Request) -> List<Text> {
  claim is_served(old self, self, request, result)

  match request {
    :read => @status()
    :undo => @undo()
    :list => guide.candidates(@contest())
    :rules => guide.rules(@contest().rules)
    :help => guide.help(@election.value)
    :done | :quit => {
      @is_over = true
      []
    }
  }
}

fn Session.enter(edit self, entries: Entries) -> List<Text> {
  claim is_entered(old self, self, entries) and tells_state(self, result)

  ballot = notation.resolve(@contest().candidates, entries) catch question {
    @pending = Pending { entries, question }
    return @status()
  }

  @adopt(ballot)
}

fn Session.correct(edit self, verb: Verb, words: [Text]) -> List<Text> {
  claim is_corrected(old self, self, verb, words, result)

  // The voter might mean either the unfinished ranking or the one before it.
  if @has_open_question() { return @insist_on_answer() }

  current = @history.last() else []
  ballot = editing.corrected(
    current,
    corrections.parse(@contest().candidates, verb, words),
  ) catch e {
    var sentences: List<Text> = [
      "Nothing changed.",
      match e {
        Misuse(_) => "{verb.usage}"
        Question(question) => explain_doubt(@contest(), question.typed, question.doubt)
        Refusal(refusal) => explain_refusal(@contest(), refusal)
      },
    ]

    if e is Question(question) {
      sentences.append(wrong_contest_hints(@election.value, question))
      if question.doubt is :several(_) {
        sentences.push(
          "Type the whole correction again, with a ballot number in place of that name. A number alone would start a new ranking."
        )
      }
    }

    return sentences
  }

  @adopt(ballot)
}

// A lone name or number answers the open question, if there is one. Anything else is a new ranking.
// A lone tie could pass for an answer, so the voter is told that it isn't one.
fn Session.enter_or_answer(edit self, line: Str) -> List<Text> {
  claim is_ranked_or_answered(old self, self, line) and tells_of_line(old self, self, line, result)
  claim asks_about_high_digit(old self, self, line)

  if not line.has('>') and @pending.take() is some(pending) {
    if line.has('=') {
      var sentences: List<Text> = ["A tie cannot answer a question, so this is a new ranking."]
      sentences.append(@enter(notation.split(line)))
      return sentences
    }

    Pending { entries, question } = take pending
    var answered = entries
    answered[question.rank_index][question.position] = line
    return @enter(answered)
  }

  entries = notation.split_ranking(@contest().candidates, line)
  proof notation.only_high_digits_are_doubted(@contest().candidates, entries, line)
  @enter(entries)
}

pub fn Session.respond(edit self, input: [u8]) -> List<Text> {
  spec typed = lines.tidy(input.utf8() else "")

  claim is_turn(old self, self, typed, result)
  claim asks_about_high_digit(old self, self, typed)
  claim @is_over == (old @is_over or typed.lower_ascii() == "done" or typed.lower_ascii() == "quit")

  // Whatever the line was, the voter hears about any change, and loses at most one earlier ballot.
  claim is_unchanged(old self, self)
    or tells_state(self, result)
    or (result.size > 0 and tells_state(self, result[1..]))
  claim (old @history).is_prefix_of(@history) or typed.lower_ascii() == "undo"

  // Replacing the bad bytes could turn one name into the start of another.
  text = input.utf8() else return ["That line is not UTF-8 text. Nothing changed."]
  line = lines.tidy(text)
  if line.is_empty() { return [] }
  if Request.from_name(line.lower_ascii()) is some(request) { return @serve(request) }
  if corrections.split_verb(line) is some((verb, words)) { return @correct(verb, words) }
  @enter_or_answer(line)
}

// An earlier ranking's line is withheld after one that wasn't understood, or it would pass for
// that.
pub fn Session.closing_sentence(self) -> Text? {
  claim if @pending is not none {
    result is some(sentence) and not sentence.starts_with("Normalized line")
  } else if @history.last() is some(ballot) {
    result == some(readback.normalized_sentence(counting.count(@contest().rules, ballot).ranking))
  } else {
    result is none
  }

  if @has_open_question() {
    return "Your last ranking was not understood, so there is no normalized line."
  }

  readback.normalized_sentence(counting.count(@contest().rules, try @history.last()).ranking)
}

pub fn Session.farewell(self) -> List<Text> {
  claim result.size > 0
  claim if @pending is none and @history.last() is some(ballot) {
    result[result.size - 1]
      == readback.normalized_sentence(counting.count(@contest().rules, ballot).ranking)
  } else {
    every sentence in result { not sentence.starts_with("Normalized line") }
  }

  var sentences: List<Text> = [guide.practice_is_over]
  if @closing_sentence() is some(sentence) { sentences.push(sentence) }
  sentences
}
