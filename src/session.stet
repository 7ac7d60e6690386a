// The state of the conversation in one contest. Each line may change it, and gets a reply in the
// words of guide.stet and readback.stet.
import ./commands { Request, Verb }
import ./contest { Contest }
import ./corrections { Misuse }
import ./counting { Ballot }
import ./editing { Refusal }
import ./election { Election }
import ./guide
import ./lines { Line }
import ./notation { Entries, Question }
import ./readback

part turns

// A ranking that's waiting for the voter to clear up one of its entries.
data Pending { entries: Entries, question: Question }

pub type Session {
  pub readonly election: Frozen<Election>,  // shared by the sessions of all its contests
  pub readonly index: Size,                 // of this session's contest
  history: List<Ballot> = [],               // the last one is the current ballot
  pending: Pending? = none,
  pub readonly is_over: Bool = false,
}
  // However a ballot was made, it has only the contest's candidates.
  claim @index < @election.contests.size and every ballot in @history {
    notation.is_on_roster(@election.contests[@index].candidates, ballot)
  }
  claim if @pending is some(pending) {
    pending.question.rank_index < pending.entries.size
      and pending.question.position < pending.entries[pending.question.rank_index].size
  }
  claim every method { @election == old @election and @index == old @index }

pub fn Session.new(take election: Frozen<Election>, index: Size) -> Session {
  require index < election.contests.size

  Session { election, index }
}

pub fn Session.contest(self) -> read Contest { @election.contests[@index] }

pub fn Session.has_open_question(self) -> Bool { @pending is not none }

// The ballot as it was typed, if there is one.
pub fn Session.ballot(self) -> read Ballot? { @history.last() }

pub fn Session.status(self) -> List<Text> {
  claim tells_state(self, result)

  if @pending is some(pending) {
    return guide.ask(@contest(), @election.value, pending.question)
  }

  ballot = @history.last() else return [guide.no_ranking_yet, guide.how_to_rank]
  readback.read_back(@contest(), ballot)
}

// The reply to a line that has to wait until the open question is answered.
pub fn Session.insist_on_answer(self) -> List<Text> {
  var sentences: List<Text> = [guide.answer_first]
  sentences.append(@status())
  sentences
}

// A step that changes nothing isn't kept, so that undo always takes something back.
fn Session.adopt(edit self, take ballot: Ballot) -> List<Text> {
  proved require notation.is_on_roster(@contest().candidates, ballot)

  claim is_adopted(old self, self, old ballot) and tells_state(self, result)

  @pending = none
  if not (@history.last() is some(current) and current == ballot) { @history.push(ballot) }
  @status()
}

fn Session.undo(edit self) -> List<Text> {
  claim is_served(old self, self, :undo, result)

  if @pending.take() is none and @history.pop() is none { return [guide.nothing_to_undo] }
  var sentences: List<Text> = [guide.undone]
  sentences.append(@status())
  sentences
}

fn Session.serve(edit self, request: Request) -> List<Text> {
  claim is_served(old self, self, request, result)

  match request {
    :read => @status()
    :undo => @undo()
    :list => guide.candidates(@contest())
    :rules => guide.rules(@contest().rules)
    :help => guide.help(@election.value)
    :done | :quit => {
      @is_over = true
      []
    }
  }
}

fn Session.enter(edit self, entries: Entries) -> List<Text> {
  claim is_entered(old self, self, entries) and tells_state(self, result)

  ballot = notation.resolve(@contest().candidates, entries) catch question {
    @pending = Pending { entries, question }
    return @status()
  }

  @adopt(ballot)
}

fn Session.correct(edit self, verb: Verb, words: [Text]) -> List<Text> {
  claim is_corrected(old self, self, verb, words, result)

  // The voter might mean either the unfinished ranking or the one before it.
  if @has_open_question() { return @insist_on_answer() }

  current = @history.last() else []
  contest = @contest()
  ballot = editing.corrected(current, corrections.parse(contest.candidates, verb, words)) catch e {
    return match e {
      Misuse(_) => guide.refuse_misuse(verb)
      Question(question) => guide.refuse_unclear(contest, @election.value, question)
      Refusal(refusal) => guide.refuse_impossible(contest, refusal)
    }
  }

  @adopt(ballot)
}

// A lone name or number answers the open question, if there is one. Anything else is a new ranking.
// A lone tie could pass for an answer, so the voter is told that it isn't one.
fn Session.enter_or_answer(edit self, line: Str) -> List<Text> {
  claim is_ranked_or_answered(old self, self, line) and tells_of_line(old self, self, line, result)
  claim asks_about_high_digit(old self, self, line)

  if not line.has('>') and @pending.take() is some(pending) {
    if line.has('=') {
      var sentences: List<Text> = [guide.tie_is_new_ranking]
      sentences.append(@enter(notation.split(line)))
      return sentences
    }

    Pending { entries, question } = take pending
    var answered = entries
    answered[question.rank_index][question.position] = line
    return @enter(answered)
  }

  entries = notation.split_ranking(@contest().candidates, line)
  proof notation.only_high_digits_are_doubted(@contest().candidates, entries, line)
  @enter(entries)
}

pub fn Session.respond(edit self, line: Line) -> List<Text> {
  spec typed = line.text

  claim is_turn(old self, self, line, result)
  claim asks_about_high_digit(old self, self, typed)
  claim @is_over == (old @is_over or typed.lower_ascii() == "done" or typed.lower_ascii() == "quit")

  // Whatever the line was, the voter hears about any change, and loses at most one earlier ballot.
  claim is_unchanged(old self, self)
    or tells_state(self, result)
    or (result.size > 0 and tells_state(self, result[1..]))
  claim (old @history).is_prefix_of(@history) or typed.lower_ascii() == "undo"

  if line.text.is_empty() { return [] }
  if commands.request(line) is some(request) { return @serve(request) }
  if commands.correction(line) is some((verb, words)) { return @correct(verb, words) }
  @enter_or_answer(line.text)
}

// An earlier ranking's line is withheld after one that wasn't understood, or it would pass for
// that.
pub fn Session.closing_sentence(self) -> Text? {
  claim if @pending is not none {
    result is some(sentence) and not sentence.starts_with("Normalized line")
  } else if @history.last() is some(ballot) {
    result == some(readback.normalized_sentence(counting.count(@contest().rules, ballot).ranking))
  } else {
    result is none
  }

  if @has_open_question() { return guide.not_understood }
  readback.normalized_sentence(counting.count(@contest().rules, try @history.last()).ranking)
}

pub fn Session.farewell(self) -> List<Text> {
  claim result.size > 0
  claim if @pending is none and @history.last() is some(ballot) {
    result[result.size - 1]
      == readback.normalized_sentence(counting.count(@contest().rules, ballot).ranking)
  } else {
    every sentence in result { not sentence.starts_with("Normalized line") }
  }

  var sentences: List<Text> = [guide.practice_is_over]
  if @closing_sentence() is some(sentence) { sentences.push(sentence) }
  sentences
}
