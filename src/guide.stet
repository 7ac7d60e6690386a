// Every sentence that a voter hears during practice, apart from the readback, which is in
// readback.stet. Nothing here knows the state of a conversation, or changes it.
import printf
import ./commands { Verb }
import ./contest { Contest }
import ./counting { GapRule, RepeatRule, Rules, TieRule }
import ./editing { Refusal }
import ./election { Election }
import ./lines
import ./names { Name }
import ./notation { Question }
import ./readback

// The greeting and the farewell.

pub const how_to_rank =
  "Type names or ballot numbers, best first, with a greater-than sign between them."

pub const practice_is_over = "Practice is over. No vote was cast."
pub const not_understood = "Your last ranking was not understood, so there is no normalized line."

pub fn greeting(election: Election) -> List<Text> {
  if not election.has_several_contests() {
    return [
      "This is a practice ballot for {election.contests[0].title}.",
      how_to_rank,
      "Type list for the candidates, help for more, or done to finish.",
    ]
  }

  [
    "This is a practice ballot with {election.contests.size.with_noun("contest")}.",
    how_to_rank,
    "Type list for the candidates, next for the next contest, help for more, or done to finish.",
    heading(election, 0),
  ]
}

// What a voter can ask to hear, and the replies to undo.

pub const no_ranking_yet = "You have no ranking yet."
pub const undone = "Undone."
pub const nothing_to_undo = "There is nothing to undo."

pub fn candidates(contest: Contest) -> List<Text> {
  var sentences: List<Text> = ["This contest has {contest.candidates.size.with_noun("candidate")}."]
  for index, name in contest.candidates { sentences.push("Number {index + 1} is {name.text}.") }
  sentences
}

table tie_rule(rule: TieRule) -> Str {
  :allow  => "Ties are allowed, and the tied candidates share a choice."
  :ignore => "A tie is passed over. Nobody in it counts at that rank, but later ranks still count."
  :stop   => "Counting stops at a tie. Nobody in it or after it counts."
}

table gap_rule(rule: GapRule) -> Str {
  :ignore      => "A skipped rank is passed over, and later choices move up."
  :stop        => "Counting stops at a skipped rank. Nobody after it counts."
  :stop_at_two => "One skipped rank is passed over, but counting stops at two in a row."
}

table repeat_rule(rule: RepeatRule) -> Str {
  :ignore => "A candidate counts only once. A repeat is passed over, and later ranks still count."
  :stop   => "Counting stops at a rank that repeats a candidate. Nobody in it or after it counts."
}

pub fn rules(rules: Rules) -> List<Text> {
  limit = match rules.rank_limit {
    some(ranks) => "You may use up to {ranks.with_noun("rank")}."
    none => "You may use as many ranks as you like."
  }

  [limit, tie_rule(rules.ties), gap_rule(rules.gaps), repeat_rule(rules.repeats)]
}

pub table usage(verb: Verb) -> Str {
  :add    => "To add a last choice, type a line like: add 3."
  :remove => "To remove a candidate, type a line like: remove 3. For a whole rank: remove rank 2."
  :put    => "To move or insert a candidate, type a line like: put 3 at rank 1."
  :swap   => "To swap two candidates, type a line like: swap 3 and 1."
  :change => "To replace a candidate, type a line like: change 3 to 1. For a whole rank: change rank 2 to 1."
}

pub fn help(election: Election) -> List<Text> {
  var sentences: List<Text> = [
    how_to_rank,
    "The start of a first or last name is enough.",
    "An equals sign ties two candidates, and 0 skips a rank.",
    "On a number pad, type one digit for each rank, in a line like: 312.",
    "You can correct a ranking without retyping it. Names work in place of ballot numbers.",
  ]

  for verb in Verb.all { sentences.push(usage(verb)) }
  sentences.push("Type read to hear your ranking again, or undo to take back your last change.")
  sentences.push("Type list for the candidates, rules for this contest's rules, or done to finish.")
  if election.has_several_contests() {
    sentences.push(
      "Type next, back or a line like contest 2 to move, or review to hear the whole ballot."
    )
  }

  sentences
}

// Questions about an entry that isn't understood.

pub const tie_is_new_ranking = "A tie cannot answer a question, so this is a new ranking."

// Such an entry may be two choices with the wrong sign between them.
fn looks_like_two_choices(typed: Str) -> Bool {
  typed.has(' ') or not names.separators_in(typed).is_empty()
}

fn explain_doubt(contest: Contest, question: Question) -> Text {
  quoted = "\"{printf.replace_control_chars(question.typed)}\""
  match question.doubt {
    :no_such_number => "{quoted} is not a ballot number. The highest is {contest.candidates.size}."
    :no_such_name => {
      var sentence = "{quoted} does not start any candidate's name."
      if looks_like_two_choices(question.typed) {
        sentence.add(" In a ranking, choices need a greater-than sign between them.")
      }

      sentence
    }
    :several(found) =>
      "{quoted} fits {found.size} candidates: {readback.describe_all(contest, found)}."
  }
}

// A sentence for each contest where the fragment fits anyone, in ballot order.
spec fn spoken_hints(contests: [Contest], fragment: Name) -> [[u8]] {
  last = contests.last() else return []
  spoken_hints(contests[..contests.size - 1], fragment)
    + if any name in last.candidates { names.fits(fragment, name) } {
      ["That fits a candidate in contest " + decimal(contests.size) + ", " + last.title.bytes + "."]
    } else {
      []
    }
}

// An entry that fits nobody here may have been meant for another contest.
fn wrong_contest_hints(election: Election, question: Question) -> List<Text> {
  claim result
    == if election.contests.size > 1
        and question.doubt is :no_such_name
        and not lines.has_stray_code(question.typed) {
          spoken_hints(election.contests, Name(question.typed))
        } else {
          []
        }

  if not election.has_several_contests() or question.doubt is not :no_such_name { return [] }
  if lines.has_stray_code(question.typed) { return [] }

  fragment = Name(question.typed)
  var sentences = List<Text>()
  for index, contest in election.contests {
    invariant sentences == spoken_hints(election.contests[..index], fragment)

    if names.fits_anyone(contest.candidates, fragment) {
      sentences.push("That fits a candidate in contest {index + 1}, {contest.title}.")
    }
  }

  sentences
}

pub fn ask(contest: Contest, election: Election, question: Question) -> List<Text> {
  var sentences: List<Text> = [
    "At rank {question.rank_index + 1}, {explain_doubt(contest, question)}",
  ]

  sentences.append(wrong_contest_hints(election, question))
  sentences.push(
    "Who do you mean? Type a ballot number or a name, 0 for nobody, or undo to cancel."
  )
  sentences
}

// Refusals.

const nothing_changed = "Nothing changed."
pub const answer_first = "Nothing changed. There is a question to answer first."
pub const not_utf8 = "That line is not UTF-8 text. Nothing changed."

pub fn refuse_misuse(verb: Verb) -> List<Text> { [nothing_changed, usage(verb)] }

// A list of candidates sounds like a question. None is open, so the voter is told what to type.
pub fn refuse_unclear(contest: Contest, election: Election, question: Question) -> List<Text> {
  var sentences: List<Text> = [nothing_changed, explain_doubt(contest, question)]
  sentences.append(wrong_contest_hints(election, question))
  if question.doubt is :several(_) {
    sentences.push(
      "Type the whole correction again, with a ballot number in place of that name. A number alone would start a new ranking."
    )
  }

  sentences
}

pub fn refuse_impossible(contest: Contest, refusal: Refusal) -> List<Text> {
  reason = match refusal {
    :not_ranked(candidate) => "{readback.describe(contest, candidate)}, is not in your ranking."
    :no_such_rank(0) => "Your ranking has no ranks yet."
    :no_such_rank(1) => "For that change, the rank must be 1."
    :no_such_rank(last) => "For that change, the rank must be from 1 to {last}."
  }

  [nothing_changed, reason]
}

// Moving between contests, and the review.

pub const first_contest = "This is the first contest."
pub const last_contest = "This is the last contest. Type review to hear the whole ballot."
pub const no_ranking_here = "You have no ranking for this contest."
pub const all_count_in_full = "Every contest would count in full."

pub fn heading(election: Election, index: Size) -> Text {
  "Contest {index + 1} of {election.contests.size} is {election.contests[index].title}."
}

// What a voter needs to hear on coming from a contest with the `earlier` rules.
pub fn changed_rules(earlier: Rules, now: Rules) -> List<Text> {
  known = rules(earlier)
  var sentences = rules(now).filter(line => not known.has(line))
  if not sentences.is_empty() { sentences.insert(0, "The rules here are different.") }
  sentences
}

pub fn no_such_contest(election: Election) -> List<Text> {
  var sentences: List<Text> = [nothing_changed, "To go to a contest, type a line like: contest 2."]
  for index in 0..election.contests.size { sentences.push(heading(election, index)) }
  sentences
}

fn label(election: Election, index: Size) -> Text {
  "{index + 1}, {election.contests[index].title}"
}

pub fn would_be_blank(election: Election, index: Size) -> Text {
  "Contest {label(election, index)}, would be blank."
}

pub fn would_not_count_in_full(election: Election, index: Size) -> Text {
  "Contest {label(election, index)}, would not count in full."
}

pub fn where_you_are(election: Election, index: Size) -> Text {
  "You are in contest {label(election, index)}."
}
