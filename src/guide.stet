// What a voter can ask to hear: the candidates, the contest's rules and what to type.
import ./contest { Contest }
import ./corrections { Verb }
import ./counting { GapRule, RepeatRule, Rules, TieRule }
import ./election { Election }

pub const how_to_rank =
  "Type names or ballot numbers, best first, with a greater-than sign between them."

pub const practice_is_over = "Practice is over. No vote was cast."

pub fn greeting(election: Election) -> List<Text> {
  if not election.has_several_contests() {
    return [
      "This is a practice ballot for {election.contests[0].title}.",
      how_to_rank,
      "Type list for the candidates, help for more, or done to finish.",
    ]
  }

  [
    "This is a practice ballot with {election.contests.size.with_noun("contest")}.",
    how_to_rank,
    "Type list for the candidates, next for the next contest, help for more, or done to finish.",
    heading(election, 0),
  ]
}

pub fn heading(election: Election, index: Size) -> Text {
  "Contest {index + 1} of {election.contests.size} is {election.contests[index].title}."
}

pub fn no_such_contest(election: Election) -> List<Text> {
  var sentences: List<Text> = [
    "Nothing changed.",
    "To go to a contest, type a line like: contest 2.",
  ]
  for index in 0..election.contests.size { sentences.push(heading(election, index)) }
  sentences
}

pub fn candidates(contest: Contest) -> List<Text> {
  var sentences: List<Text> = ["This contest has {contest.candidates.size.with_noun("candidate")}."]
  for index, name in contest.candidates { sentences.push("Number {index + 1} is {name.text}.") }
  sentences
}

table tie_rule(rule: TieRule) -> Str {
  :allow  => "Ties are allowed, and the tied candidates share a choice."
  :ignore => "A tie is passed over. Nobody in it counts at that rank, but later ranks still count."
  :stop   => "Counting stops at a tie. Nobody in it or after it counts."
}

table gap_rule(rule: GapRule) -> Str {
  :ignore      => "A skipped rank is passed over, and later choices move up."
  :stop        => "Counting stops at a skipped rank. Nobody after it counts."
  :stop_at_two => "One skipped rank is passed over, but counting stops at two in a row."
}

table repeat_rule(rule: RepeatRule) -> Str {
  :ignore => "A candidate counts only once. A repeat is passed over, and later ranks still count."
  :stop   => "Counting stops at a rank that repeats a candidate. Nobody in it or after it counts."
}

pub fn rules(rules: Rules) -> List<Text> {
  limit = match rules.rank_limit {
    some(ranks) => "You may use up to {ranks.with_noun("rank")}."
    none => "You may use as many ranks as you like."
  }

  [limit, tie_rule(rules.ties), gap_rule(rules.gaps), repeat_rule(rules.repeats)]
}

// What a voter needs to hear on coming from a contest with the `earlier` rules.
pub fn changed_rules(earlier: Rules, now: Rules) -> List<Text> {
  known = rules(earlier)
  var sentences = rules(now).filter(line => not known.has(line))
  if not sentences.is_empty() { sentences.insert(0, "The rules here are different.") }
  sentences
}

pub fn help(election: Election) -> List<Text> {
  var sentences: List<Text> = [
    how_to_rank,
    "The start of a first or last name is enough.",
    "An equals sign ties two candidates, and 0 skips a rank.",
    "On a number pad, type one digit for each rank, in a line like: 312.",
    "You can correct a ranking without retyping it. Names work in place of ballot numbers.",
  ]

  for verb in Verb.all { sentences.push(verb.usage) }
  sentences.push("Type read to hear your ranking again, or undo to take back your last change.")
  sentences.push("Type list for the candidates, rules for this contest's rules, or done to finish.")
  if election.has_several_contests() {
    sentences.push(
      "Type next, back or a line like contest 2 to move, or review to hear the whole ballot."
    )
  }

  sentences
}
