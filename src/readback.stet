// Says how a ballot would be counted. Each sentence is a line, so that a screen reader can step
// through them.
import messages
import ./contest { Contest }
import ./counting { Ballot, Candidate, Outcome, Reason, Rules, Stop, Uncounted }
import ./notation

part wording

const ordinal_words: List<Text> = [
  "first", "second", "third", "fourth", "fifth", "sixth", "seventh", "eighth", "ninth", "tenth",
]

fn ordinal(place: Int) -> Text {
  proved require place >= 1

  claim result == spoken_ordinal(place)

  if ordinal_words.get(place - 1) is some(word) { return word }
  match messages.english_plural_form(place, is_ordinal: true) {
    "one" => "{place}st"
    "two" => "{place}nd"
    "few" => "{place}rd"
    else => "{place}th"
  }
}

// The number tells apart names that sound alike.
pub fn describe(contest: Contest, candidate: Candidate) -> Text {
  claim result == spoken_name(contest, candidate)

  "{contest.name(candidate)}, number {candidate}"
}

pub fn describe_all(contest: Contest, candidates: [Candidate]) -> Text {
  claim result == candidates.map(candidate => spoken_name(contest, candidate)).join(", and ")

  candidates.map(candidate => describe(contest, candidate)).join(", and ")
}

fn summary(outcomes: [Outcome]) -> Text {
  claim result == spoken_summary(
    outcomes.sum(outcome => outcome.counted.size),
    outcomes.sum(outcome => outcome.counted.size) + outcomes.sum(outcome => outcome.uncounted.size),
  )

  counted = outcomes.sum(outcome => outcome.counted.size)
  uncounted = outcomes.sum(outcome => outcome.uncounted.size)
  if counted == 0 {
    return "Nothing would count, so this contest would be blank."
  }

  if uncounted == 0 { return "Everything you ranked would count." }
  "{counted.with_noun("entry", "entries")} would count, and {uncounted.with_commas()} would not."
}

// `place` is a position in the effective ranking, and `rank` is where the voter typed it.
fn choice_sentence(contest: Contest, place: Int, rank: Int, candidates: [Candidate]) -> Text {
  proved require place >= 1

  claim result == spoken_choice(contest, place, rank, candidates)

  tie = if candidates.size > 1 { "a tie between " } else { "" }
  moved = if place == rank { "" } else { ", moved up from rank {rank}" }
  "Your {ordinal(place)} choice is {tie}{describe_all(contest, candidates)}{moved}."
}

fn choice_sentences(contest: Contest, outcomes: [Outcome]) -> List<Text> {
  claim result.size == choices_in(outcomes)
  claim every i in 0..outcomes.size {
    if outcomes[i].counted.size > 0 {
      before = choices_in(outcomes[..i])
      before < result.size
        and result[before] == spoken_choice(contest, before + 1, i + 1, outcomes[i].counted)
    }
  }

  var sentences = List<Text>()
  for index, outcome in outcomes {
    if outcome.counted.is_empty() { continue }
    sentences.push(choice_sentence(contest, sentences.size + 1, index + 1, outcome.counted))
  }

  sentences
}

fn explain_stop(stop: Stop) -> Text {
  claim every rules: Rules {
    if names_the_limit(rules, :stopped(stop)) { result == spoken_stop(rules, stop) }
  }

  rank = stop.rank
  stops = "and this contest stops counting at"
  match stop.cause {
    :rank_limit => "this contest has only {(rank - 1).with_noun("rank")}"
    :gap => "rank {rank} is skipped, {stops} a skipped rank"
    :two_gaps => "ranks {rank - 1} and {rank} are skipped, {stops} two skipped ranks in a row"
    :tie => "rank {rank} is a tie, {stops} a tie"
    :repeat => "rank {rank} repeats a candidate, {stops} a repeat"
  }
}

fn explain(reason: Reason) -> Text {
  claim every rules: Rules {
    if names_the_limit(rules, reason) { result == spoken_reason(rules, reason) }
  }

  match reason {
    :stopped(stop) => explain_stop(stop)
    :ignored_tie => "that rank is a tie, and this contest passes over ties"
    :already_counted => "it repeats a candidate who already counts at an earlier rank"
    :doubled => "it repeats a candidate who already counts at the same rank"
  }
}

fn uncounted_sentence(contest: Contest, rank: Int, lost: Uncounted) -> Text {
  claim if names_the_limit(contest.rules, lost.reason) {
    result == spoken_loss(contest, rank, lost)
  }

  who = describe(contest, lost.candidate)
  "At rank {rank}, {who}, would not count, because {explain(lost.reason)}."
}

fn gap_sentence(rank: Int) -> Text { "Rank {rank} is skipped." }

fn warnings(contest: Contest, outcomes: [Outcome]) -> List<Text> {
  proved require every outcome in outcomes {
    every lost in outcome.uncounted { names_the_limit(contest.rules, lost.reason) }
  }

  claim result == spoken_warnings(contest, outcomes)
  claim every i in 0..outcomes.size {
    every lost in outcomes[i].uncounted { result.has(spoken_loss(contest, i + 1, lost)) }
  }

  claim every i in 0..outcomes.size {
    if outcomes[i].counted.size + outcomes[i].uncounted.size == 0 { result.has(spoken_gap(i + 1)) }
  }

  var sentences = List<Text>()
  for index, outcome in outcomes {
    if outcome.counted.is_empty() and outcome.uncounted.is_empty() {
      sentences.push(gap_sentence(index + 1))
    }

    sentences.append(outcome.uncounted.map(lost => uncounted_sentence(contest, index + 1, lost)))
  }

  sentences
}

// There's no full stop, which someone might copy along with the line.
pub fn normalized_sentence(ranking: Ballot) -> Text {
  claim result == "Normalized line: " + notation.normalized_line(ranking)

  "Normalized line: {notation.normalized_line(ranking)}"
}

// The summary comes first, since listeners often interrupt.
pub fn read_back(contest: Contest, ballot: Ballot) -> List<Text> {
  spec counted = counting.count(contest.rules, ballot)

  // The summary gives the numbers of marks that count and that don't.
  claim result.size > 0
    and result[0]
      == spoken_summary(counted.ranking.sum(choice => choice.size), ballot.sum(marks => marks.size))

  // Then comes each choice of the effective ranking, in order, with the rank that it was typed at.
  claim every i in 0..ballot.size {
    if counted.outcomes[i].counted.size > 0 {
      place = choices_in(counted.outcomes[..i]) + 1
      place <= counted.ranking.size
        and place < result.size
        and result[place] == spoken_choice(contest, place, i + 1, counted.ranking[place - 1])
    }
  }

  // Every mark that would not count is announced with its reason, and so is every gap.
  claim every i in 0..ballot.size {
    every lost in counted.outcomes[i].uncounted { result.has(spoken_loss(contest, i + 1, lost)) }
  }

  claim every i in 0..ballot.size {
    if ballot[i].size == 0 { result.has(spoken_gap(i + 1)) }
  }

  // Nothing else is said between the choices and the normalized line.
  claim result.size >= counted.ranking.size + 2
    and result[counted.ranking.size + 1..result.size - 1]
      == spoken_warnings(contest, counted.outcomes)

  claim result.size > 0 and result[result.size - 1] == normalized_sentence(counted.ranking)

  count = counting.count(contest.rules, ballot)
  proof outcomes_add_up(count.outcomes, ballot)
  proof choices_match_outcomes(count.outcomes)
  var sentences: List<Text> = [summary(count.outcomes)]
  sentences.append(choice_sentences(contest, count.outcomes))
  sentences.append(warnings(contest, count.outcomes))
  sentences.push(normalized_sentence(count.ranking))
  sentences
}
