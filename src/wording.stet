// What a voter has to hear, word for word. `read_back` is proved to say this, and shares no code
// with it.
part of readback

spec fn spoken_name(contest: Contest, candidate: Candidate) -> [u8] {
  name = contest.candidates.get(candidate - 1) else return []
  name.text.bytes + ", number " + decimal(candidate)
}

spec fn spoken_ordinal(place: Int) -> [u8] {
  match place {
    1 => "first"
    2 => "second"
    3 => "third"
    4 => "fourth"
    5 => "fifth"
    6 => "sixth"
    7 => "seventh"
    8 => "eighth"
    9 => "ninth"
    10 => "tenth"
    else => signed_decimal(place)
      + if 11 <= place % 100 <= 13 {
        "th"
      } else {
        match place % 10 {
          1 => "st"
          2 => "nd"
          3 => "rd"
          else => "th"
        }
      }
  }
}

spec fn spoken_summary(counted: Int, typed: Int) -> [u8] {
  if counted == 0 {
    return "Nothing would count, so this contest would be blank."
  }

  if counted == typed { return "Everything you ranked would count." }
  decimal_with_commas(counted)
    + (if counted == 1 { " entry" } else { " entries" })
    + " would count, and "
    + decimal_with_commas(typed - counted)
    + " would not."
}

spec fn spoken_choice(contest: Contest, place: Int, rank: Int, choice: [Candidate]) -> [u8] {
  "Your "
    + spoken_ordinal(place)
    + " choice is "
    + (if choice.size > 1 { "a tie between " } else { "" })
    + choice.map(candidate => spoken_name(contest, candidate)).join(", and ")
    + (if place != rank { ", moved up from rank " + signed_decimal(rank) } else { "" })
    + "."
}

// How many of these ranks give a choice of the effective ranking.
spec fn choices_in(outcomes: [Outcome]) -> Int {
  outcomes.count(outcome => outcome.counted.size > 0)
}

// The number of ranks is taken from the rules here, and not from where counting stopped.
spec fn spoken_stop(rules: Rules, stop: Stop) -> [u8] {
  rank = signed_decimal(stop.rank)
  limit = rules.rank_limit else 0
  match stop.cause {
    :rank_limit => "this contest has only "
      + decimal_with_commas(limit)
      + (if limit == 1 { " rank" } else { " ranks" })
    :gap => "rank " + rank + " is skipped, and this contest stops counting at a skipped rank"
    :two_gaps => "ranks "
      + signed_decimal(stop.rank - 1)
      + " and "
      + rank
      + " are skipped, and this contest stops counting at two skipped ranks in a row"
    :tie => "rank " + rank + " is a tie, and this contest stops counting at a tie"
    :repeat => "rank " + rank + " repeats a candidate, and this contest stops counting at a repeat"
  }
}

spec fn spoken_reason(rules: Rules, reason: Reason) -> [u8] {
  match reason {
    :stopped(stop) => spoken_stop(rules, stop)
    :ignored_tie => "that rank is a tie, and this contest passes over ties"
    :already_counted => "it repeats a candidate who already counts at an earlier rank"
    :doubled => "it repeats a candidate who already counts at the same rank"
  }
}

spec fn spoken_loss(contest: Contest, rank: Int, lost: Uncounted) -> [u8] {
  "At rank "
    + signed_decimal(rank)
    + ", "
    + spoken_name(contest, lost.candidate)
    + ", would not count, because "
    + spoken_reason(contest.rules, lost.reason)
    + "."
}

spec fn spoken_gap(rank: Int) -> [u8] { "Rank " + signed_decimal(rank) + " is skipped." }

// A sentence for each skipped rank and each lost mark, in the ballot's order.
spec fn spoken_warnings(contest: Contest, outcomes: [Outcome]) -> [[u8]] {
  last = outcomes.last() else return []
  rank = outcomes.size
  spoken_warnings(contest, outcomes[..rank - 1])
    + if last.counted.size + last.uncounted.size == 0 {
      [spoken_gap(rank)]
    } else {
      last.uncounted.map(lost => spoken_loss(contest, rank, lost))
    }
}

// A stop at the rank limit is at the first rank past it.
spec fn names_the_limit(rules: Rules, reason: Reason) -> Bool {
  if reason is :stopped(stop) and stop.cause == :rank_limit {
    rules.rank_limit is some(limit) and stop.rank == limit + 1
  }
}

pub proof fn outcomes_add_up(outcomes: [Outcome], ballot: [List<Candidate>]) {
  require outcomes.size == ballot.size
  require every i in 0..ballot.size {
    outcomes[i].counted.size + outcomes[i].uncounted.size == ballot[i].size
  }

  claim outcomes.sum(outcome => outcome.counted.size)
      + outcomes.sum(outcome => outcome.uncounted.size)
    == ballot.sum(marks => marks.size)
}

spec fn choices_of(outcomes: [Outcome]) -> [List<Candidate>] {
  outcomes.map(outcome => outcome.counted).filter(counted => counted.size > 0)
}

pub proof fn choices_match_outcomes(outcomes: [Outcome]) {
  decreases outcomes.size
  claim choices_of(outcomes).size == choices_in(outcomes)
  claim choices_of(outcomes).sum(choice => choice.size)
    == outcomes.sum(outcome => outcome.counted.size)
  claim every i in 0..outcomes.size {
    if outcomes[i].counted.size > 0 {
      choices_in(outcomes[..i]) < choices_in(outcomes)
        and choices_of(outcomes)[choices_in(outcomes[..i])] == outcomes[i].counted
    }
  }

  if outcomes.size > 0 { choices_match_outcomes(outcomes[..outcomes.size - 1]) }
}
