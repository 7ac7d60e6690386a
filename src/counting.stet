// Applies a contest's rules to a ballot, and works out what counts and why the rest doesn't.

// A candidate's ballot number.
pub type Candidate = Int where it >= 1

// The candidates at each rank, best first. A skipped rank has none, and a tie has several.
pub type Ballot = List<List<Candidate>>

pub type TieRule = allow | ignore | stop
pub type GapRule = ignore | stop | stop_at_two
pub type RepeatRule = ignore | stop
pub type RankLimit = Int where it >= 1

pub data Rules { ties: TieRule, gaps: GapRule, repeats: RepeatRule, rank_limit: RankLimit? = none }

pub type StopCause = rank_limit | gap | two_gaps | tie | repeat

// Nothing counts at this rank or after it. Ranks are numbered from 1.
pub data Stop { rank: Int, cause: StopCause }

pub type Reason =
  | stopped(Stop)
  | ignored_tie
  | already_counted  // at an earlier rank
  | doubled          // typed twice at this rank

pub data Uncounted { candidate: Candidate, reason: Reason }

// What became of the marks at one rank. `counted` is in order of ballot number.
pub data Outcome { counted: List<Candidate>, uncounted: List<Uncounted> }

pub data Count {
  outcomes: List<Outcome>,  // one for each rank of the ballot
  ranking: Ballot,          // the effective ranking
}

// Each mark is either counted or rejected with a reason, and nothing else is.
pub spec fn accounts_for(outcome: Outcome, marks: [Candidate]) -> Bool {
  outcome.counted.size + outcome.uncounted.size == marks.size
    and marks.all(
      mark => outcome.counted.has(mark) or outcome.uncounted.any(lost => lost.candidate == mark)
    )
    and outcome.counted.all(candidate => marks.has(candidate))
    and outcome.uncounted.all(lost => marks.has(lost.candidate))
    and every mark: Candidate {
      outcome.counted.count_of(mark) + outcome.uncounted.count(lost => lost.candidate == mark)
        == marks.count_of(mark)
    }
}

spec fn is_ascending(marks: [Candidate]) -> Bool {
  every i in 1..marks.size { marks[i - 1] < marks[i] }
}

spec fn has_no_repeat(ballot: [List<Candidate>]) -> Bool {
  every later in 0..ballot.size {
    every earlier in 0..later {
      every mark in ballot[later] { not ballot[earlier].has(mark) }
    }
  }
}

// A ranking with no gap, no repeat, no forbidden tie and no more ranks than the contest has.
pub spec fn is_clean(rules: Rules, ballot: [List<Candidate>]) -> Bool {
  has_no_repeat(ballot)
    and ballot.size <= (rules.rank_limit else ballot.size)
    and every marks in ballot {
      is_ascending(marks) and (marks.size == 1 or (marks.size > 1 and rules.ties == :allow))
    }
}

spec fn has_two_candidates(marks: [Candidate]) -> Bool {
  any one in marks {
    any other in marks { one != other }
  }
}

// The next few functions say what the rules mean, from the ballot alone. They share no code with
// `count`, which is proved to follow them.
spec fn is_passed_over(rules: Rules, marks: [Candidate]) -> Bool {
  rules.ties == :ignore and has_two_candidates(marks)
}

// A mark in a tie that was passed over doesn't make a later one a repeat.
spec fn is_repeat(rules: Rules, ballot: [List<Candidate>], index: Int, mark: Candidate) -> Bool {
  any earlier in 0..ballot.size {
    earlier < index and ballot[earlier].has(mark) and not is_passed_over(rules, ballot[earlier])
  }
}

// Why the rules don't let counting go through the rank at this index, if they don't.
spec fn required_stop(rules: Rules, ballot: [List<Candidate>], index: Int) -> StopCause? {
  if not (0 <= index < ballot.size) { return none }

  marks = ballot[index]
  if rules.rank_limit is some(limit) and index + 1 > limit { return :rank_limit }
  if rules.gaps == :stop and marks.size == 0 { return :gap }
  if rules.gaps == :stop_at_two and index > 0 and ballot[index - 1].size == 0 and marks.size == 0 {
    return :two_gaps
  }

  if rules.ties == :stop and has_two_candidates(marks) { return :tie }
  if rules.repeats == :stop
      and not is_passed_over(rules, marks)
      and any mark in marks { is_repeat(rules, ballot, index, mark) } {
    return :repeat
  }

  none
}

// Nothing stops the count in the ballot's first `ranks` ranks.
spec fn gets_through(rules: Rules, ballot: [List<Candidate>], ranks: Int) -> Bool {
  every index in 0..ranks { required_stop(rules, ballot, index) is none }
}

spec fn is_first_stop(rules: Rules, ballot: [List<Candidate>], stop: Stop) -> Bool {
  gets_through(rules, ballot, stop.rank - 1)
    and required_stop(rules, ballot, stop.rank - 1) == some(stop.cause)
}

pub spec fn must_count(
  rules: Rules,
  ballot: [List<Candidate>],
  index: Int,
  mark: Candidate,
) -> Bool {
  0 <= index < ballot.size
    and ballot[index].has(mark)
    and gets_through(rules, ballot, index + 1)
    and not is_passed_over(rules, ballot[index])
    and not is_repeat(rules, ballot, index, mark)
}

spec fn counts_earlier(
  rules: Rules,
  ballot: [List<Candidate>],
  index: Int,
  mark: Candidate,
) -> Bool {
  any earlier in 0..ballot.size { earlier < index and must_count(rules, ballot, earlier, mark) }
}

// All that the voter hears about a stop is true.
spec fn is_true_stop(rules: Rules, ballot: [List<Candidate>], stop: Stop) -> Bool {
  index = stop.rank - 1
  0 <= index < ballot.size and match stop.cause {
    :rank_limit => rules.rank_limit is some(limit) and stop.rank == limit + 1
    :gap => rules.gaps == :stop and ballot[index].size == 0
    :two_gaps => rules.gaps == :stop_at_two
      and index > 0
      and ballot[index - 1].size == 0
      and ballot[index].size == 0
    :tie => rules.ties == :stop and has_two_candidates(ballot[index])
    :repeat => rules.repeats == :stop
      and any mark in ballot[index] { counts_earlier(rules, ballot, index, mark) }
  }
}

// All that the voter hears about a mark at this index is true. From the first stop on, that stop is
// the only reason that's given.
pub spec fn is_true_reason(
  rules: Rules,
  ballot: [List<Candidate>],
  index: Int,
  lost: Uncounted,
) -> Bool {
  is_reached = gets_through(rules, ballot, index + 1)
  0 <= index < ballot.size and match lost.reason {
    :stopped(stop) => stop.rank <= index + 1
      and is_first_stop(rules, ballot, stop)
      and is_true_stop(rules, ballot, stop)
    :ignored_tie => is_reached and is_passed_over(rules, ballot[index])
    :already_counted => is_reached
      and not is_passed_over(rules, ballot[index])
      and counts_earlier(rules, ballot, index, lost.candidate)
    :doubled => ballot[index].count_of(lost.candidate) > 1
      and must_count(rules, ballot, index, lost.candidate)
  }
}

// The outcome at this index is the one that the rules call for.
pub spec fn follows_rules(
  rules: Rules,
  ballot: [List<Candidate>],
  index: Int,
  outcome: Outcome,
) -> Bool {
  (every mark: Candidate {
    outcome.counted.has(mark) == must_count(rules, ballot, index, mark)
  }) and every lost in outcome.uncounted { is_true_reason(rules, ballot, index, lost) }
}

// `ranking` has just the candidates who count in the ballot's first `ranks` ranks.
spec fn has_those_counted(
  rules: Rules,
  ballot: [List<Candidate>],
  ranks: Int,
  ranking: [List<Candidate>],
) -> Bool {
  every mark: Candidate {
    (any choice in ranking { choice.has(mark) }) == counts_earlier(rules, ballot, ranks, mark)
  }
}

proof fn stays_clean(rules: Rules, ranking: [List<Candidate>], choice: List<Candidate>) {
  require is_clean(rules, ranking), ranking.size < (rules.rank_limit else ranking.size + 1)
  require is_ascending(choice), choice.size == 1 or (choice.size > 1 and rules.ties == :allow)
  require every earlier in ranking {
    every mark in choice { not earlier.has(mark) }
  }

  claim is_clean(rules, ranking + [choice])
}

// Naming one candidate twice isn't a tie, as it would fill just one oval.
fn is_tie(marks: [Candidate]) -> Bool {
  claim result == has_two_candidates(marks)

  marks.any(mark => mark != marks[0])
}

pub fn is_ranked(ballot: Ballot, candidate: Candidate) -> Bool {
  ballot.any(marks => marks.has(candidate))
}

// Says why counting stops at this rank, if it does. `ranking` is what has counted before it.
fn stop_cause(rules: Rules, ballot: Ballot, index: Size, ranking: Ballot) -> StopCause? {
  require index < ballot.size
  proved require every mark: Candidate {
    is_ranked(ranking, mark) == is_repeat(rules, ballot, index, mark)
  }

  claim result == required_stop(rules, ballot, index)

  marks = ballot[index]
  if rules.rank_limit is some(limit) and index >= limit { return :rank_limit }

  if marks.is_empty() {
    return match rules.gaps {
      :ignore => none
      :stop => :gap
      :stop_at_two => if index > 0 and ballot[index - 1].is_empty() { :two_gaps } else { none }
    }
  }

  if is_tie(marks) {
    match rules.ties {
      :stop => return :tie
      :ignore => return none
      :allow => {}
    }
  }

  match rules.repeats {
    :ignore => none
    :stop => if marks.any(mark => is_ranked(ranking, mark)) { :repeat } else { none }
  }
}

fn reject_all(marks: [Candidate], reason: Reason) -> Outcome {
  Outcome { counted: [], uncounted: marks.map(candidate => Uncounted { candidate, reason }) }
}

// Counts each candidate who isn't in the ranking yet, once.
fn count_new(marks: [Candidate], ranking: Ballot) -> Outcome {
  claim accounts_for(result, marks)
  claim is_ascending(result.counted)
  claim every lost in result.uncounted {
    (lost.reason == :already_counted and is_ranked(ranking, lost.candidate))
      or (lost.reason == :doubled
        and marks.count_of(lost.candidate) > 1
        and not is_ranked(ranking, lost.candidate))
  }

  claim every mark: Candidate {
    result.counted.has(mark) == (marks.has(mark) and not is_ranked(ranking, mark))
  }

  claim if is_ascending(marks) and marks.all(mark => not is_ranked(ranking, mark)) {
    result.counted == marks
  }

  var counted = List<Candidate>(), uncounted = List<Uncounted>()
  for at, candidate in marks {
    invariant accounts_for(Outcome { counted, uncounted }, marks[..at])
    invariant every i in 0..counted.size {
      every j in 0..i { counted[i] != counted[j] }
    }

    invariant if is_ascending(marks) and marks.all(mark => not is_ranked(ranking, mark)) {
      counted == marks[..at]
    }

    if is_ranked(ranking, candidate) {
      uncounted.push(Uncounted { candidate, reason: :already_counted })
    } else if counted.has(candidate) {
      uncounted.push(Uncounted { candidate, reason: :doubled })
    } else {
      counted.push(candidate)
    }
  }

  counted.sort()
  Outcome { counted, uncounted }
}

fn count_rank(rules: Rules, marks: [Candidate], ranking: Ballot, stop: Stop?) -> Outcome {
  claim accounts_for(result, marks)

  if stop is some(reached) { return reject_all(marks, :stopped(reached)) }
  if rules.ties == :ignore and is_tie(marks) { return reject_all(marks, :ignored_tie) }
  count_new(marks, ranking)
}

pub fn count(rules: Rules, ballot: Ballot) -> Count {
  // No mark goes missing, and none is made up.
  claim result.outcomes.size == ballot.size
  claim every i in 0..ballot.size { accounts_for(result.outcomes[i], ballot[i]) }

  // Just the marks that the rules call for count, and each of the others has a true reason.
  claim every i in 0..ballot.size { follows_rules(rules, ballot, i, result.outcomes[i]) }

  // Nothing counts at a rank where the rules say to stop, or after it.
  claim every i in 0..ballot.size {
    if required_stop(rules, ballot, i) is not none {
      every later in i..ballot.size { result.outcomes[later].counted.size == 0 }
    }
  }

  // The effective ranking is just what was counted, in the voter's order.
  claim result.ranking
    == result.outcomes.map(outcome => outcome.counted).filter(counted => counted.size > 0)
  claim is_clean(rules, result.ranking)
  claim every choice in result.ranking {
    every mark in choice { is_ranked(ballot, mark) }
  }

  // A voter who makes no mistake loses nothing.
  claim if is_clean(rules, ballot) { result.ranking == ballot }

  var outcomes = List<Outcome>(), ranking: Ballot = [], stop: Stop? = none
  for index, marks in ballot {
    invariant outcomes.size == index and ranking.size <= index
    invariant is_clean(rules, ranking)
    invariant has_those_counted(rules, ballot, index, ranking)
    invariant match stop {
      some(reached) => reached.rank <= index
        and is_first_stop(rules, ballot, reached)
        and is_true_stop(rules, ballot, reached)
      none => gets_through(rules, ballot, index)
    }

    // Each rank so far has the outcome that the rules call for.
    invariant every i in 0..index { follows_rules(rules, ballot, i, outcomes[i]) }

    // A clean ballot never stops the count, and is copied rank by rank.
    invariant if is_clean(rules, ballot) { stop is none and ranking == ballot[..index] }

    // Until counting stops, a repeat is a mark for someone who already counts.
    prove if stop is none {
      every mark: Candidate {
        is_repeat(rules, ballot, index, mark) == counts_earlier(rules, ballot, index, mark)
      }
    }

    if stop is none and stop_cause(rules, ballot, index, ranking) is some(cause) {
      stop = Stop { rank: index + 1, cause }
    }

    outcome = count_rank(rules, marks, ranking, stop)
    prove follows_rules(rules, ballot, index, outcome)
    if not outcome.counted.is_empty() {
      prove if outcome.counted.size > 1 {
        outcome.counted[0] < outcome.counted[1]
          and marks.has(outcome.counted[0])
          and marks.has(outcome.counted[1])
          and has_two_candidates(marks)
      }

      proof stays_clean(rules, ranking, outcome.counted)
      ranking.push(outcome.counted)
    }

    outcomes.push(outcome)
  }

  Count { outcomes, ranking }
}
