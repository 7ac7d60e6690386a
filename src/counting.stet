// Applies a contest's rules to a ballot, and works out what counts and why the rest doesn't.

// A candidate's ballot number.
pub type Candidate = Int where it >= 1

// The candidates at each rank, best first. A skipped rank has none, and a tie has several.
pub type Ballot = List<List<Candidate>>

pub type TieRule = allow | ignore | stop
pub type GapRule = ignore | stop | stop_at_two
pub type RepeatRule = ignore | stop
pub type RankLimit = Int where it >= 1

pub data Rules { ties: TieRule, gaps: GapRule, repeats: RepeatRule, rank_limit: RankLimit? = none }

pub type StopCause = rank_limit | gap | two_gaps | tie | repeat

// Nothing counts at this rank or after it. Ranks are numbered from 1.
pub data Stop { rank: Int, cause: StopCause }

pub type Reason =
  | stopped(Stop)
  | ignored_tie
  | already_counted  // at an earlier rank
  | doubled          // typed twice at this rank

pub data Uncounted { candidate: Candidate, reason: Reason }

// What became of the marks at one rank. `counted` is in order of ballot number.
pub data Outcome { counted: List<Candidate>, uncounted: List<Uncounted> }

pub data Count {
  outcomes: List<Outcome>,  // one for each rank of the ballot
  ranking: Ballot,          // the effective ranking
}

// Each mark is either counted or rejected with a reason, and nothing else is.
pub spec fn accounts_for(outcome: Outcome, marks: [Candidate]) -> Bool {
  outcome.counted.size + outcome.uncounted.size == marks.size
    and marks.all(
      mark => outcome.counted.has(mark) or outcome.uncounted.any(lost => lost.candidate == mark)
    )
    and outcome.counted.all(candidate => marks.has(candidate))
    and outcome.uncounted.all(lost => marks.has(lost.candidate))
}

spec fn is_ascending(marks: [Candidate]) -> Bool {
  every i in 1..marks.size { marks[i - 1] < marks[i] }
}

spec fn has_no_repeat(ballot: [List<Candidate>]) -> Bool {
  every later in 0..ballot.size {
    every earlier in 0..later {
      every mark in ballot[later] { not ballot[earlier].has(mark) }
    }
  }
}

// A ranking with no gap, no repeat, no forbidden tie and no more ranks than the contest has.
pub spec fn is_clean(rules: Rules, ballot: [List<Candidate>]) -> Bool {
  has_no_repeat(ballot)
    and ballot.size <= (rules.rank_limit else ballot.size)
    and every marks in ballot {
      is_ascending(marks) and (marks.size == 1 or (marks.size > 1 and rules.ties == :allow))
    }
}

spec fn has_two_candidates(marks: [Candidate]) -> Bool {
  any one in marks {
    any other in marks { one != other }
  }
}

spec fn repeats_earlier(ballot: [List<Candidate>], index: Int, mark: Candidate) -> Bool {
  any earlier in 0..ballot.size { earlier < index and ballot[earlier].has(mark) }
}

spec fn is_true_stop(rules: Rules, ballot: [List<Candidate>], stop: Stop) -> Bool {
  index = stop.rank - 1
  0 <= index < ballot.size and match stop.cause {
    :rank_limit => rules.rank_limit is some(limit) and stop.rank > limit
    :gap => rules.gaps == :stop and ballot[index].size == 0
    :two_gaps => rules.gaps == :stop_at_two
      and index > 0
      and ballot[index - 1].size == 0
      and ballot[index].size == 0
    :tie => rules.ties == :stop and has_two_candidates(ballot[index])
    :repeat => rules.repeats == :stop
      and any mark in ballot[index] { repeats_earlier(ballot, index, mark) }
  }
}

// The reason that's given for a mark at this index is true of the ballot and of the contest's
// rules.
pub spec fn is_true_reason(
  rules: Rules,
  ballot: [List<Candidate>],
  index: Int,
  lost: Uncounted,
) -> Bool {
  0 <= index < ballot.size and match lost.reason {
    :stopped(stop) => stop.rank <= index + 1 and is_true_stop(rules, ballot, stop)
    :ignored_tie => rules.ties == :ignore and has_two_candidates(ballot[index])
    :already_counted => repeats_earlier(ballot, index, lost.candidate)
    :doubled => ballot[index].count_of(lost.candidate) > 1
  }
}

// Naming one candidate twice isn't a tie, as it would fill just one oval.
fn is_tie(marks: [Candidate]) -> Bool { marks.any(mark => mark != marks[0]) }

pub fn is_ranked(ballot: Ballot, candidate: Candidate) -> Bool {
  ballot.any(marks => marks.has(candidate))
}

// Says why counting stops at this rank, if it does. `ranking` is what has counted before it.
fn stop_cause(rules: Rules, ballot: Ballot, index: Size, ranking: Ballot) -> StopCause? {
  require index < ballot.size

  marks = ballot[index]
  if rules.rank_limit is some(limit) and index >= limit { return :rank_limit }

  if marks.is_empty() {
    return match rules.gaps {
      :ignore => none
      :stop => :gap
      :stop_at_two => if index > 0 and ballot[index - 1].is_empty() { :two_gaps } else { none }
    }
  }

  if is_tie(marks) {
    match rules.ties {
      :stop => return :tie
      :ignore => return none
      :allow => {}
    }
  }

  match rules.repeats {
    :ignore => none
    :stop => if marks.any(mark => is_ranked(ranking, mark)) { :repeat } else { none }
  }
}

fn reject_all(marks: [Candidate], reason: Reason) -> Outcome {
  Outcome { counted: [], uncounted: marks.map(candidate => Uncounted { candidate, reason }) }
}

// Counts each candidate who isn't in the ranking yet, once.
fn count_new(marks: [Candidate], ranking: Ballot) -> Outcome {
  claim accounts_for(result, marks)
  claim is_ascending(result.counted)
  claim every lost in result.uncounted {
    (lost.reason == :already_counted and is_ranked(ranking, lost.candidate))
      or (lost.reason == :doubled and marks.count_of(lost.candidate) > 1)
  }

  claim every candidate in result.counted { not is_ranked(ranking, candidate) }
  claim if is_ascending(marks) and marks.all(mark => not is_ranked(ranking, mark)) {
    result.counted == marks
  }

  var counted = List<Candidate>(), uncounted = List<Uncounted>()
  for at, candidate in marks {
    invariant accounts_for(Outcome { counted, uncounted }, marks[..at])
    invariant every i in 0..counted.size {
      every j in 0..i { counted[i] != counted[j] }
    }

    invariant if is_ascending(marks) and marks.all(mark => not is_ranked(ranking, mark)) {
      counted == marks[..at]
    }

    if is_ranked(ranking, candidate) {
      uncounted.push(Uncounted { candidate, reason: :already_counted })
    } else if counted.has(candidate) {
      uncounted.push(Uncounted { candidate, reason: :doubled })
    } else {
      counted.push(candidate)
    }
  }

  counted.sort()
  Outcome { counted, uncounted }
}

fn count_rank(rules: Rules, marks: [Candidate], ranking: Ballot, stop: Stop?) -> Outcome {
  claim accounts_for(result, marks)

  if stop is some(reached) { return reject_all(marks, :stopped(reached)) }
  if rules.ties == :ignore and is_tie(marks) { return reject_all(marks, :ignored_tie) }
  count_new(marks, ranking)
}

pub fn count(rules: Rules, ballot: Ballot) -> Count {
  // No mark goes missing, and none is made up.
  claim result.outcomes.size == ballot.size
  claim every i in 0..ballot.size { accounts_for(result.outcomes[i], ballot[i]) }

  claim every i in 0..ballot.size {
    every lost in result.outcomes[i].uncounted { is_true_reason(rules, ballot, i, lost) }
  }

  // The effective ranking is just what was counted, in the voter's order.
  claim result.ranking
    == result.outcomes.map(outcome => outcome.counted).filter(counted => counted.size > 0)
  claim is_clean(rules, result.ranking)
  claim every choice in result.ranking {
    every mark in choice { is_ranked(ballot, mark) }
  }

  // A voter who makes no mistake loses nothing.
  claim if is_clean(rules, ballot) { result.ranking == ballot }

  var outcomes = List<Outcome>(), ranking: Ballot = [], stop: Stop? = none
  for index, marks in ballot {
    invariant outcomes.size == index and ranking.size <= index
    invariant every i in 0..index { accounts_for(outcomes[i], ballot[i]) }
    invariant ranking == outcomes.map(done => done.counted).filter(counted => counted.size > 0)
    invariant is_clean(rules, ranking)
    invariant every choice in ranking {
      every mark in choice { repeats_earlier(ballot, index, mark) }
    }

    invariant if stop is some(reached) {
      reached.rank <= index and is_true_stop(rules, ballot, reached)
    }

    invariant every i in 0..index {
      every lost in outcomes[i].uncounted { is_true_reason(rules, ballot, i, lost) }
    }

    // A clean ballot never stops the count, and is copied rank by rank.
    invariant if is_clean(rules, ballot) { stop is none and ranking == ballot[..index] }

    if stop is none and stop_cause(rules, ballot, index, ranking) is some(cause) {
      stop = Stop { rank: index + 1, cause }
    }

    outcome = count_rank(rules, marks, ranking, stop)
    if not outcome.counted.is_empty() { ranking.push(outcome.counted) }
    outcomes.push(outcome)
  }

  Count { outcomes, ranking }
}
