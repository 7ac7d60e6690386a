// Applies a contest's rules to a ballot, and works out what counts and why the rest doesn't.

// A candidate's ballot number.
pub type Candidate = Int where it >= 1

// The candidates at each rank, best first. A skipped rank has none, and a tie has several.
pub type Ballot = List<List<Candidate>>

pub type TieRule = allow | ignore | stop
pub type GapRule = ignore | stop | stop_at_two
pub type RepeatRule = ignore | stop
pub type RankLimit = Int where it >= 1

pub data Rules { ties: TieRule, gaps: GapRule, repeats: RepeatRule, rank_limit: RankLimit? = none }

pub type StopCause = rank_limit | gap | two_gaps | tie | repeat

// Nothing counts at this rank or after it. Ranks are numbered from 1.
pub data Stop { rank: Int, cause: StopCause }

pub type Reason =
  | stopped(Stop)
  | ignored_tie
  | already_counted  // at an earlier rank
  | doubled          // typed twice at this rank

pub data Uncounted { candidate: Candidate, reason: Reason }

// What became of the marks at one rank. `counted` is in order of ballot number.
pub data Outcome { counted: List<Candidate>, uncounted: List<Uncounted> }

pub data Count {
  outcomes: List<Outcome>,  // one for each rank of the ballot
  ranking: Ballot,          // the effective ranking
}

// Naming one candidate twice isn't a tie, as it would fill just one oval.
fn is_tie(marks: [Candidate]) -> Bool { marks.any(mark => mark != marks[0]) }

pub fn is_ranked(ballot: Ballot, candidate: Candidate) -> Bool {
  ballot.any(marks => marks.has(candidate))
}

// Says why counting stops at this rank, if it does. `ranking` is what has counted before it.
fn stop_cause(rules: Rules, ballot: Ballot, index: Size, ranking: Ballot) -> StopCause? {
  require index < ballot.size

  marks = ballot[index]
  if rules.rank_limit is some(limit) and index >= limit { return :rank_limit }

  if marks.is_empty() {
    return match rules.gaps {
      :ignore => none
      :stop => :gap
      :stop_at_two => if index > 0 and ballot[index - 1].is_empty() { :two_gaps } else { none }
    }
  }

  if is_tie(marks) {
    match rules.ties {
      :stop => return :tie
      :ignore => return none
      :allow => {}
    }
  }

  match rules.repeats {
    :ignore => none
    :stop => if marks.any(mark => is_ranked(ranking, mark)) { :repeat } else { none }
  }
}

fn reject_all(marks: [Candidate], reason: Reason) -> Outcome {
  Outcome { counted: [], uncounted: marks.map(candidate => Uncounted { candidate, reason }) }
}

// Counts each candidate who isn't in the ranking yet, once.
fn count_new(marks: [Candidate], ranking: Ballot) -> Outcome {
  var counted = List<Candidate>(), uncounted = List<Uncounted>()
  for candidate in marks {
    if is_ranked(ranking, candidate) {
      uncounted.push(Uncounted { candidate, reason: :already_counted })
    } else if counted.has(candidate) {
      uncounted.push(Uncounted { candidate, reason: :doubled })
    } else {
      counted.push(candidate)
    }
  }

  counted.sort()
  Outcome { counted, uncounted }
}

fn count_rank(rules: Rules, marks: [Candidate], ranking: Ballot, stop: Stop?) -> Outcome {
  if stop is some(reached) { return reject_all(marks, :stopped(reached)) }
  if rules.ties == :ignore and is_tie(marks) { return reject_all(marks, :ignored_tie) }
  count_new(marks, ranking)
}

pub fn count(rules: Rules, ballot: Ballot) -> Count {
  var outcomes = List<Outcome>(), ranking: Ballot = [], stop: Stop? = none
  for index, marks in ballot {
    if stop is none and stop_cause(rules, ballot, index, ranking) is some(cause) {
      stop = Stop { rank: index + 1, cause }
    }

    outcome = count_rank(rules, marks, ranking, stop)
    if not outcome.counted.is_empty() { ranking.push(outcome.counted) }
    outcomes.push(outcome)
  }

  Count { outcomes, ranking }
}
