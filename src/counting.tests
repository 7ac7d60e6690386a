import ./samples { OnRoster, ballot_of, lenient }

fn ranking(rules: Rules, ballot: Ballot) -> Ballot { count(rules, ballot).ranking }

fn reasons(rules: Rules, ballot: Ballot) -> List<Reason> {
  count(rules, ballot).outcomes.flat_map(outcome => outcome.uncounted.map(mark => mark.reason))
}

fn stopped(rank: Int, cause: StopCause) -> Reason { :stopped(Stop { rank, cause }) }

test "each rule for ties" {
  ballot: Ballot = [[1], [3, 2], [4]]
  expect ranking(lenient, ballot) == [[1], [2, 3], [4]]
  expect ranking(Rules { ..lenient, ties: :ignore }, ballot) == [[1], [4]]
  expect reasons(Rules { ..lenient, ties: :ignore }, ballot) == [:ignored_tie, :ignored_tie]
  expect ranking(Rules { ..lenient, ties: :stop }, ballot) == [[1]]
  expect reasons(Rules { ..lenient, ties: :stop }, ballot) == List.filled(3, stopped(2, :tie))
}

test "each rule for skipped ranks" {
  ballot: Ballot = [[1], [], [2], [], [], [3]]
  expect ranking(lenient, ballot) == [[1], [2], [3]]
  expect ranking(Rules { ..lenient, gaps: :stop }, ballot) == [[1]]
  expect ranking(Rules { ..lenient, gaps: :stop_at_two }, ballot) == [[1], [2]]
  expect reasons(Rules { ..lenient, gaps: :stop_at_two }, ballot) == [stopped(5, :two_gaps)]
  expect reasons(Rules { ..lenient, gaps: :stop }, [[], [1]]) == [stopped(1, :gap)]
}

test "each rule for repeats" {
  ballot: Ballot = [[1], [2, 1], [3]]
  expect ranking(lenient, ballot) == [[1], [2], [3]]
  expect reasons(lenient, ballot) == [:already_counted]
  expect reasons(Rules { ..lenient, repeats: :stop }, ballot) == List.filled(3, stopped(2, :repeat))
}

test "one candidate twice at a rank is neither a tie nor a repeat" {
  strict = Rules { ties: :stop, gaps: :stop, repeats: :stop }
  expect ranking(strict, [[1, 1], [2]]) == [[1], [2]]
  expect reasons(strict, [[1, 1], [2]]) == [:doubled]
}

test "an ignored tie is neither a gap nor a first mention" {
  rules = Rules { ties: :ignore, gaps: :stop, repeats: :stop }
  expect ranking(rules, [[1, 2], [1], [1, 3], [2]]) == [[1], [2]]
}

test "a skipped rank uses up one of the contest's ranks" {
  expect reasons(Rules { ..lenient, rank_limit: 2 }, [[1], [], [2]]) == [stopped(3, :rank_limit)]
}

test "the first stop is the reason for all that follows it" {
  strict = Rules { ties: :stop, gaps: :stop, repeats: :stop, rank_limit: 3 }
  expect reasons(strict, [[1], [], [2, 3], [1]]) == List.filled(3, stopped(2, :gap))
  expect reasons(strict, [[1], [1, 2]]) == List.filled(2, stopped(2, :tie))
  expect reasons(strict, [[1], [2], [3], [1, 4], [5]]) == List.filled(3, stopped(4, :rank_limit))
}

test "a doubled mark for someone who counted earlier isn't said to count at its own rank" {
  expect reasons(lenient, [[1], [1, 1]]) == [:already_counted, :already_counted]
}

// A plain model, written from the rules' descriptions. It treats a rank as a row of ovals.
fn model_count(rules: Rules, ballot: Ballot) -> Count {
  var outcomes = List<Outcome>(), choices: Ballot = []
  var seen = Set<Int>(), gaps_in_a_row = 0, stop: Reason? = none
  for index, marks in ballot {
    ovals = Set.of(marks).keys().sorted()
    gaps_in_a_row = if ovals.is_empty() { gaps_in_a_row + 1 } else { 0 }
    is_ignored = ovals.size > 1 and rules.ties == :ignore
    checks: List<(StopCause, Bool)> = [
      (:rank_limit, rules.rank_limit is some(limit) and index == limit),
      (:gap, rules.gaps == :stop and gaps_in_a_row == 1),
      (:two_gaps, rules.gaps == :stop_at_two and gaps_in_a_row == 2),
      (:tie, rules.ties == :stop and ovals.size > 1),
      (:repeat, rules.repeats == :stop and not is_ignored and ovals.any(oval => seen.has(oval))),
    ]

    for (cause, applies) in checks {
      if applies and stop is none { stop = stopped(index + 1, cause) }
    }

    var uncounted = List<Uncounted>()
    for at, candidate in marks {
      reason: Reason = if stop is some(first) {
        first
      } else if is_ignored {
        :ignored_tie
      } else if seen.has(candidate) {
        :already_counted
      } else if marks[..at].has(candidate) {
        :doubled
      } else {
        continue
      }

      uncounted.push(Uncounted { candidate, reason })
    }

    counted = ovals.filter(oval => stop is none and not is_ignored and not seen.has(oval))
    for oval in counted { seen.add(oval) }
    if counted.size > 0 { choices.push(counted) }
    outcomes.push(Outcome { counted, uncounted })
  }

  Count { outcomes, ranking: choices }
}

test "every small ballot matches the model, under every set of rules" {
  rows: Ballot = [[], [1], [2], [3], [1, 1], [2, 1], [2, 3]]
  rules = Rules {
    ties: each(TieRule.all),
    gaps: each(GapRule.all),
    repeats: each(RepeatRule.all),
    rank_limit: RankLimit.of(each(0, 3)),
  }

  for code in 0..7 * 7 * 7 * 7 {
    ballot = [code % 7, code / 7 % 7, code / 49 % 7, code / 343].map(row => copy rows[row])
    expect count(rules, ballot) == model_count(rules, ballot)
  }
}

test "longer ballots match the model" (rules: Rules, rows: List<List<OnRoster<6>>>) {
  ballot = ballot_of(rows)
  expect count(rules, ballot) == model_count(rules, ballot)
}
