import ./samples { OnRoster, ballot_of }

const messy: Ballot = [[1], [], [2, 3], [1], [4]]

test "each correction" {
  expect corrected(messy, :add([5, 6])) == [[1], [], [2, 3], [1], [4], [5, 6]]
  expect corrected(messy, :remove(1)) == [[], [2, 3], [4]]
  expect corrected(messy, :remove(3)) == [[1], [], [2], [1], [4]]
  expect corrected(messy, :remove_rank(2)) == [[1], [2, 3], [1], [4]]
  expect corrected(messy, :put(3, 1)) == [[3], [1], [], [2], [1], [4]]
  expect corrected(messy, :put(4, 2)) == [[1], [4], [2, 3], [1]]
  expect corrected(messy, :put(1, 2)) == [[], [1], [2, 3], [4]]
  expect corrected(messy, :put(5, 6)) == [[1], [], [2, 3], [1], [4], [5]]
  expect corrected(messy, :swap(1, 3)) == [[3], [], [2, 1], [3], [4]]
  expect corrected(messy, :change(1, 5)) == [[5], [], [2, 3], [5], [4]]
  expect corrected(messy, :change_rank(2, [5])) == [[1], [5], [2, 3], [1], [4]]
}

test "a gap that ends up last is dropped" {
  expect corrected([[1], [], [2]], :remove(2)) == [[1]]
  expect corrected([[1], [], [2]], :put(2, 3)) == [[1], [], [2]]
}

test "a candidate or a rank that isn't there is refused" {
  expect corrected(
    messy,
    each(:remove(5), :swap(1, 5), :swap(5, 1), :change(5, 1)),
  ) fails :not_ranked(5)
  expect corrected(
    messy,
    each(:remove_rank(0), :remove_rank(6), :change_rank(6, [1])),
  ) fails :no_such_rank(5)
  expect corrected([[1], [2]], :put(1, 3)) fails :no_such_rank(2)
}

type Few = OnRoster<4>

// Candidates 1 and 2 are added at the end, so that a correction can always name them.
fn with_both_ranked(rows: [List<Few>]) -> Ballot { ballot_of(rows) + [[1], [2]] }

// Everyone else, with their order and ties.
fn others(ballot: Ballot, candidate: Candidate) -> Ballot {
  ballot.map(marks => marks.filter(mark => mark != candidate)).filter(marks => marks.size > 0)
}

fn gaps(ballot: Ballot) -> Int { ballot.count(marks => marks.is_empty()) }

test "remove leaves everyone else alone, and makes no gap" (rows: List<List<Few>>) {
  before = with_both_ranked(rows)
  after = corrected(before, :remove(1))
  expect not counting.is_ranked(after, 1)
  expect others(after, 1) == others(before, 1) and gaps(after) == gaps(before)
}

// `put` fills a rank that's skipped, unless the candidate's leaving empties an earlier one.
fn model_fills(ballot: Ballot, candidate: Candidate, rank: Int) -> Bool {
  for index, marks in ballot {
    if index + 1 == rank { return marks.size == 0 }
    if Set.of(marks) == Set.of([candidate]) { return false }
  }

  false
}

test "put gives the candidate just that rank, and leaves everyone else alone" (
  rows: List<List<Few>>,
) {
  before = with_both_ranked(rows)
  for rank in 1..=others(before, 1).size + gaps(before) + 1 {
    after = corrected(before, :put(1, rank))
    expect after[rank - 1] == [1] and after.count(marks => marks.has(1)) == 1
    expect others(after, 1) == others(before, 1)
    expect gaps(after) == gaps(before) - (if model_fills(before, 1, rank) { 1 } else { 0 })
  }
}

// The rank of each of the other candidates' marks, in order.
fn ranks_of_others(ballot: Ballot, candidate: Candidate) -> List<Int> {
  var ranks = List<Int>()
  for index, marks in ballot {
    for mark in marks {
      if mark != candidate { ranks.push(index + 1) }
    }
  }

  ranks
}

test "put at a skipped rank moves nobody else to a later rank" (rows: List<List<Few>>, moved: Few) {
  before = with_both_ranked(rows)
  for index, marks in before {
    if not marks.is_empty() { continue }

    // Closing up several earlier ranks can leave the ballot too short for this one.
    after = corrected(before, :put(moved, index + 1)) catch :no_such_rank(_) { continue }
    was = ranks_of_others(before, moved)
    now = ranks_of_others(after, moved)
    expect now.size == was.size
    for at, rank in now { expect rank <= was[at] }
  }
}

// A plain model, which edits one mark at a time. It returns none for a refusal.
fn model_corrected(take ballot: Ballot, correction: Correction) -> Ballot? {
  everyone = ballot.flat_map(marks => copy marks)
  var next: Ballot = []
  for index, marks in ballot {
    var row = List<Candidate>()
    for mark in marks {
      match correction {
        :remove(gone) | :put(gone, _) if mark == gone => {}
        :swap(from, to) | :change(from, to) if mark == from => row.push(to)
        :swap(to, from) if mark == from => row.push(to)
        else => row.push(mark)
      }
    }

    match correction {
      :remove_rank(rank) if rank == index + 1 => {}
      :change_rank(rank, new) if rank == index + 1 => next.push(new)
      else => if row.size > 0 or marks.size == 0 { next.push(row) }
    }
  }

  match correction {
    :add(marks) => next.push(marks)
    :put(candidate, rank) => {
      if rank < 1 or rank > next.size + 1 { return none }
      if model_fills(ballot, candidate, rank) { _ = next.remove(rank - 1) }
      next.insert(rank - 1, [candidate])
    }
    :remove(one) | :change(one, _) => if not everyone.has(one) { return none }
    :swap(one, other) => if not (everyone.has(one) and everyone.has(other)) { return none }
    :remove_rank(rank) | :change_rank(rank, _) => if rank < 1 or rank > ballot.size { return none }
  }

  next.truncate(next.find_last_where(marks => marks.size > 0).map(at => at + 1) else 0)
  next
}

test "every correction matches the model, at every rank" (
  rows: List<List<Few>>,
  one: Few,
  other: Few,
) {
  before = ballot_of(rows)
  var corrections: List<Correction> = [
    :add([one]),
    :add([one, other]),
    :remove(one),
    :swap(one, other),
    :change(one, other),
  ]
  for rank in 0..=before.size + 2 {
    corrections.append([
      :remove_rank(rank),
      :put(one, rank),
      :change_rank(rank, []),
      :change_rank(rank, [one, other]),
    ])
  }

  for correction in corrections {
    after: Ballot? = corrected(before, correction) catch _ { none }
    expect after == model_corrected(before, correction)
  }
}

test "swap trades two candidates' ranks, and a second one trades them back" (
  rows: List<List<Few>>,
) {
  before = with_both_ranked(rows)
  after = corrected(before, :swap(1, 2))
  expect after.map(marks => (marks.has(1), marks.has(2)))
    == before.map(marks => (marks.has(2), marks.has(1)))
  expect corrected(after, :swap(2, 1)) == before
}
