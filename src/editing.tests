const messy: Ballot = [[1], [], [2, 3], [1], [4]]

test "each correction" {
  expect corrected(messy, :add([5, 6])) == [[1], [], [2, 3], [1], [4], [5, 6]]
  expect corrected(messy, :remove(1)) == [[], [2, 3], [4]]
  expect corrected(messy, :remove(3)) == [[1], [], [2], [1], [4]]
  expect corrected(messy, :remove_rank(2)) == [[1], [2, 3], [1], [4]]
  expect corrected(messy, :put(3, 1)) == [[3], [1], [], [2], [1], [4]]
  expect corrected(messy, :put(5, 6)) == [[1], [], [2, 3], [1], [4], [5]]
  expect corrected(messy, :swap(1, 3)) == [[3], [], [2, 1], [3], [4]]
  expect corrected(messy, :change(1, 5)) == [[5], [], [2, 3], [5], [4]]
  expect corrected(messy, :change_rank(2, [5])) == [[1], [5], [2, 3], [1], [4]]
}

test "a gap that ends up last is dropped" {
  expect corrected([[1], [], [2]], :remove(2)) == [[1]]
  expect corrected([[1], [], [2]], :put(2, 3)) == [[1], [], [2]]
}

test "a candidate or a rank that isn't there is refused" {
  expect corrected(
    messy,
    each(:remove(5), :swap(1, 5), :swap(5, 1), :change(5, 1)),
  ) fails :not_ranked(5)
  expect corrected(
    messy,
    each(:remove_rank(0), :remove_rank(6), :change_rank(6, [1])),
  ) fails :no_such_rank(5)
  expect corrected([[1], [2]], :put(1, 3)) fails :no_such_rank(2)
}

type Few = Int where 1 <= it <= 4

fn ballot_of(rows: [List<Few>]) -> Ballot {
  rows.map(row => row.map(number => Candidate(number))) + [[1], [2]]
}

// Everyone else, with their order and ties.
fn others(ballot: Ballot, candidate: Candidate) -> Ballot {
  ballot.map(marks => marks.filter(mark => mark != candidate)).filter(marks => marks.size > 0)
}

fn gaps(ballot: Ballot) -> Int { ballot.count(marks => marks.is_empty()) }

test "remove leaves everyone else alone, and makes no gap" (rows: List<List<Few>>) {
  before = ballot_of(rows)
  after = corrected(before, :remove(1))
  expect not counting.is_ranked(after, 1)
  expect others(after, 1) == others(before, 1) and gaps(after) == gaps(before)
}

test "put gives the candidate just that rank, and leaves everyone else alone" (
  rows: List<List<Few>>,
) {
  before = ballot_of(rows)
  rank = each(1, 2)
  after = corrected(before, :put(1, rank))
  expect after[rank - 1] == [1] and after.count(marks => marks.has(1)) == 1
  expect others(after, 1) == others(before, 1) and gaps(after) == gaps(before)
}

test "swapping twice changes nothing" (rows: List<List<Few>>) {
  before = ballot_of(rows)
  expect corrected(corrected(before, :swap(1, 2)), :swap(2, 1)) == before
}
