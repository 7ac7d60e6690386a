import ./counting { Rules }
import ./samples { OnRoster, ballot_of }

fn roster() -> List<Name> {
  ["Maria Okafor", "Ben Tran", "Lee Novak", "Dana Kim", "Daniel Ruiz", "Agent 7"].map(
    name => Name(name)
  )
}

fn read(line: Str) -> Ballot { resolve(roster(), split(line)) }

test "reads numbers, names and ties" {
  expect read("mar>2>lee=kim") == [[1], [2], [3, 4]]
  expect read(" Mar > 02\u{a0}>\tlee n = dana ") == [[1], [2], [3, 4]]
  expect read("1>1=1") == [[1], [1, 1]]
}

test "a blank or 0 skips a rank, but not at the end" {
  expect read("1>>2") == [[1], [], [2]]
  expect read("0>1> >0>2") == [[], [1], [], [], [2]]
  expect read("1>>0>") == [[1]]
  expect read("1=>=2=0") == [[1], [2]]
  expect read(each("", "0", ">", "=")) == []
}

test "a fragment that fits two candidates is asked about" {
  expect read("1>2= dan >xyz") fails Question {
    rank_index: 1,
    position: 1,
    typed: "dan",
    doubt: :several([4, 5]),
  }
}

test "it's asked about even when the other candidate is already ranked" {
  expect read("dana>dan") fails Question { doubt: :several([4, 5]), .. }
}

test "digits are a ballot number, and never a name" {
  expect read(each("7", "99999999999999999999")) fails Question { doubt: :no_such_number, .. }
}

test "other separators and signs aren't guessed at" {
  expect read(each("1 2", "1,2", "mar<ben", "lee kim", "-1", "+1", "?")) fails Question {
    doubt: :no_such_name,
    ..,
  }
}

test "the normalized line has ballot numbers" {
  expect normalized_line([[1], [2], [3, 4]]) == "1>2>3=4"
  expect normalized_line([]) == "0"
}

test "the normalized line reads back the same" (rules: Rules, rows: List<List<OnRoster<6>>>) {
  ballot = ballot_of(rows)
  ranking = counting.count(rules, ballot).ranking
  again = counting.count(rules, read(normalized_line(ranking)))
  expect again.ranking == ranking
  expect again.outcomes.all(outcome => outcome.uncounted.is_empty())
}
