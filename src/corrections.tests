import ./lines { Line }
import ./samples { OnRoster, mayor }

fn read(line: Str) -> Correction {
  (verb, words) = commands.correction(Line(line)) else panic("not a correction")
  parse(mayor().candidates, verb, words)
}

test "reads each correction" {
  expect read("add lee = kim") == :add([3, 4])
  expect read("remove 2") == :remove(2)
  expect read("Remove  RANK 2") == :remove_rank(2)
  expect read("put maria ok at rank 3") == :put(1, 3)
  expect read("swap lee and 1") == :swap(3, 1)
  expect read("change lee to kim") == :change(3, 4)
  expect read("change rank 2 to lee=kim") == :change_rank(2, [3, 4])
  expect read("change rank 2 to 0") == :change_rank(2, [])
}

test "a ranking may start with a verb's letters" {
  line = each("add>lee", "add > lee", "put =2", "addison", "lee add", "1 add")
  expect commands.correction(Line(line)) is none
}

test "the wrong form is refused" {
  expect read(
    each(
      "add",
      "add 0",
      "add lee>novak",
      "remove",
      "remove 0",
      "remove lee=kim",
      "put lee at 2",
      "put at rank 2",
      "swap lee kim",
      "swap lee and",
      "change lee to to kim",
      "change rank 1 to",
    )
  ) fails Misuse {}
}

test "a fragment that fits two candidates isn't guessed in any position" {
  expect read(
    each(
      "add dan",
      "remove dan",
      "put dan at rank 1",
      "swap dan and 1",
      "swap 1 and dan",
      "change dan to 1",
      "change 1 to dan",
      "change rank 1 to 1=dan",
    )
  ) fails Question { doubt: :several([4, 5]), .. }
}

// The ways to name each candidate.
fn spellings(candidate: Candidate) -> List<Text> {
  name = mayor().name(candidate)
  ["{candidate}", name, name.cut(' ').0.upper_ascii()]
}

test "every correction is understood, by number or by name" (
  one: OnRoster<5>,
  other: OnRoster<5>,
  rank: u16,
) {
  for first in spellings(one) {
    for second in spellings(other) {
      expect read("add {first}") == :add([one])
      expect read("add {first}={second}") == :add([one, other])
      expect read("remove {first}") == :remove(one)
      expect read("remove rank {rank}") == :remove_rank(rank)
      expect read("put {first} at rank {rank}") == :put(one, rank)
      expect read("swap {first} and {second}") == :swap(one, other)
      expect read("change {first} to {second}") == :change(one, other)
      expect read("change rank {rank} to {first} = {second}") == :change_rank(rank, [one, other])
    }
  }
}
