import ./samples { lenient, mayor }

test "lists the candidates with their numbers" {
  sentences = candidates(mayor())
  expect sentences.size == 6
  expect sentences[0] == "This contest has 5 candidates."
  expect sentences[5] == "Number 5 is Daniel Ruiz."
}

test "says the contest's own rules" {
  expect rules(Rules { ties: :stop, gaps: :stop_at_two, repeats: :ignore, rank_limit: 3 }) == [
    "You may use up to 3 ranks.",
    "Counting stops at a tie. Nobody in it or after it counts.",
    "One skipped rank is passed over, but counting stops at two in a row.",
    "A candidate counts only once. A repeat is passed over, and later ranks still count.",
  ]
  expect rules(lenient)[0] == "You may use as many ranks as you like."
}

test "says just the rules that differ from the last contest's" (earlier: Rules, now: Rules) {
  differs = [
    earlier.rank_limit != now.rank_limit,
    earlier.ties != now.ties,
    earlier.gaps != now.gaps,
    earlier.repeats != now.repeats,
  ]

  var expected: List<Text> = if earlier == now { [] } else { ["The rules here are different."] }
  for index, line in rules(now) {
    if differs[index] { expected.push(line) }
  }

  expect changed_rules(earlier, now) == expected
  expect changed_rules(now, now).is_empty()
}
