import ./counting { Rules }
import ./samples { lenient, mayor }

test "reads each choice, and then the normalized line" {
  expect read_back(mayor(), [[1], [2], [4, 3]]) == [
    "Everything you ranked would count.",
    "Your first choice is Maria Okafor, number 1.",
    "Your second choice is Ben Tran, number 2.",
    "Your third choice is a tie between Lee Novak, number 3, and Dana Kim, number 4.",
    "Normalized line: 1>2>3=4",
  ]
}

test "says what moved up past a gap and a repeat" {
  expect read_back(mayor(), [[1], [], [1], [2]]) == [
    "2 entries would count, and 1 would not.",
    "Your first choice is Maria Okafor, number 1.",
    "Your second choice is Ben Tran, number 2, moved up from rank 4.",
    "Rank 2 is skipped.",
    "At rank 3, Maria Okafor, number 1, would not count, because it repeats a candidate who already counts at an earlier rank.",
    "Normalized line: 1>2",
  ]
}

test "names everyone who is lost after a stop" {
  because = "would not count, because rank 1 is a tie, and this contest stops counting at a tie."
  expect read_back(mayor(Rules { ..lenient, ties: :stop }), [[1, 2], [3]]) == [
    "Nothing would count, so this ballot would be blank.",
    "At rank 1, Maria Okafor, number 1, {because}",
    "At rank 1, Ben Tran, number 2, {because}",
    "At rank 2, Lee Novak, number 3, {because}",
    "Normalized line: 0",
  ]
}

fn last_reason(rules: Rules, ballot: Ballot) -> Text {
  sentences = read_back(mayor(rules), ballot)
  sentences[sentences.size - 2].cut_text("because ").1 else panic("no reason was given")
}

test "each other reason has its own words" {
  expect last_reason(Rules { ..lenient, rank_limit: 1 }, [[1], [2], [3]])
    == "this contest has only 1 rank."
  expect last_reason(Rules { ..lenient, gaps: :stop }, [[1], [], [2]])
    == "rank 2 is skipped, and this contest stops counting at a skipped rank."
  expect last_reason(Rules { ..lenient, gaps: :stop_at_two }, [[1], [], [], [2]])
    == "ranks 2 and 3 are skipped, and this contest stops counting at two skipped ranks in a row."
  expect last_reason(Rules { ..lenient, repeats: :stop }, [[1], [1], [2]])
    == "rank 2 repeats a candidate, and this contest stops counting at a repeat."
  expect last_reason(Rules { ..lenient, ties: :ignore }, [[1, 2]])
    == "that rank is a tie, and this contest passes over ties."
  expect last_reason(lenient, [[1, 1]])
    == "it repeats a candidate who already counts at the same rank."
}

test "ordinals go on past the tenth" {
  expect [10, 11, 12, 13, 21, 22, 23, 111].map(place => ordinal(place)).join(" ")
    == "tenth 11th 12th 13th 21st 22nd 23rd 111th"
}

type OnRoster = Int where 1 <= it <= 5

test "the spoken choices are those of the normalized line" (
  rules: Rules,
  rows: List<List<OnRoster>>,
) {
  sentences = read_back(mayor(rules), rows.map(row => row.map(number => Candidate(number))))
  spoken = sentences.filter(sentence => sentence.starts_with("Your ")).map(sentence => {
    sentence.split_text("number ").list()[1..].map(rest => "{rest[..1]}").join("=")
  })

  line = if spoken.is_empty() { "0" } else { spoken.join(">") }
  expect sentences[sentences.size - 1] == "Normalized line: {line}"
}
