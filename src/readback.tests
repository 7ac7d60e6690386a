import ./counting { Rules }
import ./names { Name }
import ./samples { OnRoster, ballot_of, lenient, mayor_under }

test "reads each choice, and then the normalized line" {
  expect read_back(mayor_under(lenient), [[1], [2], [4, 3]]) == [
    "Everything you ranked would count.",
    "Your first choice is Maria Okafor, number 1.",
    "Your second choice is Ben Tran, number 2.",
    "Your third choice is a tie between Lee Novak, number 3, and Dana Kim, number 4.",
    "Normalized line: 1>2>3=4",
  ]
}

test "says what moved up past a gap and a repeat" {
  expect read_back(mayor_under(lenient), [[1], [], [1], [2]]) == [
    "2 entries would count, and 1 would not.",
    "Your first choice is Maria Okafor, number 1.",
    "Your second choice is Ben Tran, number 2, moved up from rank 4.",
    "Rank 2 is skipped.",
    "At rank 3, Maria Okafor, number 1, would not count, because it repeats a candidate who already counts at an earlier rank.",
    "Normalized line: 1>2",
  ]
}

test "names everyone who is lost after a stop" {
  because = "would not count, because rank 1 is a tie, and this contest stops counting at a tie."
  expect read_back(mayor_under(Rules { ..lenient, ties: :stop }), [[1, 2], [3]]) == [
    "Nothing would count, so this contest would be blank.",
    "At rank 1, Maria Okafor, number 1, {because}",
    "At rank 1, Ben Tran, number 2, {because}",
    "At rank 2, Lee Novak, number 3, {because}",
    "Normalized line: 0",
  ]
}

fn last_reason(rules: Rules, ballot: Ballot) -> Text {
  sentences = read_back(mayor_under(rules), ballot)
  sentences[sentences.size - 2].cut_text("because ").1 else panic("no reason was given")
}

test "each other reason has its own words" {
  expect last_reason(Rules { ..lenient, rank_limit: 1 }, [[1], [2], [3]])
    == "this contest has only 1 rank."
  expect last_reason(Rules { ..lenient, gaps: :stop }, [[1], [], [2]])
    == "rank 2 is skipped, and this contest stops counting at a skipped rank."
  expect last_reason(Rules { ..lenient, gaps: :stop_at_two }, [[1], [], [], [2]])
    == "ranks 2 and 3 are skipped, and this contest stops counting at two skipped ranks in a row."
  expect last_reason(Rules { ..lenient, repeats: :stop }, [[1], [1], [2]])
    == "rank 2 repeats a candidate, and this contest stops counting at a repeat."
  expect last_reason(Rules { ..lenient, ties: :ignore }, [[1, 2]])
    == "that rank is a tie, and this contest passes over ties."
  expect last_reason(lenient, [[1, 1]])
    == "it repeats a candidate who already counts at the same rank."
}

test "ordinals go on past the tenth" {
  expect [10, 11, 12, 13, 21, 22, 23, 111].map(place => ordinal(place)).join(" ")
    == "tenth 11th 12th 13th 21st 22nd 23rd 111th"
}

const places = "first second third fourth fifth sixth seventh eighth ninth tenth 11th 12th"

// Twelve candidates, so that ballot numbers and places can have two digits.
fn months(rules: Rules) -> Contest {
  people = "Jan Feb Mar Apr May Jun Jul Aug Sep Oct Nov Dec".words().map(name => Name(name))
  Contest { title: "Month", rules, candidates: people }
}

// Works out the summary and the choices from the normalized line, and expects to hear just those.
fn check_choices(contest: Contest, ballot: Ballot) {
  sentences = read_back(contest, ballot)
  line = sentences[sentences.size - 1].trim_prefix("Normalized line: ")
  choices = if line == "0" {
    []
  } else {
    notation.resolve(contest.candidates, notation.split(line))
  }

  for index, choice in choices {
    rank = 1
      + (ballot.find_where(marks => counts_at(contest, marks, choice[0])) else panic("not ranked"))
    people = choice.map(number => "{contest.candidates[number - 1].text}, number {number}")
    who = if people.size == 1 { people[0] } else { "a tie between " + people.join(", and ") }
    moved = if rank == index + 1 { "" } else { ", moved up from rank {rank}" }
    expect sentences[index + 1] == "Your {places.words().list()[index]} choice is {who}{moved}."
  }

  expect sentences.count(sentence => sentence.starts_with("Your ")) == choices.size

  counted = choices.sum(choice => choice.size)
  lost = ballot.sum(marks => marks.size) - counted
  expect sentences.count(sentence => sentence.contains(", would not count, because ")) == lost
  expect sentences[0] == match (counted, lost) {
    (0, _) => "Nothing would count, so this contest would be blank."
    (_, 0) => "Everything you ranked would count."
    (1, _) => "1 entry would count, and {lost.with_commas()} would not."
    else => "{counted} entries would count, and {lost.with_commas()} would not."
  }
}

fn counts_at(contest: Contest, marks: [Candidate], candidate: Candidate) -> Bool {
  marks.has(candidate) and (contest.rules.ties != :ignore or marks.all(mark => mark == candidate))
}

test "the spoken choices are those of the normalized line" (
  rules: Rules,
  rows: List<List<OnRoster<12>>>,
) {
  check_choices(months(rules), ballot_of(rows))
}

test "a long ranking is spoken in full, wherever it has a gap" {
  var ballot: Ballot = List.filled_by(12, i => [Candidate(12 - i)])
  ballot.insert(each(0..12), [])
  check_choices(months(lenient), ballot)
}
