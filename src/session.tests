import ./samples { mayor }

// Types each line, and returns the reply to the last one.
fn reply(lines: [Str]) -> List<Text> {
  var session = Session(mayor()), sentences = List<Text>()
  for line in lines { sentences = session.respond(line) }
  sentences
}

fn last_sentence(lines: [Str]) -> Text { reply(lines).last() else panic("there was no reply") }

const who = "Who do you mean? Type a ballot number or a name, 0 for nobody, or undo to cancel."

test "an unclear entry gets a question and no readback" {
  expect reply(["mar>dan"])
    == ["At rank 2, \"dan\" fits 2 candidates: Dana Kim, number 4, and Daniel Ruiz, number 5.", who]
  expect reply(["9"]) == ["At rank 1, \"9\" is not a ballot number. The highest is 5.", who]
  expect reply(["1>>xy"]) == ["At rank 3, \"xy\" does not start any candidate's name.", who]
}

test "an answer takes the place of just that entry" {
  expect last_sentence(["mar>dan=ben>lee", each("5", "dani", "ruiz")]) == "Normalized line: 1>2=5>3"
  expect reply(["mar>dan>lee", "0"]) == reply(["mar>>lee"])
}

test "questions come one at a time, until all is clear" {
  expect reply(["dan>dan", "da"])[0].starts_with("At rank 1, \"da\" fits 2")
  expect reply(["dan>dan", "da", "5"])[0].starts_with("At rank 2, \"dan\" fits 2")
  expect last_sentence(["dan>dan", "da", "5", "4"]) == "Normalized line: 5>4"
}

test "a whole new ranking drops the question" {
  expect last_sentence(["mar>dan", "2>3"]) == "Normalized line: 2>3"
  expect last_sentence(["mar>dan", "2>3", "4"]) == "Normalized line: 4"
}

test "read repeats the readback, or the open question" {
  line = each("1>2", "1>dan")
  expect reply([line, "list", "rules", "help", "", "READ"]) == reply([line])
  expect reply(["read"])[0] == "You have no ranking yet."
}

test "undo goes back one change at a time" {
  expect reply(["1>2", "3", "3", "undo"]) == ["Undone."] + reply(["1>2"])
  expect reply(["1>2", "3", "undo", "undo"])[1] == "You have no ranking yet."
  expect reply(["1>2", "undo", "undo"]) == ["There is nothing to undo."]
}

test "undo cancels a question, and keeps the ranking from before it" {
  expect last_sentence(["1>2", "dan>dan", "4", "undo"]) == "Normalized line: 1>2"
}

test "typed control codes aren't sent back to the terminal" {
  expect reply(["\u{1b}[2J"])[0].starts_with("At rank 1, \"\u{fffd}[2J\"")
}

test "a line that isn't UTF-8 is refused" {
  var session = Session(mayor())
  expect session.respond(['m', 0xfc]) == ["That line is not UTF-8 text. Nothing changed."]
}
