import unicode
import ./counting { Rules }
import ./samples { are_speakable, who }

fn ballot() -> Practice {
  files = [samples.mayor_file, samples.council_file, samples.schools_file]
  Practice(files.map(file => samples.parsed(file)))
}

// Types each line, and returns the reply to the last one.
fn reply(lines: [Str]) -> List<Text> {
  var practice = ballot(), sentences = List<Text>()
  for line in lines { sentences = practice.respond(line) }
  sentences
}

test "a move gives the heading, the rules that differ, and what read would" {
  expect reply(["1>2", "next", " Back\t"]) == ["Contest 1 of 3 is Mayor."] + reply(["1>2"])
  expect reply(["next", "NEXT"]) == [
    "Contest 3 of 3 is School District 1.",
    "The rules here are different.",
    "You may use up to 2 ranks.",
    "Ties are allowed, and the tied candidates share a choice.",
    "You have no ranking yet.",
    guide.how_to_rank,
  ]
}

test "there's no moving past either end" {
  expect reply(["back"]) == ["This is the first contest."]
  expect reply(["next", "next", "next"])
    == ["This is the last contest. Type review to hear the whole ballot."]
  expect reply(["next", "next", "next", "1"])[1] == "Your first choice is Linh To, number 1."
}

test "each contest has its own undo, which never takes back a move" {
  expect reply(["1", "next", "undo"]) == ["There is nothing to undo."]
  expect reply(["1", "2", "next", "3", "back", "undo"]) == ["Undone."] + reply(["1"])
}

test "a candidate whose name starts with a command can still be ranked" {
  expect reply(["next", each("back>", "back =", "bac", "backus")])[1]
    == "Your first choice is Jo Backus, number 1."
}

test "while a question is open, the ballot's commands are refused as a correction is" {
  command = each("next", "back", "contest 2", "contest", "contest x", "review")
  expect reply(["1>dan", command]) == reply(["1>dan", "add 2"])
  expect reply(["1>dan", command, "5"]) == reply(["1>5"])
}

test "contest takes a position, or a fragment as a name would fit it" {
  line = each("contest 2", " CONTEST\t02 ", "contest cou", "contest Dístrict-3", "contest councild")
  expect reply([line]) == reply(["next"])
}

test "a line that means no single contest gets every heading, and the voter stays" {
  line = "contest " + each(
    "",
    "0",
    "4",
    "99999999999999999999",
    "3.",
    "2>1",
    "district",
    "ayor",
    "council,district",
    "\u{1b}[C d",
  )
  expect reply(["next", line]) == [
    "Nothing changed.",
    "To go to a contest, type a line like: contest 2.",
    "Contest 1 of 3 is Mayor.",
    "Contest 2 of 3 is Council District 3.",
    "Contest 3 of 3 is School District 1.",
  ]
  expect reply(["next", line, "1"]) == reply(["next", "1"])
}

test "a whole title gets no preference, and a number is never a title" {
  titles = ["Mayor", "Mayor Pro Tem", "1"]
  var practice = Practice(titles.map(title => Contest { ..samples.mayor(), title }))
  expect practice.respond("contest mayor")[0] == "Nothing changed."
  expect practice.respond("contest 1")[0] == "Contest 1 of 3 is Mayor."
}

test "a ranking may start with a command's word" {
  line = each("contest > 2", "contest>2", "contest =2", "contest2", "next 2", "next>", "review>")
  expect reply([line])[0].starts_with("At rank 1, ")
}

test "a line that isn't UTF-8 is refused" {
  var practice = each(ballot(), Practice([samples.mayor()]))
  expect practice.respond(['m', 0xfc]) == ["That line is not UTF-8 text. Nothing changed."]
}

const in_mayor = "That fits a candidate in contest 1, Mayor."
const in_council = "That fits a candidate in contest 2, Council District 3."

test "a question names each contest where its entry fits anyone, each time that it's asked" {
  question: List<Text> = ["At rank 2, \"h\" does not start any candidate's name.", in_council, who]
  expect reply(["1>h"]) == question
  expect reply(["1>dan", "h"]) == question
  expect reply(["1>h", each("read", "next", "add 2")]).last_items(3) == question
  expect reply(["dan", "1=h"])[2] == in_council

  // "da" fits two candidates for Mayor.
  expect reply(["contest 3", "da"])[1] == in_mayor
  expect reply(["contest 3", "b"])[1..3] == [in_mayor, in_council]
}

test "a refused correction names the contest where its entry fits" {
  line = each(
    "add sam hill",
    "remove sam hill",
    "put sam hill at rank 1",
    "swap 1 and sam hill",
    "change sam hill to 1",
    "change rank 1 to 2=sam hill",
  )
  expect reply(["1>2", line]) == [
    "Nothing changed.",
    "\"sam hill\" does not start any candidate's name. In a ranking, choices need a greater-than sign between them.",
    in_council,
  ]
}

test "no contest is named for a number, or an entry that fits two here or nobody anywhere" {
  expect reply(["next", each("5", "zed", "lee,novak", "\u{1b}[D k")]).size == 2

  var twice = Practice([samples.mayor(), samples.mayor()])
  expect twice.respond("dan").size == 2
}

test "the review sums up by what would count, and a skipped rank is no loss" {
  (line, summary) = each(
    ("read", "Contest 3, School District 1, would be blank."),
    ("0", "Contest 3, School District 1, would be blank."),
    (">>1", "Contest 3, School District 1, would be blank."),
    ("1=1", "Contest 3, School District 1, would not count in full."),
    ("1>2>3", "Contest 3, School District 1, would not count in full."),
    (">1=2", "Every contest would count in full."),
  )
  heard = reply(["1", "next", "2", "next", line, "back", "Review"])
  expect heard.last_items(2) == [summary, "You are in contest 2, Council District 3."]
  expect heard[heard.size - 3].starts_with(
    if line == "read" { guide.no_ranking_here } else { "Normalized" }
  )
}

// What a voter may type within a contest.
table Turn   | typed: Str {
  numbers    | "1>2>3"
  skipping   | ">2>>3"
  tie        | "1=2"
  repeat     | "3>3>1"
  nobody     | "0"
  pad        | "3041"
  ruiz       | "ruiz"
  only_mayor | "2>dan"
  add        | "add 2"
  add_hill   | "add hill"
  remove     | "remove rank 1"
  undo       | "undo"
  read       | "read"
  rules      | "rules"
  list       | "list"
}

type Position = Int where 0 <= it <= 4
type Step = within(Turn) | next | back | go(Position) | review

// A plain model of the ballot, written from README.md and NOTES.md. Each contest is practiced
// alone.
data Model { titles: List<Text>, alone: List<Session>, at: Int = 0 }

fn Model.heading(self, at: Int) -> Text { "Contest {at + 1} of 3 is {@titles[at]}." }

fn Model.arrive(edit self, at: Int) -> List<Text> {
  left = @alone[@at].respond(Line("rules"))
  @at = at
  differing = @alone[at].respond(Line("rules")).filter(line => not left.has(line))
  var heard: List<Text> = [@heading(at)]
  if differing.size > 0 { heard.push("The rules here are different.") }
  heard + differing + @alone[at].respond(Line("read"))
}

fn Model.review(edit self) -> List<Text> {
  var heard = List<Text>(), summary = List<Text>()
  for at in 0..3 {
    var read = @alone[at].respond(Line("read"))
    if read[0] == "You have no ranking yet." { read = ["You have no ranking for this contest."] }
    heard.push(@heading(at))
    heard.append(read)
    if not read.any(line => line.starts_with("Your first choice")) {
      summary.push("Contest {at + 1}, {@titles[at]}, would be blank.")
    } else if read.any(line => line.contains("would not count, because")) {
      summary.push("Contest {at + 1}, {@titles[at]}, would not count in full.")
    }
  }

  if summary.size == 0 { summary = ["Every contest would count in full."] }
  heard + summary + ["You are in contest {@at + 1}, {@titles[@at]}."]
}

fn Model.take_step(edit self, step: Step) -> List<Text> {
  match step {
    :within(line) => @alone[@at].respond(Line(line.typed))
    _ if @alone[@at].has_open_question() => @alone[@at].respond(Line("add 1"))
    :next if @at == 2 => ["This is the last contest. Type review to hear the whole ballot."]
    :back if @at == 0 => ["This is the first contest."]
    :next => @arrive(@at + 1)
    :back => @arrive(@at - 1)
    :go(0 | 4) => [
      "Nothing changed.",
      "To go to a contest, type a line like: contest 2.",
      @heading(0),
      @heading(1),
      @heading(2),
    ]
    :go(position) => @arrive(position - 1)
    :review => @review()
  }
}

fn Model.farewell(self) -> List<Text> {
  var heard: List<Text> = ["Practice is over. No vote was cast."]
  for at, session in @alone {
    heard.push(@heading(at))
    heard.push(session.farewell().get(1) else "You have no ranking for this contest.")
  }

  heard
}

test "apart from hints, each contest goes as it would alone" (
  rules: [Rules; 3],
  steps: List<Step>,
) {
  var contests = copy ballot().election().contests
  for at in 0..3 { contests[at].rules = rules[at] }

  var practice = Practice(contests)
  var model = Model {
    titles: contests.map(contest => contest.title),
    alone: contests.map(contest => session.alone(contest)),
  }

  for step in steps {
    typed = match step {
      :within(line) => "{line.typed}"
      :next => "next"
      :back => "back"
      :go(position) => "contest {position}"
      :review => "review"
    }

    heard = practice.respond(typed).filter(line => line != in_mayor and line != in_council)
    expect heard == model.take_step(step)
    expect practice.farewell() == model.farewell()
    expect practice.has_open_question() == model.alone.any(session => session.has_open_question())
  }
}

test "any title and typed line are spoken as plain text" (title: Text, typed: Text) {
  // A title that can't be spoken is refused with its file.
  file = samples.council_file.replace("Council District 3", title)
  other = contest.parse(file) catch _ { contest.parse(samples.council_file) }
  var practice = Practice([samples.mayor_under(samples.lenient), other])
  expect are_speakable(practice.greeting())

  lines: List<Text> = [
    "back",
    "help",
    "hill",
    "next",
    "undo",
    "next",
    "next",
    "1=1",
    "review",
    "contest {typed}",
    "contest",
    typed,
    "review",
  ]
  for line in lines {
    expect are_speakable(practice.respond(line)) and are_speakable(practice.farewell())
  }
}

// Each kind of ranking, answer, correction, request and move.
const every_kind: List<Text> = [
  "maria",
  "4",
  "312",
  "mar ben",
  "dana k > 2=lee",
  "1>>hill",
  "add ben",
  "add > 2",
  "remove rank 1",
  "put lee at rank 1",
  "swap 1 and 2",
  "change rank 1 to 2 = 3",
  "undo",
  "next",
  "review",
  "contest 2",
  "contest sch dis",
]

// The two lines get the same reply, and leave the same state.
fn check_same(practice: Practice, line: Str, stand_in: Str) {
  var one = copy practice, other = copy practice
  expect (line, one.respond(line)) == (line, other.respond(stand_in))
  expect (line, one.respond("read"), one.farewell())
    == (line, other.respond("read"), other.farewell())
}

// Tries `odd` between any two characters of every kind of line, and in place of its spaces.
fn check_inside(practice: Practice, odd: Char, stand_in: Str) {
  for line in every_kind {
    check_same(practice, line.replace(" ", "{odd}"), line.replace(" ", stand_in))
    for at in 1..line.size {
      check_same(practice, "{line[..at]}{odd}{line[at..]}", "{line[..at]}{stand_in}{line[at..]}")
    }
  }
}

// A ballot with no ranking, one with a ranking, and one with an open question.
fn states() -> List<Practice> {
  ["", "1>2", "1>dan"].map(line => {
    var practice = ballot()
    _ = practice.respond(line)
    practice
  })
}

fn is_control(c: Char) -> Bool { unicode.category(c) is :control }

test "inside any line, every control code but the tab gets the reply that Ctrl-A does" {
  codes = samples.all_chars().filter(c => is_control(c) and c != '\t')
  for practice in states() {
    for code in codes { check_inside(practice, code, "\u{1}") }
  }
}

test "inside any line, a tab or any white space that's no control code gets a space's reply" {
  spaces = samples.all_chars().filter(c => c == '\t' or (c.is_space() and not is_control(c)))
  for practice in states() {
    for space in spaces { check_inside(practice, space, " ") }
  }
}

test "at the ends of any line, all white space is ignored" {
  spaces = samples.all_chars().filter(c => c.is_space())
  for practice in states() {
    for space in spaces {
      for line in every_kind + [""] {
        check_same(practice, "{space} {space}{line}{space} {space}", line)
      }
    }
  }
}
