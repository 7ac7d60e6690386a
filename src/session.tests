import ./counting { Candidate, GapRule, RankLimit, RepeatRule, Rules, TieRule }
import ./samples { are_speakable, is_speakable, lenient, mayor_under, who }

// The session that the program has when it's given one file.
pub fn alone(take contest: Contest) -> Session {
  Session(Frozen.of(Election { contests: [contest] }), 0)
}

fn Session.hear(edit self, typed: Str) -> List<Text> { @respond(Line(typed)) }

// Types each line, and returns the reply to the last one.
fn reply(lines: [Str]) -> List<Text> {
  var session = alone(mayor_under(lenient)), sentences = List<Text>()
  for line in lines { sentences = session.hear(line) }
  sentences
}

fn last_sentence(lines: [Str]) -> Text { reply(lines).last() else panic("there was no reply") }

test "an unclear entry gets a question and no readback" {
  expect reply(["mar>dan"])
    == ["At rank 2, \"dan\" fits 2 candidates: Dana Kim, number 4, and Daniel Ruiz, number 5.", who]
  expect reply(["9"]) == ["At rank 1, \"9\" is not a ballot number. The highest is 5.", who]
  expect reply(["1>>xy"]) == ["At rank 3, \"xy\" does not start any candidate's name.", who]
}

test "a ranking with the wrong separator gets a hint" {
  expect reply([each("1 2 3", "mar,lee", "1;2", "1/2", "1<2", "mar\u{ff0c}lee")])[0]
    .ends_with("need a greater-than sign between them.")
}

test "a correction with a wrong separator is refused, with the hint" {
  entry = "lee{each(",", ";", "/", "<")}kim"
  var session = alone(contest.parse(samples.board_file))
  _ = session.hear("5>4")
  line = each(
    "add {entry}",
    "remove {entry}",
    "put {entry} at rank 2",
    "swap 4 and {entry}",
    "change 4 to {entry}",
    "change rank 2 to 1={entry}",
  )
  expect session.hear(line) == [
    "Nothing changed.",
    "\"{entry}\" does not start any candidate's name. In a ranking, choices need a greater-than sign between them.",
  ]
}

test "the examples in the help are understood" {
  usage = guide.usage(each(Verb.all))
  for part in usage.split(':').list()[1..] {
    expect last_sentence(["1>2>3", part.cut('.').0]).starts_with("Normalized line: ")
  }
}

test "an answer takes the place of just that entry" {
  expect last_sentence(["mar>dan=ben>lee", each("5", "dani", "ruiz")]) == "Normalized line: 1>2=5>3"
  expect reply(["mar>dan>lee", "0"]) == reply(["mar>>lee"])
}

test "questions come one at a time, until all is clear" {
  expect reply(["dan>dan", "da"])[0].starts_with("At rank 1, \"da\" fits 2")
  expect reply(["dan>dan", "da", "5"])[0].starts_with("At rank 2, \"dan\" fits 2")
  expect last_sentence(["dan>dan", "da", "5", "4"]) == "Normalized line: 5>4"
}

test "a whole new ranking drops the question" {
  expect last_sentence(["mar>dan", "2>3"]) == "Normalized line: 2>3"
  expect last_sentence(["mar>dan", "2>3", "4"]) == "Normalized line: 4"
}

const tie_notice = "A tie cannot answer a question, so this is a new ranking."

test "a tie at a question is said to be a new ranking, and then read like any other" {
  line = each("4=5", "dan = 1", "=", "add =2")
  expect reply(["mar>dan>lee", line]) == [tie_notice] + reply([line])
  expect last_sentence(["1>2", "mar>dan", line, "undo"]) == "Normalized line: 1>2"
}

test "no other line is said to be a new ranking" {
  expect not reply(["mar>dan", each("4=5>", "1>2", "4", "add 4=5")]).has(tie_notice)
  expect not reply(["mar>dan", each("4", "undo"), "4=5"]).has(tie_notice)
}

type Digit = Int where 0 <= it <= 9

test "a line of digits goes just as it would with greater-than signs" (
  rules: Rules,
  size: Digit,
  first: [Digit; 2],
  rest: List<Digit>,
  answers: List<Digit>,
) {
  digits = first.map(digit => "{digit}") + rest.map(digit => "{digit}")
  var pad = alone(samples.crowd(max(size, 1), rules)), signs = copy pad
  expect pad.hear(digits.join("")) == signs.hear(digits.join(">"))
  for line in answers.map(answer => "{answer}") + ["undo", "undo"] {
    expect pad.hear(line) == signs.hear(line)
  }
}

test "a line of digits may have spaces at its ends, and be too long for a number" {
  expect reply([each(" 312", "312\t", "\u{a0}312 ")]) == reply(["3>1>2"])
  expect reply(["12".repeat(20)]) == reply(["1>2>".repeat(20)])
}

test "each digit that's too high is asked about, even where it wouldn't count" {
  var session =
    alone(mayor_under(Rules { ties: :stop, gaps: :stop, repeats: :stop, rank_limit: 2 }))
  expect session.hear("10669")[0].starts_with("At rank 3, \"6\" is not a ballot number.")
  expect session.hear("2")[0].starts_with("At rank 4, \"6\" is not a ballot number.")
  expect session.hear("0")[0].starts_with("At rank 5, \"9\" is not a ballot number.")
  _ = session.hear("lee")
  expect session.history == [[[1], [], [2], [], [3]]]
}

test "digits in a row are one number in an answer, or beside anything else" {
  expect reply(["1>dan", "05"]) == reply(["1>5"])
  expect reply(["1>dan", "00"]) == reply(["1"])
  expect reply([each("31>", "31=", "31=2", "31>lee")])[0].starts_with("At rank 1, \"31\" is not")
  line = each("31.", "+31", "3 1", "31x", "3\u{ff11}", "3\u{200b}1")
  expect reply([line])[0].contains("does not start any candidate's name")
}

test "each ballot number's normalized line reads back, however many digits it has" {
  size = each(9, 10, 12, 120)
  var session = alone(samples.crowd(size))
  for number in 1..=size {
    heard = session.hear("{number}>")
    expect heard.last_items(1) == ["Normalized line: {number}"]
    expect session.hear("{number}") == heard
  }
}

test "with twelve candidates, digits that are no normalized line are a rank each" {
  (digits, signs) =
    each(("13", "1>3"), ("21", "2>1"), ("012", "0>1>2"), ("120", "1>2"), ("03", ">3"))
  var session = alone(samples.crowd(12))
  expect session.hear(digits) == session.hear(signs)
}

test "read repeats the readback, or the open question" {
  line = each("1>2", "1>dan")
  expect reply([line, "list", "rules", "help", "", "READ"]) == reply([line])
  expect reply(["read"])[0] == "You have no ranking yet."
}

test "list, help and rules tell of the contest in the file, under every set of rules" {
  (ties, on_ties) = each(
    ("allow", "Ties are allowed, and the tied candidates share a choice."),
    (
      "ignore",
      "A tie is passed over. Nobody in it counts at that rank, but later ranks still count.",
    ),
    ("stop", "Counting stops at a tie. Nobody in it or after it counts."),
  )
  (gaps, on_gaps) = each(
    ("ignore", "A skipped rank is passed over, and later choices move up."),
    ("stop", "Counting stops at a skipped rank. Nobody after it counts."),
    ("stop at two", "One skipped rank is passed over, but counting stops at two in a row."),
  )
  (repeats, on_repeats) = each(
    (
      "ignore",
      "A candidate counts only once. A repeat is passed over, and later ranks still count.",
    ),
    ("stop", "Counting stops at a rank that repeats a candidate. Nobody in it or after it counts."),
  )
  file = "contest: Chair\nties: {ties}\nskipped ranks: {gaps}\nrepeats: {repeats}\nranks: 1\n"
  var session = alone(contest.parse(file + "candidate: Ann\n"))

  expect session.hear("rules") == ["You may use up to 1 rank.", on_ties, on_gaps, on_repeats]
  expect session.hear("list") == ["This contest has 1 candidate.", "Number 1 is Ann."]
  expect session.hear("help") == guide.help(session.election.value)
}

test "undo goes back one change at a time" {
  expect reply(["1>2", "3", "3", "undo"]) == ["Undone."] + reply(["1>2"])
  expect reply(["1>2", "3", "undo", "undo"])[1] == "You have no ranking yet."
  expect reply(["1>2", "undo", "undo"]) == ["There is nothing to undo."]
}

test "undo cancels a question, and keeps the ranking from before it" {
  expect last_sentence(["1>2", "dan>dan", "4", "undo"]) == "Normalized line: 1>2"
}

test "a correction is read back like a ranking, and can be undone" {
  expect reply(["1>>2>3", "swap mar and lee"]) == reply(["3>>2>1"])
  expect reply(["add lee", "add ben"]) == reply(["3>2"])
  expect last_sentence(["1>2>3", "remove ben", "undo"]) == "Normalized line: 1>2>3"
}

test "a refused correction says why" {
  expect reply(["1>4", "remove dan"]) == [
    "Nothing changed.",
    "\"dan\" fits 2 candidates: Dana Kim, number 4, and Daniel Ruiz, number 5.",
    retype,
  ]
  expect last_sentence(["1", "remove ben"]) == "Ben Tran, number 2, is not in your ranking."
  expect last_sentence(["1>2", "remove rank 3"]) == "For that change, the rank must be from 1 to 2."
  expect last_sentence(["remove rank 1"]) == "Your ranking has no ranks yet."
  expect last_sentence(["1>2", "swap 1 2"]) == guide.usage(:swap)
}

test "a correction waits for the open question" {
  expect reply(["1>2", "dan>1", "remove 1"])[0]
    == "Nothing changed. There is a question to answer first."
  expect last_sentence(["1>2", "dan>1", "remove 1", "5"]) == "Normalized line: 5>1"
}

const openings: List<Text> = [
  "", "1>2>3", "mar>>", "dan=", "add ", "remove ", "remove rank ", "put lee at rank ",
  "swap 1 and ", "change 2 to ", "change rank 1 to ", "undo", "read", "list", "rules", "help",
]

const endings: List<Text> = [
  "",
  "0",
  "1",
  "2",
  "9",
  "lee",
  "dan",
  "1=1",
  "kim=ben",
  ">",
  "é\u{7}",
  "\u{202e}",
]

type Opening = Int where 0 <= it < 16
type Ending = Int where 0 <= it < 12

test "any conversation is plain text, and a refusal changes nothing" (
  rules: Rules,
  lines: List<(Opening, Ending)>,
) {
  var session = alone(mayor_under(rules))
  for (opening, ending) in lines {
    before = (copy session.history, copy session.pending)
    sentences = session.hear(openings[opening] + endings[ending])
    expect are_speakable(sentences) and are_speakable(session.farewell())
    if sentences.any(sentence => sentence.starts_with("Nothing changed.")) {
      expect (session.history, session.pending) == before
    }

    // The normalized line is a fixed point, in a new session too.
    if sentences.last() is some(last) and last.strip_prefix("Normalized line: ") is some(line) {
      var fresh = alone(mayor_under(rules))
      again = fresh.hear(line)
      expect again[again.size - 1] == last
        and not again.any(sentence => sentence.contains("would not"))
    }
  }
}

const retype = "Type the whole correction again, with a ballot number in place of that name. A number alone would start a new ranking."

type FewLines = List<(Opening, Ending)> where it.size <= 4

test "a reply that offers candidates ends by saying what a number would do" (earlier: FewLines) {
  set_time_limit(120s)
  var before = alone(mayor_under(lenient))
  for (opening, ending) in earlier { _ = before.hear(openings[opening] + endings[ending]) }

  for opening in openings {
    for ending in endings {
      var session = copy before
      sentences = session.hear(opening + ending)
      if sentences.any(sentence => sentence.contains("fits 2 candidates")) {
        expect sentences.last_items(1) == [if session.has_open_question() { who } else { retype }]
      } else {
        expect not sentences.has(retype)
      }
    }
  }
}

// Hears every kind of reply in a contest with this title and this name, or else why its file is
// refused. The name is there twice, so that it's asked about.
fn check_speakable(title: Str, name: Str, typed: Str) {
  file = "contest: {title}\nties: allow\nskipped ranks: stop\nrepeats: ignore\n"
    + "candidate: Ann {name}\ncandidate: Ann {name}\ncandidate: {name} Bo\n"
  var session = alone(contest.parse(file) catch problem {
    expect is_speakable(problem.message())
    return
  })

  var lines: List<Text> = [
    "1=2>1>>3",
    "remove 3",
    "remove 3",
    "add ann",
    "add x{typed}",
    "ann>1",
    "ann=1",
    "x{typed}",
    "add 1",
    typed,
  ]
  lines.append(Request.all.map(request => "{request.name}"))
  lines.append(Verb.all.map(verb => "{verb.name}"))

  expect are_speakable(guide.greeting(session.election.value))
  for line in lines {
    expect are_speakable(session.hear(line)) and are_speakable(session.farewell())
  }
}

test "any title, name and typed line are spoken as plain text" (
  title: Text,
  name: Text,
  typed: Text,
) {
  // One at a time too, since a file is refused for either its title or a name.
  check_speakable(title, name, typed)
  check_speakable(title, "Lee", "lee")
  check_speakable("Mayor", name, name)
  check_speakable("Mayor", "Lee", typed)
}

test "no control code is spoken, wherever it comes from" {
  for (first, last) in [(0, 0xa0), (0x2027, 0x202f), (0x2065, 0x206a)] {
    for code in first..=last {
      text = "a{Char.of(u32(code)) else panic("not a character")}b"
      check_speakable(text, "Lee", "lee")
      check_speakable("Mayor", text, "lee")
      check_speakable("Mayor", "Lee", text)
    }
  }
}

test "the guide is plain text under every set of rules" {
  rules = Rules {
    ties: each(TieRule.all),
    gaps: each(GapRule.all),
    repeats: each(RepeatRule.all),
    rank_limit: RankLimit.of(each(0, 1, 5)),
  }

  var session = alone(mayor_under(rules))
  for request in Request.all { expect are_speakable(session.hear(request.name)) }
}

test "typed control codes aren't sent back to the terminal" {
  expect reply(["\u{1b}[2J"])[0].starts_with("At rank 1, \"\u{fffd}[2J\"")
}

// A terminal sends ESC [ B for the down arrow, and ESC [ D for the left one.
test "an arrow key isn't taken for the start of a name" {
  expect reply(["1>3", "\u{1b}[B"])
    == ["At rank 1, \"\u{fffd}[B\" does not start any candidate's name.", who]
  expect last_sentence(["1>dan>3", "\u{1b}[B"]) == who
  expect last_sentence(["1>\u{1b}[D k"]) == who
  expect reply(["1>2", "remove \u{1b}[B"])[0] == "Nothing changed."
}

// What a voter may type for one entry, and the ballot number that it means if it's understood.
table Token | typed: Str | number: Int? {
  maria     | "mar"      | 1
  ben       | "2"        | 2
  dana      | "Dana K"   | 4
  nobody    | "0"        | 0
  ambiguous | "dan"      | none
  too_high  | "9"        | none
  padded    | "02"       | 2
  two_nines | "99"       | none
}

// The digits of a token that has several. Alone on a line, they're a rank each.
table digits_of(token: Token) -> List<Token> {
  :padded    => [:nobody, :ben]
  :two_nines => [:too_high, :too_high]
  else       => []
}

type Row = List<Token> where it.size <= 3
type Rows = List<Row> where it.size <= 5

type Step =
  | rank(Rows)
  | lone(Token)
  | tie(Token, Token)
  | add(Token)
  | remove_first
  | undo
  | read
  | help

fn typed_for(step: Step) -> Text {
  match step {
    :rank(rows) => rows.map(row => row.map(token => token.typed).join("=")).join(">") + ">"
    :lone(token) => token.typed
    :tie(one, other) => "{one.typed}={other.typed}"
    :add(token) => "add {token.typed}"
    :remove_first => "remove rank 1"
    :undo => "undo"
    :read => "read"
    :help => "help"
  }
}

// A plain model of the conversation, written from README.md and NOTES.md.
data Model { ballots: List<Ballot> = [], unclear: List<List<Token>>? = none }

fn first_unclear(rows: [List<Token>]) -> (Int, Int)? {
  for index, row in rows {
    if row.find_where(token => token.number is none) is some(at) { return (index, at) }
  }

  none
}

fn Model.keep(edit self, ballot: Ballot) {
  used = copy ballot[..ballot.find_last_where(marks => marks.size > 0).map(at => at + 1) else 0]
  if @ballots.last() != some(used) { @ballots.push(used) }
}

fn Model.enter(edit self, rows: List<List<Token>>) {
  @unclear = if first_unclear(rows) is none { none } else { rows }
  if @unclear is none {
    @keep(rows.map(row => row.filter_map(token => Candidate.of(try token.number))))
  }
}

fn Model.take_step(edit self, step: Step) {
  current = copy @ballots.last() else []
  match step {
    :rank(rows) => @enter(rows.map(row => row.map(token => token)))
    :lone(token) if @unclear is none and digits_of(token).size > 0 =>
      @enter(digits_of(token).map(digit => [digit]))
    :lone(token) => {
      var rows: List<List<Token>> = copy @unclear else [[:ambiguous]]
      (index, at) = first_unclear(rows) else panic("a question is about an unclear entry")
      rows[index][at] = token
      @enter(rows)
    }
    :tie(one, other) => @enter([[one, other]])
    :add(token) => if @unclear is none and Candidate.of(token.number else 0) is some(candidate) {
      @keep(current + [[candidate]])
    }
    :remove_first => if @unclear is none and current.size > 0 { @keep(current[1..]) }
    :undo => if @unclear is none { _ = @ballots.pop() } else { @unclear = none }
    :read | :help => {}
  }
}

test "answers, corrections and undo leave what the model does" (rules: Rules, steps: List<Step>) {
  contest = mayor_under(rules)
  var session = alone(contest), model = Model {}
  for step in steps {
    said = session.hear(typed_for(step))
    expect (said[0] == tie_notice) == (step is :tie(_, _) and model.unclear is not none)
    model.take_step(step)
    expect session.history == model.ballots

    heard = session.hear("read")
    parting = session.farewell()[1..]
    if model.unclear is some(rows) and first_unclear(rows) is some((index, at)) {
      expect heard[0].starts_with("At rank {index + 1}, \"{rows[index][at].typed}\"")
      expect parting == ["Your last ranking was not understood, so there is no normalized line."]
    } else if model.ballots.last() is some(ballot) {
      expect heard == readback.read_back(contest, ballot)
      expect parting == heard.last_items(1)
    } else {
      expect heard[0] == "You have no ranking yet." and parting.is_empty()
    }
  }
}
