// A whole ballot, with a conversation for each contest. The voter is in one of them at a time.
import ./contest { Contest }
import ./corrections
import ./counting
import ./guide
import ./names { Name }
import ./notation
import ./readback
import ./session { Session }

// The commands that are about the whole ballot.
type Command = next | back | contest(typed: Text) | review

const no_ranking = "You have no ranking for this contest."

pub type Practice {
  contests: Frozen<List<Contest>>,  // in ballot order
  sessions: List<Session>,          // one for each contest
  current: Size = 0,
}

pub fn Practice.new(take contests: List<Contest>) -> Practice {
  require contests.size > 0

  shared = Frozen.of(contests)
  sessions = shared.value.map(contest => Session(contest, shared))
  Practice { contests: shared, sessions }
}

pub fn Practice.is_over(self) -> Bool { @sessions[@current].is_over }

pub fn Practice.has_open_question(self) -> Bool { @sessions[@current].has_open_question() }

pub fn Practice.greeting(self) -> List<Text> {
  if @sessions.size == 1 { @sessions[0].greeting() } else { guide.ballot_greeting(@contests.value) }
}

fn read_command(input: [u8]) -> Command? {
  words = try corrections.command_words(try input.utf8())
  match words {
    ["next"] => :next
    ["back"] => :back
    ["contest", ..] => :contest(words[1..].join(" "))
    ["review"] => :review
    else => none
  }
}

// Titles are looked up just as names are, with a contest's position for its number.
fn find_contest(contests: [Contest], typed: Str) -> Size? {
  titles = contests.map(contest => Name(contest.title))
  number = notation.identify(titles, typed) catch _ { return none }
  (try number) - 1
}

fn Practice.go_to(edit self, index: Size) -> List<Text> {
  var sentences: List<Text> = [guide.heading(@contests.value, index)]
  sentences.append(
    guide.changed_rules(@contests.value[@current].rules, @contests.value[index].rules)
  )
  sentences.append(@sessions[index].status())
  @current = index
  sentences
}

// What the review says of a contest that wouldn't count in full.
fn shortfall(contest: Contest, session: Session) -> Str? {
  count = counting.count(contest.rules, session.ballot() else [])
  if count.ranking.is_empty() { return "would be blank" }
  if count.outcomes.any(outcome => not outcome.uncounted.is_empty()) {
    return "would not count in full"
  }

  none
}

fn Practice.review(self) -> List<Text> {
  var sentences = List<Text>(), summary = List<Text>()
  for index, session in @sessions {
    contest = @contests.value[index]
    sentences.push(guide.heading(@contests.value, index))
    match session.ballot() {
      some(ballot) => sentences.append(readback.read_back(contest, ballot))
      none => sentences.push(no_ranking)
    }

    if shortfall(contest, session) is some(fate) {
      summary.push("Contest {index + 1}, {contest.title}, {fate}.")
    }
  }

  if summary.is_empty() { summary.push("Every contest would count in full.") }
  sentences.append(summary)
  sentences.push("You are in contest {@current + 1}, {@contests.value[@current].title}.")
  sentences
}

fn Practice.obey(edit self, command: Command) -> List<Text> {
  if @has_open_question() { return @sessions[@current].insist_on_answer() }

  match command {
    :next if @current + 1 < @sessions.size => @go_to(@current + 1)
    :next => ["This is the last contest. Type review to hear the whole ballot."]
    :back if @current > 0 => @go_to(@current - 1)
    :back => ["This is the first contest."]
    :contest(typed) => match find_contest(@contests.value, typed) {
      some(index) => @go_to(index)
      none => guide.no_such_contest(@contests.value)
    }
    :review => @review()
  }
}

pub fn Practice.respond(edit self, input: [u8]) -> List<Text> {
  if @sessions.size > 1 and read_command(input) is some(command) { return @obey(command) }
  @sessions[@current].respond(input)
}

pub fn Practice.farewell(self) -> List<Text> {
  if @sessions.size == 1 { return @sessions[0].farewell() }

  var sentences: List<Text> = [guide.practice_is_over]
  for index, session in @sessions {
    sentences.push(guide.heading(@contests.value, index))
    sentences.push(session.closing_sentence() else no_ranking)
  }

  sentences
}
