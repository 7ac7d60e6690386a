// A whole ballot, with a conversation for each contest. The voter is in one of them at a time.
import ./contest { Contest }
import ./guide
import ./session { Session }

// In ballot order.
pub type Contests = List<Contest> where it.size > 0

const no_ranking = "You have no ranking for this contest."

pub type Practice {
  contests: Frozen<List<Contest>>,
  sessions: List<Session>,  // one for each contest
  current: Size = 0,
}

pub fn Practice.new(take contests: Contests) -> Practice {
  sessions = contests.map(contest => Session(contest))
  Practice { contests: Frozen.of(contests), sessions }
}

pub fn Practice.is_over(self) -> Bool { @sessions[@current].is_over }

pub fn Practice.has_open_question(self) -> Bool { @sessions[@current].has_open_question() }

pub fn Practice.greeting(self) -> List<Text> {
  if @sessions.size == 1 { @sessions[0].greeting() } else { guide.ballot_greeting(@contests.value) }
}

pub fn Practice.respond(edit self, input: [u8]) -> List<Text> { @sessions[@current].respond(input) }

pub fn Practice.farewell(self) -> List<Text> {
  if @sessions.size == 1 { return @sessions[0].farewell() }

  var sentences: List<Text> = [guide.practice_is_over]
  for index, session in @sessions {
    sentences.push(guide.heading(@contests.value, index))
    sentences.push(session.closing_sentence() else no_ranking)
  }

  sentences
}
