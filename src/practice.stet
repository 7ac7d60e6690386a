// A whole ballot, with a conversation for each contest. The voter is in one of them at a time.
import ./commands { BallotCommand }
import ./contest { Contest }
import ./counting
import ./election { Election }
import ./guide
import ./lines { Line }
import ./lookup
import ./readback
import ./session { Session }

part moves

pub type Practice {
  sessions: List<Session>,  // one for each contest, in ballot order
  current: Size = 0,
}
  claim @current < @sessions.size
    and @sessions.size == @sessions[0].election.contests.size
    and every i in 0..@sessions.size {
      @sessions[i].index == i and @sessions[i].election == @sessions[0].election
    }

  // No question is left behind, so the current contest decides the exit code.
  claim every i in 0..@sessions.size {
    if @sessions[i].has_open_question() { i == @current }
  }
  claim every method { @election() == old @election() }

pub fn Practice.new(take contests: List<Contest>) -> Practice {
  require contests.size > 0

  claim result.election().contests == old contests and result.current == 0
  claim every session in result.sessions { session.ballot() is none }

  shared = Frozen.of(Election { contests })
  Practice { sessions: List.filled_by(shared.contests.size, index => Session(shared, index)) }
}

fn Practice.election(self) -> read Election { @sessions[0].election.value }

pub fn Practice.is_over(self) -> Bool { @sessions[@current].is_over }

pub fn Practice.has_open_question(self) -> Bool { @sessions[@current].has_open_question() }

pub fn Practice.greeting(self) -> List<Text> { guide.greeting(@election()) }

fn Practice.go_to(edit self, index: Size) -> List<Text> {
  proved require index < @sessions.size and not @has_open_question()

  claim @sessions == old @sessions and is_arrival(old self, self, index, result)

  var sentences: List<Text> = [guide.heading(@election(), index)]
  sentences.append(
    guide.changed_rules(@sessions[@current].contest().rules, @sessions[index].contest().rules)
  )
  sentences.append(@sessions[index].status())
  @current = index
  sentences
}

fn Practice.review_of(self, index: Size) -> List<Text> {
  require index < @sessions.size

  claim result.size > 0 and result[0] == spoken_heading(@election().contests, index)
  claim match @sessions[index].ballot() {
    some(_) =>
      @sessions[index].has_open_question() or session.tells_state(@sessions[index], result[1..])
    none => result.size == 2 and result[1] == "You have no ranking for this contest."
  }

  var sentences: List<Text> = [guide.heading(@election(), index)]
  match @sessions[index].ballot() {
    some(ballot) => sentences.append(readback.read_back(@sessions[index].contest(), ballot))
    none => sentences.push(guide.no_ranking_here)
  }

  sentences
}

// What the review's summary says of a contest, unless it would count in full.
fn Practice.shortfall(self, index: Size) -> Text? {
  require index < @sessions.size

  spec session = @sessions[index]
  spec typed = session.ballot() else []
  spec counted = counting.count(session.contest().rules, typed).ranking.sum(choice => choice.size)
  spec label = "Contest " + decimal(index + 1) + ", " + session.contest().title.bytes

  claim match result {
    some(sentence) if counted == 0 => sentence == label + ", would be blank."
    some(sentence) =>
      counted < typed.sum(marks => marks.size) and sentence == label + ", would not count in full."
    none => counted > 0 and counted == typed.sum(marks => marks.size)
  }

  count = counting.count(@sessions[index].contest().rules, @sessions[index].ballot() else [])
  proof readback.outcomes_add_up(count.outcomes, typed)
  proof readback.choices_match_outcomes(count.outcomes)
  if count.ranking.is_empty() { return guide.would_be_blank(@election(), index) }
  if count.outcomes.all(outcome => outcome.uncounted.is_empty()) { return none }
  guide.would_not_count_in_full(@election(), index)
}

fn Practice.review(self) -> List<Text> {
  spec indexes = range_list(0, @sessions.size)
  spec shortfalls = indexes.filter_map(index => @shortfall(index))

  claim result.size > 0
    and result[..result.size - 1]
      == indexes.flat_map(index => @review_of(index))
        + (if shortfalls.size == 0 { ["Every contest would count in full."] } else { shortfalls })
  claim result.size > 0
    and result[result.size - 1]
      == "You are in contest "
        + decimal(@current + 1)
        + ", "
        + @sessions[@current].contest().title.bytes
        + "."

  var sentences = List<Text>(), summary = List<Text>()
  for index in 0..@sessions.size {
    sentences.append(@review_of(index))
    if @shortfall(index) is some(sentence) { summary.push(sentence) }
  }

  if summary.is_empty() { summary.push(guide.all_count_in_full) }
  sentences.append(summary)
  sentences.push(guide.where_you_are(@election(), @current))
  sentences
}

fn Practice.obey(edit self, command: BallotCommand) -> List<Text> {
  claim @sessions == old @sessions and is_obeyed(old self, self, command, result)

  if @has_open_question() { return @sessions[@current].insist_on_answer() }

  match command {
    :next if @current + 1 < @sessions.size => @go_to(@current + 1)
    :next => [guide.last_contest]
    :back if @current > 0 => @go_to(@current - 1)
    :back => [guide.first_contest]
    :contest(typed) => match lookup.find_contest(@election().contests, typed) {
      some(index) => @go_to(index)
      none => guide.no_such_contest(@election())
    }
    :review => @review()
  }
}

pub fn Practice.respond(edit self, input: [u8]) -> List<Text> {
  spec here = old @current
  spec heard = Line(input.utf8() else "")

  // Any line but the ballot's own commands is a turn in the current contest's conversation.
  claim if input.utf8() is none {
    @sessions == old @sessions and @current == here
  } else if @sessions.size > 1 and commands.ballot_command(heard) is some(command) {
    @sessions == old @sessions and is_obeyed(old self, self, command, result)
  } else {
    @current == here and session.is_turn(old @sessions[here], @sessions[here], heard, result)
  }

  // Whatever the line was, no other contest changes, and the voter hears of any move.
  claim every i in 0..@sessions.size { i == here or @sessions[i] == old @sessions[i] }
  claim @current == here
    or (@sessions == old @sessions
      and result.size > 0
      and result[0] == spoken_heading(@election().contests, @current))

  // Replacing the bad bytes could turn one name into the start of another.
  line = Line(input.utf8() else return [guide.not_utf8])
  if @election().has_several_contests() and commands.ballot_command(line) is some(command) {
    return @obey(command)
  }

  @sessions[@current].respond(line)
}

pub fn Practice.farewell(self) -> List<Text> {
  claim if @sessions.size == 1 {
    result == @sessions[0].farewell()
  } else {
    result.size == 2 * @sessions.size + 1 and every i in 0..@sessions.size {
      result[2 * i + 1] == spoken_heading(@election().contests, i)
        and result[2 * i + 2]
          == (@sessions[i].closing_sentence() else "You have no ranking for this contest.")
    }
  }

  if not @election().has_several_contests() { return @sessions[0].farewell() }

  var sentences: List<Text> = [guide.practice_is_over]
  for index, session in @sessions {
    invariant sentences.size == 2 * index + 1 and every i in 0..index {
      sentences[2 * i + 1] == spoken_heading(@election().contests, i)
        and sentences[2 * i + 2] == (@sessions[i].closing_sentence() else guide.no_ranking_here)
    }

    sentences.push(guide.heading(@election(), index))
    sentences.push(session.closing_sentence() else guide.no_ranking_here)
  }

  sentences
}
