// readback CONTEST
//
// Rankings come on standard input and never as an argument. A shell would take the > in an unquoted
// one as a redirection, and silently send the readback to a file.
import cli
import io
import system
import ./contest
import ./session { Session }

// Says how a typed ranking such as mar>2>lee=kim would be counted. Start it, and then type a
// ranking.
data Options {
  contest: cli.File,  // the file with the contest's candidates and rules
}

Options is cli.Cli { contest as "CONTEST" }

// Each reply is written at once, so that a screen reader speaks it before the next line is typed.
fn say(sentences: [Text]) {
  claim if succeeds and sentences.size > 0 { io.printed() == sentences.join("\n") + "\n" }

  if not sentences.is_empty() { io.write_stdout(sentences.join("\n") + "\n") }
}

fn converse(edit session: Session) {
  // The session gets each line as it was typed, and the voter hears its replies and nothing else.
  claim before Session.respond(_, line) {
    last io.Reader.read_line returned some(typed) and line == typed
  }

  claim after io.Reader.read_line returned some(typed) { Session.respond(_, typed) called }
  claim after Session.respond returned reply { say(reply) called }
  claim before say(sentences) {
    (last Session.respond returned reply and sentences == reply)
      or (last Session.greeting returned greeting and sentences == greeting)
      or (last Session.farewell returned farewell and sentences == farewell)
  }

  claim if succeeds {
    any Session.farewell returned farewell { last say(said) returned _ and said == farewell }
  }

  claim never uses Stdout except [say]

  say(session.greeting())
  var input = io.stdin()
  while not session.is_over and input.read_line() is some(line) { say(session.respond(line)) }
  say(session.farewell())
}

fn main() -> u8 {
  options = cli.read<Options>("readback") catch e { return cli.report(e) }
  text = io.read_text(options.contest.path()) catch e { return io.report(2, "readback: {e}") }
  parsed = contest.parse(text) catch problem {
    return io.report(2, "readback: in the contest file, {system.unquoted_line(problem.message())}")
  }

  var session = Session(parsed)
  converse(edit session) catch e { return io.report(3, "readback: {e}") }
  if session.has_open_question() { 1 } else { 0 }
}
