// readback CONTEST...
//
// Rankings come on standard input and never as an argument. A shell would take the > in an unquoted
// one as a redirection, and silently send the readback to a file.
import cli
import io
import system
import ./contest { Contest }
import ./practice { Practice }

// Says how a typed ranking such as mar>2>lee=kim would be counted. Start it, and then type a
// ranking.
data Options {
  contests: Files,  // a file with each contest's candidates and rules, in ballot order
}

type Files = List<cli.File> where it.size > 0

Options is cli.Cli { contests as "CONTEST" }

// Each reply is written at once, so that a screen reader speaks it before the next line is typed.
fn say(sentences: [Text]) {
  claim if succeeds and sentences.size > 0 { io.printed() == sentences.join("\n") + "\n" }

  if not sentences.is_empty() { io.write_stdout(sentences.join("\n") + "\n") }
}

fn converse(edit practice: Practice) {
  // The practice gets each line as it was typed, and the voter hears its replies and nothing else.
  claim before Practice.respond(_, line) {
    last io.Reader.read_line returned some(typed) and line == typed
  }

  claim after io.Reader.read_line returned some(typed) { Practice.respond(_, typed) called }
  claim after Practice.respond returned reply { say(reply) called }
  claim before say(sentences) {
    (last Practice.respond returned reply and sentences == reply)
      or (last Practice.greeting returned greeting and sentences == greeting)
      or (last Practice.farewell returned farewell and sentences == farewell)
  }

  claim if succeeds {
    any Practice.farewell returned farewell { last say(said) returned _ and said == farewell }
  }

  claim never uses Stdout except [say]

  say(practice.greeting())
  var input = io.stdin()
  while not practice.is_over() and input.read_line() is some(line) { say(practice.respond(line)) }
  say(practice.farewell())
}

fn main() -> u8 {
  options = cli.read<Options>("readback") catch e { return cli.report(e) }
  var contests = List<Contest>()
  for file in options.contests {
    text = io.read_text(file.path()) catch e { return io.report(2, "readback: {e}") }
    contests.push(contest.parse(text) catch problem {
      why = system.unquoted_line(problem.message())
      if options.contests.size == 1 { return io.report(2, "readback: in the contest file, {why}") }
      return io.report(2, "readback: in the contest file {file}, {why}")
    })
  }

  var practice = Practice(contests)
  converse(edit practice) catch e { return io.report(3, "readback: {e}") }
  if practice.has_open_question() { 1 } else { 0 }
}
