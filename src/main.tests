// These tests run the real main on a simulated machine, to try its streams, files and exit codes.
// Whole conversations are in transcripts/, by subject, and use `check_practice` from here.
import server/scenarios { CommandResult, becomes_true, run_command, start_command, write_file }
import ./samples

const example: [u8] = embed "../examples/willow-creek.txt"
const schools_example: [u8] = embed "../examples/willow-creek-schools.txt"

const auditor_file = """
  contest: Auditor
  ties: allow
  skipped ranks: stop
  repeats: stop
  candidate: Ana Cole
  candidate: Raj Patel
  candidate: Tom Fox
  candidate: Uma Singh
  """

const clerk_file = """
  contest: Town Clerk
  ties: allow
  skipped ranks: stop
  repeats: ignore
  candidate: Mary-Ann J. Cole
  candidate: Maryann Coleman
  candidate: Ana M. De La Cruz
  candidate: John A. McDonald
  """

const months_file = """
  contest: Best Month
  ties: allow
  skipped ranks: ignore
  repeats: ignore
  candidate: Jan
  candidate: Feb
  candidate: Mar
  candidate: Apr
  candidate: May
  candidate: Jun
  candidate: Jul
  candidate: Aug
  candidate: Sep
  candidate: Oct
  candidate: Nov
  candidate: Dec
  """

const parks_file = """
  contest: Parks Board
  ties: ignore
  skipped ranks: ignore
  repeats: stop
  candidate: Ana Cole
  candidate: Raj Patel
  candidate: Tom Fox
  """

fn disk() -> List<(Str, [u8])> {
  [
    ("willow-creek.txt", example),
    ("willow-creek-schools.txt", schools_example),
    ("auditor.txt", auditor_file),
    ("board.txt", samples.board_file),
    ("clerk.txt", clerk_file),
    ("council.txt", samples.council_file),
    ("mayor.txt", samples.mayor_file),
    ("months.txt", months_file),
    ("parks.txt", parks_file),
    ("schools.txt", samples.schools_file),
    ("no-colon.txt", "ties: maybe\nBob"),
    ("no-repeats.txt", "contest: Sheriff\nties: stop\nskipped ranks: stop\ncandidate: Pat Cole\n"),
  ]
}

fn with_tool(scene: fn()) { scenarios.run(main, autostart: false, files: disk(), scene) }

fn title_in(file: Str) -> Text {
  (_, contents) = disk().first_where(((name, _)) => name == file) else panic("no such sample")
  contents.utf8_lossy().lines().filter_map(line => line.strip_prefix("contest: "))[0]
}

// What's said first when the program is started with these files.
fn greeting_for(files: [Str]) -> Text {
  title = title_in(files[0])
  if files.size == 1 {
    """
      This is a practice ballot for {title}.
      Type names or ballot numbers, best first, with a greater-than sign between them.
      Type list for the candidates, help for more, or done to finish.
      """
  } else {
    """
      This is a practice ballot with {files.size} contests.
      Type names or ballot numbers, best first, with a greater-than sign between them.
      Type list for the candidates, next for the next contest, help for more, or done to finish.
      Contest 1 of {files.size} is {title}.
      """
  }
}

// Starts the program with `files` and types `input`. It has to print its greeting, then the lines
// of `heard`, and nothing else.
pub fn check_practice(files: Str, input: Str, heard: Str, exit_code: u8 = 0) {
  stdout = "{greeting_for(files.words().list())}\n{heard}\n"
  with_tool(() => {
    expect run_command(files, input: input) == CommandResult { exit_code, stdout }
  })
}

test "answers each line before the next is typed" with scenarios {
  with_tool(() => {
    process = start_command("willow-creek.txt")
    process.type_text("ben>zoe\n")
    expect becomes_true(1s, () => process.stdout().ends_with("Normalized line: 2>6\n"))
    match each("done", "quit", "") {
      "" => process.close_input()
      word => process.type_text("{word}\n1\n")
    }

    expect process.wait_for_exit(1s) == 0
    expect process.stdout().ends_with("No vote was cast.\nNormalized line: 2>6\n")
  })
}

test "ending on an unclear ranking exits with 1, and doesn't give an earlier line" with scenarios {
  with_tool(() => {
    run = run_command("willow-creek.txt", input: "1>2\ndan>2\n")
    expect run.exit_code == 1
    expect run.stdout.contains(
      "At rank 1, \"dan\" fits 2 candidates: Dana Kim, number 4, and Daniel Ruiz, number 5.\n"
    )
    expect run.stdout.ends_with("so there is no normalized line.\n")
  })
}

test "a missing or wrong contest file exits with 2" with scenarios {
  with_tool(() => {
    expect run_command("").exit_code == 2
    expect run_command("x")
      == CommandResult { exit_code: 2, stderr: "readback: \"x\": no such file or folder\n" }
    run = run_command("no-colon.txt")
    expect run.exit_code == 2 and run.stdout == ""
    expect run.stderr.starts_with("readback: in the contest file, line 2 must have a setting")
  })
}

test "a rule with a wrong value is refused with the values that it may have" with scenarios {
  file = samples.mayor_file.replace("ties: stop", "ties: maybe")
  stderr = "readback: in the contest file, on line 2, ties must be allow, ignore or stop\n"
  with_tool(() => {
    write_file("wrong-ties.txt", file)
    expect run_command("wrong-ties.txt", input: "1>2\n") == CommandResult { exit_code: 2, stderr }
  })
}

test "the first wrong file of several is named, with no greeting" with scenarios {
  wrong = "readback: in the contest file no-repeats.txt, there is no line for repeats, which must be ignore or stop\n"
  (files, stderr) = each(
    ("mayor.txt no-repeats.txt", wrong),
    ("no-repeats.txt x no-colon.txt", wrong),
    ("mayor.txt x no-repeats.txt", "readback: \"x\": no such file or folder\n"),
  )
  with_tool(() => {
    expect run_command(files, input: "1>2\n") == CommandResult { exit_code: 2, stderr }
  })
}

test "a reply that can't be written exits with 3" with scenarios {
  with_tool(() => {
    process = start_command("willow-creek.txt")
    process.close_output()
    process.type_text("1\n")
    expect process.wait_for_exit(1s) == 3
  })
}
