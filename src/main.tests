// These tests run the real main on a simulated machine.
import server/scenarios { CommandResult, becomes_true, run_command, start_command }
import ./samples { who }

const example: [u8] = embed "../examples/willow-creek.txt"
const schools_example: [u8] = embed "../examples/willow-creek-schools.txt"

const auditor_file = """
  contest: Auditor
  ties: allow
  skipped ranks: stop
  repeats: stop
  candidate: Ana Cole
  candidate: Raj Patel
  candidate: Tom Fox
  candidate: Uma Singh
  """

const clerk_file = """
  contest: Town Clerk
  ties: allow
  skipped ranks: stop
  repeats: ignore
  candidate: Mary-Ann J. Cole
  candidate: Maryann Coleman
  candidate: Ana M. De La Cruz
  candidate: John A. McDonald
  """

fn disk() -> List<(Str, [u8])> {
  [
    ("willow-creek.txt", example),
    ("willow-creek-schools.txt", schools_example),
    ("auditor.txt", auditor_file),
    ("board.txt", samples.board_file),
    ("clerk.txt", clerk_file),
    ("council.txt", samples.council_file),
    ("mayor.txt", samples.mayor_file),
    ("schools.txt", samples.schools_file),
    ("no-colon.txt", "ties: maybe\nBob"),
    ("no-repeats.txt", "contest: Sheriff\nties: stop\nskipped ranks: stop\ncandidate: Pat Cole\n"),
  ]
}

fn with_tool(scene: fn()) { scenarios.run(main, autostart: false, files: disk(), scene) }

fn title_in(file: Str) -> Text {
  (_, contents) = disk().first_where(((name, _)) => name == file) else panic("no such sample")
  contents.utf8_lossy().lines().filter_map(line => line.strip_prefix("contest: "))[0]
}

// What's said first when the program is started with these files.
fn greeting_for(files: [Str]) -> Text {
  title = title_in(files[0])
  if files.size == 1 {
    """
      This is a practice ballot for {title}.
      Type names or ballot numbers, best first, with a greater-than sign between them.
      Type list for the candidates, help for more, or done to finish.
      """
  } else {
    """
      This is a practice ballot with {files.size} contests.
      Type names or ballot numbers, best first, with a greater-than sign between them.
      Type list for the candidates, next for the next contest, help for more, or done to finish.
      Contest 1 of {files.size} is {title}.
      """
  }
}

// Starts the program with `files` and types `input`. It has to print its greeting, then the lines
// of `heard`, and nothing else.
fn check_practice(files: Str, input: Str, heard: Str, exit_code: u8 = 0) {
  stdout = "{greeting_for(files.words().list())}\n{heard}\n"
  with_tool(() => {
    expect run_command(files, input: input) == CommandResult { exit_code, stdout }
  })
}

test "reads back the spec's example" with scenarios {
  input = "mar>2>lee=kim" + each("", "\n", "\r\n\n")
  heard = """
    2 entries would count, and 2 would not.
    Your first choice is Maria Okafor, number 1.
    Your second choice is Ben Tran, number 2.
    At rank 3, Lee Novak, number 3, would not count, because rank 3 is a tie, and this contest stops counting at a tie.
    At rank 3, Dana Kim, number 4, would not count, because rank 3 is a tie, and this contest stops counting at a tie.
    Normalized line: 1>2
    Practice is over. No vote was cast.
    Normalized line: 1>2
    """
  check_practice("willow-creek.txt", input, heard)
}

test "answers each line before the next is typed" with scenarios {
  with_tool(() => {
    process = start_command("willow-creek.txt")
    process.type_text("ben>zoe\n")
    expect becomes_true(1s, () => process.stdout().ends_with("Normalized line: 2>6\n"))
    match each("done", "quit", "") {
      "" => process.close_input()
      word => process.type_text("{word}\n1\n")
    }

    expect process.wait_for_exit(1s) == 0
    expect process.stdout().ends_with("No vote was cast.\nNormalized line: 2>6\n")
  })
}

test "ending on an unclear ranking exits with 1, and doesn't give an earlier line" with scenarios {
  with_tool(() => {
    run = run_command("willow-creek.txt", input: "1>2\ndan>2\n")
    expect run.exit_code == 1
    expect run.stdout.contains(
      "At rank 1, \"dan\" fits 2 candidates: Dana Kim, number 4, and Daniel Ruiz, number 5.\n"
    )
    expect run.stdout.ends_with("so there is no normalized line.\n")
  })
}

test "a missing or wrong contest file exits with 2" with scenarios {
  with_tool(() => {
    expect run_command("").exit_code == 2
    expect run_command("x")
      == CommandResult { exit_code: 2, stderr: "readback: \"x\": no such file or folder\n" }
    run = run_command("no-colon.txt")
    expect run.exit_code == 2 and run.stdout == ""
    expect run.stderr.starts_with("readback: in the contest file, line 2 must have a setting")
  })
}

test "a reply that can't be written exits with 3" with scenarios {
  with_tool(() => {
    process = start_command("willow-creek.txt")
    process.close_output()
    process.type_text("1\n")
    expect process.wait_for_exit(1s) == 3
  })
}

test "a name typed without its hyphen is asked about if it sounds like another" with scenarios {
  input = "maryann\n1\n"
  heard = """
    At rank 1, "maryann" fits 2 candidates: Mary-Ann Cole, number 1, and Maryanne Fox, number 2.
    {who}
    Everything you ranked would count.
    Your first choice is Mary-Ann Cole, number 1.
    Normalized line: 1
    Practice is over. No vote was cast.
    Normalized line: 1
    """
  check_practice("board.txt", input, heard)
}

test "a name typed with an extra space is asked about if it sounds like another" with scenarios {
  input = "mary ann>brie\nfox\n"
  heard = """
    At rank 1, "mary ann" fits 2 candidates: Mary-Ann Cole, number 1, and Maryanne Fox, number 2.
    {who}
    Everything you ranked would count.
    Your first choice is Maryanne Fox, number 2.
    Your second choice is Brie Adams, number 4.
    Normalized line: 2>4
    Practice is over. No vote was cast.
    Normalized line: 2>4
    """
  check_practice("board.txt", input, heard)
}

test "spaces don't hide a name, and an apostrophe starts no word" with scenarios {
  input = "o brien>delacruz>b>maryanncole\n"
  heard = """
    Everything you ranked would count.
    Your first choice is Zoë O'Brien, number 3.
    Your second choice is Ana De La Cruz, number 8.
    Your third choice is Brie Adams, number 4.
    Your fourth choice is Mary-Ann Cole, number 1.
    Normalized line: 3>8>4>1
    Practice is over. No vote was cast.
    Normalized line: 3>8>4>1
    """
  check_practice("board.txt", input, heard)
}

test "a correction finds a name without its spaces, and refuses one that sounds like two"
    with scenarios {
  input = "4>kim\n7\nadd delacruz\nadd maryann\n"
  heard = """
    At rank 2, "kim" fits 2 candidates: Lee Kim, number 5, and Dana Kim, number 7.
    {who}
    Everything you ranked would count.
    Your first choice is Brie Adams, number 4.
    Your second choice is Dana Kim, number 7.
    Normalized line: 4>7
    Everything you ranked would count.
    Your first choice is Brie Adams, number 4.
    Your second choice is Dana Kim, number 7.
    Your third choice is Ana De La Cruz, number 8.
    Normalized line: 4>7>8
    Nothing changed.
    "maryann" fits 2 candidates: Mary-Ann Cole, number 1, and Maryanne Fox, number 2.
    Type the whole correction again, with a ballot number in place of that name. A number alone would start a new ranking.
    Practice is over. No vote was cast.
    Normalized line: 4>7>8
    """
  check_practice("board.txt", input, heard)
}

test "two choices with a comma between them aren't taken for one" with scenarios {
  input = "lee,kim\n"
  heard = """
    At rank 1, "lee,kim" does not start any candidate's name. In a ranking, choices need a greater-than sign between them.
    {who}
    Practice is over. No vote was cast.
    Your last ranking was not understood, so there is no normalized line.
    """
  check_practice("board.txt", input, heard, exit_code: 1)
}

test "a wrong separator is asked about in an answer too, unless the name has it" with scenarios {
  input = "hill, jr>lee<kim\nlee;kim\nlee/kim\nlee kim\n"
  heard = """
    At rank 2, "lee<kim" does not start any candidate's name. In a ranking, choices need a greater-than sign between them.
    {who}
    At rank 2, "lee;kim" does not start any candidate's name. In a ranking, choices need a greater-than sign between them.
    {who}
    At rank 2, "lee/kim" does not start any candidate's name. In a ranking, choices need a greater-than sign between them.
    {who}
    Everything you ranked would count.
    Your first choice is Sam Hill, Jr., number 9.
    Your second choice is Lee Kim, number 5.
    Normalized line: 9>5
    Practice is over. No vote was cast.
    Normalized line: 9>5
    """
  check_practice("board.txt", input, heard)
}

test "a tie typed at a question is announced as a new ranking" with scenarios {
  input = "fox>kim>brie\n5=7\n"
  heard = """
    At rank 2, "kim" fits 2 candidates: Lee Kim, number 5, and Dana Kim, number 7.
    {who}
    A tie cannot answer a question, so this is a new ranking.
    Everything you ranked would count.
    Your first choice is a tie between Lee Kim, number 5, and Dana Kim, number 7.
    Normalized line: 5=7
    Practice is over. No vote was cast.
    Normalized line: 5=7
    """
  check_practice("board.txt", input, heard)
}

test "a correction refuses a wrong separator, and a tie at a question may raise another"
    with scenarios {
  input = "4\nadd lee/kim\nkim\nfox=kim\n7\n"
  heard = """
    Everything you ranked would count.
    Your first choice is Brie Adams, number 4.
    Normalized line: 4
    Nothing changed.
    "lee/kim" does not start any candidate's name. In a ranking, choices need a greater-than sign between them.
    At rank 1, "kim" fits 2 candidates: Lee Kim, number 5, and Dana Kim, number 7.
    {who}
    A tie cannot answer a question, so this is a new ranking.
    At rank 1, "kim" fits 2 candidates: Lee Kim, number 5, and Dana Kim, number 7.
    {who}
    Everything you ranked would count.
    Your first choice is a tie between Maryanne Fox, number 2, and Dana Kim, number 7.
    Normalized line: 2=7
    Practice is over. No vote was cast.
    Normalized line: 2=7
    """
  check_practice("board.txt", input, heard)
}

test "the first wrong file of several is named, with no greeting" with scenarios {
  wrong = "readback: in the contest file no-repeats.txt, there is no line for repeats, which must be ignore or stop\n"
  (files, stderr) = each(
    ("mayor.txt no-repeats.txt", wrong),
    ("no-repeats.txt x no-colon.txt", wrong),
    ("mayor.txt x no-repeats.txt", "readback: \"x\": no such file or folder\n"),
  )
  with_tool(() => {
    expect run_command(files, input: "1>2\n") == CommandResult { exit_code: 2, stderr }
  })
}

test "several contests are greeted together, and each is in the farewell" with scenarios {
  heard = """
    Everything you ranked would count.
    Your first choice is Ben Tran, number 2.
    Normalized line: 2
    Practice is over. No vote was cast.
    Contest 1 of 2 is Mayor.
    Normalized line: 2
    Contest 2 of 2 is Council District 3.
    You have no ranking for this contest.
    """
  check_practice("mayor.txt council.txt", "ben\n" + each("", "done\n1\n"), heard)
}

test "with one contest, the words for moving are just names" with scenarios {
  input = "back\nreview\n"
  heard = """
    Everything you ranked would count.
    Your first choice is Jo Backus, number 1.
    Normalized line: 1
    At rank 1, "review" does not start any candidate's name.
    {who}
    Practice is over. No vote was cast.
    Your last ranking was not understood, so there is no normalized line.
    """
  check_practice("council.txt", input, heard, exit_code: 1)
}

test "each contest keeps its own ranking and undo" with scenarios {
  input = "back\n1>2\nadd lee\nnext\nundo\nback>\n2>1\nback\nundo\ncontest 1\nnext\nundo\n"
  heard = """
    This is the first contest.
    Everything you ranked would count.
    Your first choice is Maria Okafor, number 1.
    Your second choice is Ben Tran, number 2.
    Normalized line: 1>2
    Everything you ranked would count.
    Your first choice is Maria Okafor, number 1.
    Your second choice is Ben Tran, number 2.
    Your third choice is Lee Novak, number 3.
    Normalized line: 1>2>3
    Contest 2 of 2 is Council District 3.
    You have no ranking yet.
    Type names or ballot numbers, best first, with a greater-than sign between them.
    There is nothing to undo.
    Everything you ranked would count.
    Your first choice is Jo Backus, number 1.
    Normalized line: 1
    Everything you ranked would count.
    Your first choice is Ann Ruiz, number 2.
    Your second choice is Jo Backus, number 1.
    Normalized line: 2>1
    Contest 1 of 2 is Mayor.
    Everything you ranked would count.
    Your first choice is Maria Okafor, number 1.
    Your second choice is Ben Tran, number 2.
    Your third choice is Lee Novak, number 3.
    Normalized line: 1>2>3
    Undone.
    Everything you ranked would count.
    Your first choice is Maria Okafor, number 1.
    Your second choice is Ben Tran, number 2.
    Normalized line: 1>2
    Contest 1 of 2 is Mayor.
    Everything you ranked would count.
    Your first choice is Maria Okafor, number 1.
    Your second choice is Ben Tran, number 2.
    Normalized line: 1>2
    Contest 2 of 2 is Council District 3.
    Everything you ranked would count.
    Your first choice is Ann Ruiz, number 2.
    Your second choice is Jo Backus, number 1.
    Normalized line: 2>1
    Undone.
    Everything you ranked would count.
    Your first choice is Jo Backus, number 1.
    Normalized line: 1
    Practice is over. No vote was cast.
    Contest 1 of 2 is Mayor.
    Normalized line: 1>2
    Contest 2 of 2 is Council District 3.
    Normalized line: 1
    """
  check_practice("mayor.txt council.txt", input, heard)
}

test "contest goes by position, and never guesses a title" with scenarios {
  input = "contest district\ncontest 4\ncontest\nContest District 1\ncontest 1\ncontest 3\n"
  heard = """
    Nothing changed.
    To go to a contest, type a line like: contest 2.
    Contest 1 of 3 is Mayor.
    Contest 2 of 3 is Council District 3.
    Contest 3 of 3 is School District 1.
    Nothing changed.
    To go to a contest, type a line like: contest 2.
    Contest 1 of 3 is Mayor.
    Contest 2 of 3 is Council District 3.
    Contest 3 of 3 is School District 1.
    Nothing changed.
    To go to a contest, type a line like: contest 2.
    Contest 1 of 3 is Mayor.
    Contest 2 of 3 is Council District 3.
    Contest 3 of 3 is School District 1.
    Contest 3 of 3 is School District 1.
    The rules here are different.
    You may use up to 2 ranks.
    Ties are allowed, and the tied candidates share a choice.
    You have no ranking yet.
    Type names or ballot numbers, best first, with a greater-than sign between them.
    Contest 1 of 3 is Mayor.
    The rules here are different.
    You may use up to 5 ranks.
    Counting stops at a tie. Nobody in it or after it counts.
    You have no ranking yet.
    Type names or ballot numbers, best first, with a greater-than sign between them.
    Contest 3 of 3 is School District 1.
    The rules here are different.
    You may use up to 2 ranks.
    Ties are allowed, and the tied candidates share a choice.
    You have no ranking yet.
    Type names or ballot numbers, best first, with a greater-than sign between them.
    Practice is over. No vote was cast.
    Contest 1 of 3 is Mayor.
    You have no ranking for this contest.
    Contest 2 of 3 is Council District 3.
    You have no ranking for this contest.
    Contest 3 of 3 is School District 1.
    You have no ranking for this contest.
    """
  check_practice("mayor.txt council.txt schools.txt", input, heard)
}

test "a name from another contest gets a hint, and an open question exits with 1" with scenarios {
  input = "2\nnext\n3>1>2\ncontest may\nback>hill\nundo\nruiz>ruiz>to\n"
  heard = """
    Everything you ranked would count.
    Your first choice is Ben Tran, number 2.
    Normalized line: 2
    Contest 2 of 3 is School District 1.
    The rules here are different.
    You may use up to 2 ranks.
    Ties are allowed, and the tied candidates share a choice.
    You have no ranking yet.
    Type names or ballot numbers, best first, with a greater-than sign between them.
    2 entries would count, and 1 would not.
    Your first choice is Eve Park, number 3.
    Your second choice is Linh To, number 1.
    At rank 3, Omar Ruiz, number 2, would not count, because this contest has only 2 ranks.
    Normalized line: 3>1
    Contest 1 of 3 is Mayor.
    The rules here are different.
    You may use up to 5 ranks.
    Counting stops at a tie. Nobody in it or after it counts.
    Everything you ranked would count.
    Your first choice is Ben Tran, number 2.
    Normalized line: 2
    At rank 1, "back" does not start any candidate's name.
    That fits a candidate in contest 3, Council District 3.
    {who}
    Undone.
    Everything you ranked would count.
    Your first choice is Ben Tran, number 2.
    Normalized line: 2
    At rank 3, "to" does not start any candidate's name.
    That fits a candidate in contest 2, School District 1.
    {who}
    Practice is over. No vote was cast.
    Contest 1 of 3 is Mayor.
    Your last ranking was not understood, so there is no normalized line.
    Contest 2 of 3 is School District 1.
    Normalized line: 3>1
    Contest 3 of 3 is Council District 3.
    You have no ranking for this contest.
    """
  check_practice("mayor.txt schools.txt council.txt", input, heard, exit_code: 1)
}

test "a whole ballot is ranked and reviewed" with scenarios {
  input = "mar>ben\nnext\nhill>back>ann\nNEXT\neve=linh\nnext\nreview\ndone\n"
  heard = """
    Everything you ranked would count.
    Your first choice is Maria Okafor, number 1.
    Your second choice is Ben Tran, number 2.
    Normalized line: 1>2
    Contest 2 of 3 is Council District 3.
    You have no ranking yet.
    Type names or ballot numbers, best first, with a greater-than sign between them.
    Everything you ranked would count.
    Your first choice is Sam Hill, number 3.
    Your second choice is Jo Backus, number 1.
    Your third choice is Ann Ruiz, number 2.
    Normalized line: 3>1>2
    Contest 3 of 3 is School District 1.
    The rules here are different.
    You may use up to 2 ranks.
    Ties are allowed, and the tied candidates share a choice.
    You have no ranking yet.
    Type names or ballot numbers, best first, with a greater-than sign between them.
    Everything you ranked would count.
    Your first choice is a tie between Linh To, number 1, and Eve Park, number 3.
    Normalized line: 1=3
    This is the last contest. Type review to hear the whole ballot.
    Contest 1 of 3 is Mayor.
    Everything you ranked would count.
    Your first choice is Maria Okafor, number 1.
    Your second choice is Ben Tran, number 2.
    Normalized line: 1>2
    Contest 2 of 3 is Council District 3.
    Everything you ranked would count.
    Your first choice is Sam Hill, number 3.
    Your second choice is Jo Backus, number 1.
    Your third choice is Ann Ruiz, number 2.
    Normalized line: 3>1>2
    Contest 3 of 3 is School District 1.
    Everything you ranked would count.
    Your first choice is a tie between Linh To, number 1, and Eve Park, number 3.
    Normalized line: 1=3
    Every contest would count in full.
    You are in contest 3, School District 1.
    Practice is over. No vote was cast.
    Contest 1 of 3 is Mayor.
    Normalized line: 1>2
    Contest 2 of 3 is Council District 3.
    Normalized line: 3>1>2
    Contest 3 of 3 is School District 1.
    Normalized line: 1=3
    """
  check_practice("mayor.txt council.txt schools.txt", input, heard)
}

test "the review sums up the contests that are blank or wouldn't count in full" with scenarios {
  input = "1>2=3\ncontest school\n0\nback\nreview\n"
  heard = """
    1 entry would count, and 2 would not.
    Your first choice is Maria Okafor, number 1.
    At rank 2, Ben Tran, number 2, would not count, because rank 2 is a tie, and this contest stops counting at a tie.
    At rank 2, Lee Novak, number 3, would not count, because rank 2 is a tie, and this contest stops counting at a tie.
    Normalized line: 1
    Contest 3 of 3 is School District 1.
    The rules here are different.
    You may use up to 2 ranks.
    Ties are allowed, and the tied candidates share a choice.
    You have no ranking yet.
    Type names or ballot numbers, best first, with a greater-than sign between them.
    Nothing would count, so this contest would be blank.
    Normalized line: 0
    Contest 2 of 3 is Council District 3.
    The rules here are different.
    You may use up to 5 ranks.
    Counting stops at a tie. Nobody in it or after it counts.
    You have no ranking yet.
    Type names or ballot numbers, best first, with a greater-than sign between them.
    Contest 1 of 3 is Mayor.
    1 entry would count, and 2 would not.
    Your first choice is Maria Okafor, number 1.
    At rank 2, Ben Tran, number 2, would not count, because rank 2 is a tie, and this contest stops counting at a tie.
    At rank 2, Lee Novak, number 3, would not count, because rank 2 is a tie, and this contest stops counting at a tie.
    Normalized line: 1
    Contest 2 of 3 is Council District 3.
    You have no ranking for this contest.
    Contest 3 of 3 is School District 1.
    Nothing would count, so this contest would be blank.
    Normalized line: 0
    Contest 1, Mayor, would not count in full.
    Contest 2, Council District 3, would be blank.
    Contest 3, School District 1, would be blank.
    You are in contest 2, Council District 3.
    Practice is over. No vote was cast.
    Contest 1 of 3 is Mayor.
    Normalized line: 1
    Contest 2 of 3 is Council District 3.
    You have no ranking for this contest.
    Contest 3 of 3 is School District 1.
    Normalized line: 0
    """
  check_practice("mayor.txt council.txt schools.txt", input, heard)
}

test "moving and reviewing wait for an answer, and help tells of them" with scenarios {
  input = "1>2\nadd okafor\nhill>dan\nnext\nreview\nsam\nhelp\n"
  heard = """
    Everything you ranked would count.
    Your first choice is Jo Backus, number 1.
    Your second choice is Ann Ruiz, number 2.
    Normalized line: 1>2
    Nothing changed.
    "okafor" does not start any candidate's name.
    That fits a candidate in contest 2, Mayor.
    At rank 2, "dan" does not start any candidate's name.
    That fits a candidate in contest 2, Mayor.
    {who}
    Nothing changed. There is a question to answer first.
    At rank 2, "dan" does not start any candidate's name.
    That fits a candidate in contest 2, Mayor.
    {who}
    Nothing changed. There is a question to answer first.
    At rank 2, "dan" does not start any candidate's name.
    That fits a candidate in contest 2, Mayor.
    {who}
    1 entry would count, and 1 would not.
    Your first choice is Sam Hill, number 3.
    At rank 2, Sam Hill, number 3, would not count, because it repeats a candidate who already counts at an earlier rank.
    Normalized line: 3
    Type names or ballot numbers, best first, with a greater-than sign between them.
    The start of a first or last name is enough.
    An equals sign ties two candidates, and 0 skips a rank.
    On a number pad, type one digit for each rank, in a line like: 312.
    You can correct a ranking without retyping it. Names work in place of ballot numbers.
    To add a last choice, type a line like: add 3.
    To remove a candidate, type a line like: remove 3. For a whole rank: remove rank 2.
    To move or insert a candidate, type a line like: put 3 at rank 1.
    To swap two candidates, type a line like: swap 3 and 1.
    To replace a candidate, type a line like: change 3 to 1. For a whole rank: change rank 2 to 1.
    Type read to hear your ranking again, or undo to take back your last change.
    Type list for the candidates, rules for this contest's rules, or done to finish.
    Type next, back or a line like contest 2 to move, or review to hear the whole ballot.
    Practice is over. No vote was cast.
    Contest 1 of 3 is Council District 3.
    Normalized line: 3
    Contest 2 of 3 is Mayor.
    You have no ranking for this contest.
    Contest 3 of 3 is School District 1.
    You have no ranking for this contest.
    """
  check_practice("council.txt mayor.txt schools.txt", input, heard)
}

test "a line of digits is a ranking" with scenarios {
  input = "312\n"
  heard = """
    Everything you ranked would count.
    Your first choice is Lee Novak, number 3.
    Your second choice is Maria Okafor, number 1.
    Your third choice is Ben Tran, number 2.
    Normalized line: 3>1>2
    Practice is over. No vote was cast.
    Normalized line: 3>1>2
    """
  check_practice("mayor.txt", input, heard)
}

test "a 0 among the digits skips a rank" with scenarios {
  input = "301\n03\n1002\n00\n"
  heard = """
    Everything you ranked would count.
    Your first choice is Lee Novak, number 3.
    Your second choice is Maria Okafor, number 1, moved up from rank 3.
    Rank 2 is skipped.
    Normalized line: 3>1
    Everything you ranked would count.
    Your first choice is Lee Novak, number 3, moved up from rank 2.
    Rank 1 is skipped.
    Normalized line: 3
    1 entry would count, and 1 would not.
    Your first choice is Maria Okafor, number 1.
    Rank 2 is skipped.
    Rank 3 is skipped.
    At rank 4, Ben Tran, number 2, would not count, because ranks 2 and 3 are skipped, and this contest stops counting at two skipped ranks in a row.
    Normalized line: 1
    Nothing would count, so this contest would be blank.
    Normalized line: 0
    Practice is over. No vote was cast.
    Normalized line: 0
    """
  check_practice("mayor.txt", input, heard)
}

test "a doubled digit is a repeat, and a line of digits is one step for undo" with scenarios {
  input = "112345\n  21 \nundo\n"
  heard = """
    4 entries would count, and 2 would not.
    Your first choice is Maria Okafor, number 1.
    Your second choice is Ben Tran, number 2, moved up from rank 3.
    Your third choice is Lee Novak, number 3, moved up from rank 4.
    Your fourth choice is Dana Kim, number 4, moved up from rank 5.
    At rank 2, Maria Okafor, number 1, would not count, because it repeats a candidate who already counts at an earlier rank.
    At rank 6, Daniel Ruiz, number 5, would not count, because this contest has only 5 ranks.
    Normalized line: 1>2>3>4
    Everything you ranked would count.
    Your first choice is Ben Tran, number 2.
    Your second choice is Maria Okafor, number 1.
    Normalized line: 2>1
    Undone.
    4 entries would count, and 2 would not.
    Your first choice is Maria Okafor, number 1.
    Your second choice is Ben Tran, number 2, moved up from rank 3.
    Your third choice is Lee Novak, number 3, moved up from rank 4.
    Your fourth choice is Dana Kim, number 4, moved up from rank 5.
    At rank 2, Maria Okafor, number 1, would not count, because it repeats a candidate who already counts at an earlier rank.
    At rank 6, Daniel Ruiz, number 5, would not count, because this contest has only 5 ranks.
    Normalized line: 1>2>3>4
    Practice is over. No vote was cast.
    Normalized line: 1>2>3>4
    """
  check_practice("mayor.txt", input, heard)
}

test "a digit that's too high is asked about, and the answer is one number" with scenarios {
  input = "172\n45\n4\n96\n"
  heard = """
    At rank 2, "7" is not a ballot number. The highest is 5.
    {who}
    At rank 2, "45" is not a ballot number. The highest is 5.
    {who}
    Everything you ranked would count.
    Your first choice is Maria Okafor, number 1.
    Your second choice is Dana Kim, number 4.
    Your third choice is Ben Tran, number 2.
    Normalized line: 1>4>2
    At rank 1, "9" is not a ballot number. The highest is 5.
    {who}
    Practice is over. No vote was cast.
    Your last ranking was not understood, so there is no normalized line.
    """
  check_practice("mayor.txt", input, heard, exit_code: 1)
}

test "digits are one number in a correction, or beside a sign or a space" with scenarios {
  input = "21\nadd 34\nput 3 at rank 01\n31>2\nundo\n31 2\nundo\n"
  heard = """
    Everything you ranked would count.
    Your first choice is Ben Tran, number 2.
    Your second choice is Maria Okafor, number 1.
    Normalized line: 2>1
    Nothing changed.
    "34" is not a ballot number. The highest is 5.
    Everything you ranked would count.
    Your first choice is Lee Novak, number 3.
    Your second choice is Ben Tran, number 2.
    Your third choice is Maria Okafor, number 1.
    Normalized line: 3>2>1
    At rank 1, "31" is not a ballot number. The highest is 5.
    {who}
    Undone.
    Everything you ranked would count.
    Your first choice is Lee Novak, number 3.
    Your second choice is Ben Tran, number 2.
    Your third choice is Maria Okafor, number 1.
    Normalized line: 3>2>1
    At rank 1, "31 2" does not start any candidate's name. In a ranking, choices need a greater-than sign between them.
    {who}
    Undone.
    Everything you ranked would count.
    Your first choice is Lee Novak, number 3.
    Your second choice is Ben Tran, number 2.
    Your third choice is Maria Okafor, number 1.
    Normalized line: 3>2>1
    Practice is over. No vote was cast.
    Normalized line: 3>2>1
    """
  check_practice("mayor.txt", input, heard)
}

test "digits rank the current contest, and are one number after contest" with scenarios {
  input = "321\ncontest 02\n4412\n204\nreview\n"
  heard = """
    2 entries would count, and 1 would not.
    Your first choice is Eve Park, number 3.
    Your second choice is Omar Ruiz, number 2.
    At rank 3, Linh To, number 1, would not count, because this contest has only 2 ranks.
    Normalized line: 3>2
    Contest 2 of 2 is Auditor.
    The rules here are different.
    You may use as many ranks as you like.
    Counting stops at a skipped rank. Nobody after it counts.
    Counting stops at a rank that repeats a candidate. Nobody in it or after it counts.
    You have no ranking yet.
    Type names or ballot numbers, best first, with a greater-than sign between them.
    1 entry would count, and 3 would not.
    Your first choice is Uma Singh, number 4.
    At rank 2, Uma Singh, number 4, would not count, because rank 2 repeats a candidate, and this contest stops counting at a repeat.
    At rank 3, Ana Cole, number 1, would not count, because rank 2 repeats a candidate, and this contest stops counting at a repeat.
    At rank 4, Raj Patel, number 2, would not count, because rank 2 repeats a candidate, and this contest stops counting at a repeat.
    Normalized line: 4
    1 entry would count, and 1 would not.
    Your first choice is Raj Patel, number 2.
    Rank 2 is skipped.
    At rank 3, Uma Singh, number 4, would not count, because rank 2 is skipped, and this contest stops counting at a skipped rank.
    Normalized line: 2
    Contest 1 of 2 is School District 1.
    2 entries would count, and 1 would not.
    Your first choice is Eve Park, number 3.
    Your second choice is Omar Ruiz, number 2.
    At rank 3, Linh To, number 1, would not count, because this contest has only 2 ranks.
    Normalized line: 3>2
    Contest 2 of 2 is Auditor.
    1 entry would count, and 1 would not.
    Your first choice is Raj Patel, number 2.
    Rank 2 is skipped.
    At rank 3, Uma Singh, number 4, would not count, because rank 2 is skipped, and this contest stops counting at a skipped rank.
    Normalized line: 2
    Contest 1, School District 1, would not count in full.
    Contest 2, Auditor, would not count in full.
    You are in contest 2, Auditor.
    Practice is over. No vote was cast.
    Contest 1 of 2 is School District 1.
    Normalized line: 3>2
    Contest 2 of 2 is Auditor.
    Normalized line: 2
    """
  check_practice("schools.txt auditor.txt", input, heard)
}

test "help tells of the number pad" with scenarios {
  heard = """
    Type names or ballot numbers, best first, with a greater-than sign between them.
    The start of a first or last name is enough.
    An equals sign ties two candidates, and 0 skips a rank.
    On a number pad, type one digit for each rank, in a line like: 312.
    You can correct a ranking without retyping it. Names work in place of ballot numbers.
    To add a last choice, type a line like: add 3.
    To remove a candidate, type a line like: remove 3. For a whole rank: remove rank 2.
    To move or insert a candidate, type a line like: put 3 at rank 1.
    To swap two candidates, type a line like: swap 3 and 1.
    To replace a candidate, type a line like: change 3 to 1. For a whole rank: change rank 2 to 1.
    Type read to hear your ranking again, or undo to take back your last change.
    Type list for the candidates, rules for this contest's rules, or done to finish.
    Everything you ranked would count.
    Your first choice is Ann Ruiz, number 2.
    Your second choice is Sam Hill, number 3.
    Normalized line: 2>3
    Practice is over. No vote was cast.
    Normalized line: 2>3
    """
  check_practice("council.txt", "help\n23\n", heard)
}

test "a correction with an unclear name says what to type, since it asks no question"
    with scenarios {
  input = "1>2\nadd dan\nadd 9\nswap 1 and dan\nadd 4\n"
  heard = """
    Everything you ranked would count.
    Your first choice is Maria Okafor, number 1.
    Your second choice is Ben Tran, number 2.
    Normalized line: 1>2
    Nothing changed.
    "dan" fits 2 candidates: Dana Kim, number 4, and Daniel Ruiz, number 5.
    Type the whole correction again, with a ballot number in place of that name. A number alone would start a new ranking.
    Nothing changed.
    "9" is not a ballot number. The highest is 6.
    Nothing changed.
    "dan" fits 2 candidates: Dana Kim, number 4, and Daniel Ruiz, number 5.
    Type the whole correction again, with a ballot number in place of that name. A number alone would start a new ranking.
    Everything you ranked would count.
    Your first choice is Maria Okafor, number 1.
    Your second choice is Ben Tran, number 2.
    Your third choice is Dana Kim, number 4.
    Normalized line: 1>2>4
    Practice is over. No vote was cast.
    Normalized line: 1>2>4
    """
  check_practice("willow-creek.txt", input, heard)
}

test "put fills a skipped rank, and pushes nothing down" with scenarios {
  input = "1>>3>4>5\nput 2 at rank 2\nundo\nput daniel at rank 2\nput 2 at rank 2\n"
  heard = """
    Everything you ranked would count.
    Your first choice is Maria Okafor, number 1.
    Your second choice is Lee Novak, number 3, moved up from rank 3.
    Your third choice is Dana Kim, number 4, moved up from rank 4.
    Your fourth choice is Daniel Ruiz, number 5, moved up from rank 5.
    Rank 2 is skipped.
    Normalized line: 1>3>4>5
    Everything you ranked would count.
    Your first choice is Maria Okafor, number 1.
    Your second choice is Ben Tran, number 2.
    Your third choice is Lee Novak, number 3.
    Your fourth choice is Dana Kim, number 4.
    Your fifth choice is Daniel Ruiz, number 5.
    Normalized line: 1>2>3>4>5
    Undone.
    Everything you ranked would count.
    Your first choice is Maria Okafor, number 1.
    Your second choice is Lee Novak, number 3, moved up from rank 3.
    Your third choice is Dana Kim, number 4, moved up from rank 4.
    Your fourth choice is Daniel Ruiz, number 5, moved up from rank 5.
    Rank 2 is skipped.
    Normalized line: 1>3>4>5
    Everything you ranked would count.
    Your first choice is Maria Okafor, number 1.
    Your second choice is Daniel Ruiz, number 5.
    Your third choice is Lee Novak, number 3.
    Your fourth choice is Dana Kim, number 4.
    Normalized line: 1>5>3>4
    Everything you ranked would count.
    Your first choice is Maria Okafor, number 1.
    Your second choice is Ben Tran, number 2.
    Your third choice is Daniel Ruiz, number 5.
    Your fourth choice is Lee Novak, number 3.
    Your fifth choice is Dana Kim, number 4.
    Normalized line: 1>2>5>3>4
    Practice is over. No vote was cast.
    Normalized line: 1>2>5>3>4
    """
  check_practice("willow-creek.txt", input, heard)
}

test "put fills a skipped rank after leaving a tie, but not after closing up an earlier rank"
    with scenarios {
  input = "1=2>>3\nput 2 at rank 2\n1>2>>4\nput 2 at rank 2\nput 1 at rank 3\nput 3 at rank 2\n"
  heard = """
    2 entries would count, and 1 would not.
    Your first choice is a tie between Mary-Ann J. Cole, number 1, and Maryann Coleman, number 2.
    Rank 2 is skipped.
    At rank 3, Ana M. De La Cruz, number 3, would not count, because rank 2 is skipped, and this contest stops counting at a skipped rank.
    Normalized line: 1=2
    Everything you ranked would count.
    Your first choice is Mary-Ann J. Cole, number 1.
    Your second choice is Maryann Coleman, number 2.
    Your third choice is Ana M. De La Cruz, number 3.
    Normalized line: 1>2>3
    2 entries would count, and 1 would not.
    Your first choice is Mary-Ann J. Cole, number 1.
    Your second choice is Maryann Coleman, number 2.
    Rank 3 is skipped.
    At rank 4, John A. McDonald, number 4, would not count, because rank 3 is skipped, and this contest stops counting at a skipped rank.
    Normalized line: 1>2
    2 entries would count, and 1 would not.
    Your first choice is Mary-Ann J. Cole, number 1.
    Your second choice is Maryann Coleman, number 2.
    Rank 3 is skipped.
    At rank 4, John A. McDonald, number 4, would not count, because rank 3 is skipped, and this contest stops counting at a skipped rank.
    Normalized line: 1>2
    1 entry would count, and 2 would not.
    Your first choice is Maryann Coleman, number 2.
    Rank 2 is skipped.
    At rank 3, Mary-Ann J. Cole, number 1, would not count, because rank 2 is skipped, and this contest stops counting at a skipped rank.
    At rank 4, John A. McDonald, number 4, would not count, because rank 2 is skipped, and this contest stops counting at a skipped rank.
    Normalized line: 2
    Everything you ranked would count.
    Your first choice is Maryann Coleman, number 2.
    Your second choice is Ana M. De La Cruz, number 3.
    Your third choice is Mary-Ann J. Cole, number 1.
    Your fourth choice is John A. McDonald, number 4.
    Normalized line: 2>3>1>4
    Practice is over. No vote was cast.
    Normalized line: 2>3>1>4
    """
  check_practice("clerk.txt", input, heard)
}

test "a name without its middle initial is asked about if it sounds like another" with scenarios {
  input = "maryann cole>ana delacruz>john mc donald\n1\n"
  heard = """
    At rank 1, "maryann cole" fits 2 candidates: Mary-Ann J. Cole, number 1, and Maryann Coleman, number 2.
    {who}
    Everything you ranked would count.
    Your first choice is Mary-Ann J. Cole, number 1.
    Your second choice is Ana M. De La Cruz, number 3.
    Your third choice is John A. McDonald, number 4.
    Normalized line: 1>3>4
    Practice is over. No vote was cast.
    Normalized line: 1>3>4
    """
  check_practice("clerk.txt", input, heard)
}

test "a fragment needs a break where it leaves a word out, and keeps the name's order"
    with scenarios {
  input = "anadelacruz\ndelacruz ana\nmaryann ann\nana dela\nadd jo mc don\nadd maryann cole\n"
  heard = """
    At rank 1, "anadelacruz" does not start any candidate's name.
    {who}
    At rank 1, "delacruz ana" does not start any candidate's name. In a ranking, choices need a greater-than sign between them.
    {who}
    At rank 1, "maryann ann" does not start any candidate's name. In a ranking, choices need a greater-than sign between them.
    {who}
    Everything you ranked would count.
    Your first choice is Ana M. De La Cruz, number 3.
    Normalized line: 3
    Everything you ranked would count.
    Your first choice is Ana M. De La Cruz, number 3.
    Your second choice is John A. McDonald, number 4.
    Normalized line: 3>4
    Nothing changed.
    "maryann cole" fits 2 candidates: Mary-Ann J. Cole, number 1, and Maryann Coleman, number 2.
    Type the whole correction again, with a ballot number in place of that name. A number alone would start a new ranking.
    Practice is over. No vote was cast.
    Normalized line: 3>4
    """
  check_practice("clerk.txt", input, heard)
}

test "a control code that Unicode calls white space is ignored only at the ends of a line"
    with scenarios {
  input = "ma\u{c}ria\n1\r\nadd be\u{b}n\ncontest sch\u{85}ool\n2\r>3\n\u{c}2\n"
  heard = """
    At rank 1, "ma\u{fffd}ria" does not start any candidate's name.
    {who}
    Everything you ranked would count.
    Your first choice is Maria Okafor, number 1.
    Normalized line: 1
    Nothing changed.
    "be\u{fffd}n" does not start any candidate's name.
    Nothing changed.
    To go to a contest, type a line like: contest 2.
    Contest 1 of 2 is Mayor of Willow Creek.
    Contest 2 of 2 is School Board.
    At rank 1, "2\u{fffd}" does not start any candidate's name.
    {who}
    Everything you ranked would count.
    Your first choice is Ben Tran, number 2.
    Your second choice is Lee Novak, number 3.
    Normalized line: 2>3
    Practice is over. No vote was cast.
    Contest 1 of 2 is Mayor of Willow Creek.
    Normalized line: 2>3
    Contest 2 of 2 is School Board.
    You have no ranking for this contest.
    """
  check_practice("willow-creek.txt willow-creek-schools.txt", input, heard)
}

test "a tab or another kind of space is heard as an ordinary one" with scenarios {
  input = "mar\tben\n3\t1\t2\nmar\u{a0}ben\nmaria\tokafor\nadd\u{3000}ben\n"
  heard = """
    At rank 1, "mar ben" does not start any candidate's name. In a ranking, choices need a greater-than sign between them.
    {who}
    At rank 1, "3 1 2" does not start any candidate's name. In a ranking, choices need a greater-than sign between them.
    {who}
    At rank 1, "mar ben" does not start any candidate's name. In a ranking, choices need a greater-than sign between them.
    {who}
    Everything you ranked would count.
    Your first choice is Maria Okafor, number 1.
    Normalized line: 1
    Everything you ranked would count.
    Your first choice is Maria Okafor, number 1.
    Your second choice is Ben Tran, number 2.
    Normalized line: 1>2
    Practice is over. No vote was cast.
    Normalized line: 1>2
    """
  check_practice("willow-creek.txt", input, heard)
}
