// Whole conversations on a ballot of several contests.
import server/scenarios
import ../main { check_practice }
import ../samples { who }

test "several contests are greeted together, and each is in the farewell" with scenarios {
  heard = """
    Everything you ranked would count.
    Your first choice is Ben Tran, number 2.
    Normalized line: 2
    Practice is over. No vote was cast.
    Contest 1 of 2 is Mayor.
    Normalized line: 2
    Contest 2 of 2 is Council District 3.
    You have no ranking for this contest.
    """
  check_practice("mayor.txt council.txt", "ben\n" + each("", "done\n1\n"), heard)
}

test "each contest keeps its own ranking and undo" with scenarios {
  input = "back\n1>2\nadd lee\nnext\nundo\nback>\n2>1\nback\nundo\ncontest 1\nnext\nundo\n"
  heard = """
    This is the first contest.
    Everything you ranked would count.
    Your first choice is Maria Okafor, number 1.
    Your second choice is Ben Tran, number 2.
    Normalized line: 1>2
    Everything you ranked would count.
    Your first choice is Maria Okafor, number 1.
    Your second choice is Ben Tran, number 2.
    Your third choice is Lee Novak, number 3.
    Normalized line: 1>2>3
    Contest 2 of 2 is Council District 3.
    You have no ranking yet.
    Type names or ballot numbers, best first, with a greater-than sign between them.
    There is nothing to undo.
    Everything you ranked would count.
    Your first choice is Jo Backus, number 1.
    Normalized line: 1
    Everything you ranked would count.
    Your first choice is Ann Ruiz, number 2.
    Your second choice is Jo Backus, number 1.
    Normalized line: 2>1
    Contest 1 of 2 is Mayor.
    Everything you ranked would count.
    Your first choice is Maria Okafor, number 1.
    Your second choice is Ben Tran, number 2.
    Your third choice is Lee Novak, number 3.
    Normalized line: 1>2>3
    Undone.
    Everything you ranked would count.
    Your first choice is Maria Okafor, number 1.
    Your second choice is Ben Tran, number 2.
    Normalized line: 1>2
    Contest 1 of 2 is Mayor.
    Everything you ranked would count.
    Your first choice is Maria Okafor, number 1.
    Your second choice is Ben Tran, number 2.
    Normalized line: 1>2
    Contest 2 of 2 is Council District 3.
    Everything you ranked would count.
    Your first choice is Ann Ruiz, number 2.
    Your second choice is Jo Backus, number 1.
    Normalized line: 2>1
    Undone.
    Everything you ranked would count.
    Your first choice is Jo Backus, number 1.
    Normalized line: 1
    Practice is over. No vote was cast.
    Contest 1 of 2 is Mayor.
    Normalized line: 1>2
    Contest 2 of 2 is Council District 3.
    Normalized line: 1
    """
  check_practice("mayor.txt council.txt", input, heard)
}

test "contest goes by position, and never guesses a title" with scenarios {
  input = "contest district\ncontest 4\ncontest\nContest District 1\ncontest 1\ncontest 3\n"
  heard = """
    Nothing changed.
    To go to a contest, type a line like: contest 2.
    Contest 1 of 3 is Mayor.
    Contest 2 of 3 is Council District 3.
    Contest 3 of 3 is School District 1.
    Nothing changed.
    To go to a contest, type a line like: contest 2.
    Contest 1 of 3 is Mayor.
    Contest 2 of 3 is Council District 3.
    Contest 3 of 3 is School District 1.
    Nothing changed.
    To go to a contest, type a line like: contest 2.
    Contest 1 of 3 is Mayor.
    Contest 2 of 3 is Council District 3.
    Contest 3 of 3 is School District 1.
    Contest 3 of 3 is School District 1.
    The rules here are different.
    You may use up to 2 ranks.
    Ties are allowed, and the tied candidates share a choice.
    You have no ranking yet.
    Type names or ballot numbers, best first, with a greater-than sign between them.
    Contest 1 of 3 is Mayor.
    The rules here are different.
    You may use up to 5 ranks.
    Counting stops at a tie. Nobody in it or after it counts.
    You have no ranking yet.
    Type names or ballot numbers, best first, with a greater-than sign between them.
    Contest 3 of 3 is School District 1.
    The rules here are different.
    You may use up to 2 ranks.
    Ties are allowed, and the tied candidates share a choice.
    You have no ranking yet.
    Type names or ballot numbers, best first, with a greater-than sign between them.
    Practice is over. No vote was cast.
    Contest 1 of 3 is Mayor.
    You have no ranking for this contest.
    Contest 2 of 3 is Council District 3.
    You have no ranking for this contest.
    Contest 3 of 3 is School District 1.
    You have no ranking for this contest.
    """
  check_practice("mayor.txt council.txt schools.txt", input, heard)
}

test "a name from another contest gets a hint, and an open question exits with 1" with scenarios {
  input = "2\nnext\n3>1>2\ncontest may\nback>hill\nundo\nruiz>ruiz>to\n"
  heard = """
    Everything you ranked would count.
    Your first choice is Ben Tran, number 2.
    Normalized line: 2
    Contest 2 of 3 is School District 1.
    The rules here are different.
    You may use up to 2 ranks.
    Ties are allowed, and the tied candidates share a choice.
    You have no ranking yet.
    Type names or ballot numbers, best first, with a greater-than sign between them.
    2 entries would count, and 1 would not.
    Your first choice is Eve Park, number 3.
    Your second choice is Linh To, number 1.
    At rank 3, Omar Ruiz, number 2, would not count, because this contest has only 2 ranks.
    Normalized line: 3>1
    Contest 1 of 3 is Mayor.
    The rules here are different.
    You may use up to 5 ranks.
    Counting stops at a tie. Nobody in it or after it counts.
    Everything you ranked would count.
    Your first choice is Ben Tran, number 2.
    Normalized line: 2
    At rank 1, "back" does not start any candidate's name.
    That fits a candidate in contest 3, Council District 3.
    {who}
    Undone.
    Everything you ranked would count.
    Your first choice is Ben Tran, number 2.
    Normalized line: 2
    At rank 3, "to" does not start any candidate's name.
    That fits a candidate in contest 2, School District 1.
    {who}
    Practice is over. No vote was cast.
    Contest 1 of 3 is Mayor.
    Your last ranking was not understood, so there is no normalized line.
    Contest 2 of 3 is School District 1.
    Normalized line: 3>1
    Contest 3 of 3 is Council District 3.
    You have no ranking for this contest.
    """
  check_practice("mayor.txt schools.txt council.txt", input, heard, exit_code: 1)
}

test "moving and reviewing wait for an answer, and help tells of them" with scenarios {
  input = "1>2\nadd okafor\nhill>dan\nnext\nreview\nsam\nhelp\n"
  heard = """
    Everything you ranked would count.
    Your first choice is Jo Backus, number 1.
    Your second choice is Ann Ruiz, number 2.
    Normalized line: 1>2
    Nothing changed.
    "okafor" does not start any candidate's name.
    That fits a candidate in contest 2, Mayor.
    At rank 2, "dan" does not start any candidate's name.
    That fits a candidate in contest 2, Mayor.
    {who}
    Nothing changed. There is a question to answer first.
    At rank 2, "dan" does not start any candidate's name.
    That fits a candidate in contest 2, Mayor.
    {who}
    Nothing changed. There is a question to answer first.
    At rank 2, "dan" does not start any candidate's name.
    That fits a candidate in contest 2, Mayor.
    {who}
    1 entry would count, and 1 would not.
    Your first choice is Sam Hill, number 3.
    At rank 2, Sam Hill, number 3, would not count, because it repeats a candidate who already counts at an earlier rank.
    Normalized line: 3
    Type names or ballot numbers, best first, with a greater-than sign between them.
    The start of a first or last name is enough.
    An equals sign ties two candidates, and 0 skips a rank.
    On a number pad, type one digit for each rank, in a line like: 312.
    You can correct a ranking without retyping it. Names work in place of ballot numbers.
    To add a last choice, type a line like: add 3.
    To remove a candidate, type a line like: remove 3. For a whole rank: remove rank 2.
    To move or insert a candidate, type a line like: put 3 at rank 1.
    To swap two candidates, type a line like: swap 3 and 1.
    To replace a candidate, type a line like: change 3 to 1. For a whole rank: change rank 2 to 1.
    Type read to hear your ranking again, or undo to take back your last change.
    Type list for the candidates, rules for this contest's rules, or done to finish.
    Type next, back or a line like contest 2 to move, or review to hear the whole ballot.
    Practice is over. No vote was cast.
    Contest 1 of 3 is Council District 3.
    Normalized line: 3
    Contest 2 of 3 is Mayor.
    You have no ranking for this contest.
    Contest 3 of 3 is School District 1.
    You have no ranking for this contest.
    """
  check_practice("council.txt mayor.txt schools.txt", input, heard)
}

test "a whole ballot is ranked and reviewed" with scenarios {
  input = "mar>ben\nnext\nhill>back>ann\nNEXT\neve=linh\nnext\nreview\ndone\n"
  heard = """
    Everything you ranked would count.
    Your first choice is Maria Okafor, number 1.
    Your second choice is Ben Tran, number 2.
    Normalized line: 1>2
    Contest 2 of 3 is Council District 3.
    You have no ranking yet.
    Type names or ballot numbers, best first, with a greater-than sign between them.
    Everything you ranked would count.
    Your first choice is Sam Hill, number 3.
    Your second choice is Jo Backus, number 1.
    Your third choice is Ann Ruiz, number 2.
    Normalized line: 3>1>2
    Contest 3 of 3 is School District 1.
    The rules here are different.
    You may use up to 2 ranks.
    Ties are allowed, and the tied candidates share a choice.
    You have no ranking yet.
    Type names or ballot numbers, best first, with a greater-than sign between them.
    Everything you ranked would count.
    Your first choice is a tie between Linh To, number 1, and Eve Park, number 3.
    Normalized line: 1=3
    This is the last contest. Type review to hear the whole ballot.
    Contest 1 of 3 is Mayor.
    Everything you ranked would count.
    Your first choice is Maria Okafor, number 1.
    Your second choice is Ben Tran, number 2.
    Normalized line: 1>2
    Contest 2 of 3 is Council District 3.
    Everything you ranked would count.
    Your first choice is Sam Hill, number 3.
    Your second choice is Jo Backus, number 1.
    Your third choice is Ann Ruiz, number 2.
    Normalized line: 3>1>2
    Contest 3 of 3 is School District 1.
    Everything you ranked would count.
    Your first choice is a tie between Linh To, number 1, and Eve Park, number 3.
    Normalized line: 1=3
    Every contest would count in full.
    You are in contest 3, School District 1.
    Practice is over. No vote was cast.
    Contest 1 of 3 is Mayor.
    Normalized line: 1>2
    Contest 2 of 3 is Council District 3.
    Normalized line: 3>1>2
    Contest 3 of 3 is School District 1.
    Normalized line: 1=3
    """
  check_practice("mayor.txt council.txt schools.txt", input, heard)
}

test "the review sums up the contests that are blank or wouldn't count in full" with scenarios {
  input = "1>2=3\ncontest school\n0\nback\nreview\n"
  heard = """
    1 entry would count, and 2 would not.
    Your first choice is Maria Okafor, number 1.
    At rank 2, Ben Tran, number 2, would not count, because rank 2 is a tie, and this contest stops counting at a tie.
    At rank 2, Lee Novak, number 3, would not count, because rank 2 is a tie, and this contest stops counting at a tie.
    Normalized line: 1
    Contest 3 of 3 is School District 1.
    The rules here are different.
    You may use up to 2 ranks.
    Ties are allowed, and the tied candidates share a choice.
    You have no ranking yet.
    Type names or ballot numbers, best first, with a greater-than sign between them.
    Nothing would count, so this contest would be blank.
    Normalized line: 0
    Contest 2 of 3 is Council District 3.
    The rules here are different.
    You may use up to 5 ranks.
    Counting stops at a tie. Nobody in it or after it counts.
    You have no ranking yet.
    Type names or ballot numbers, best first, with a greater-than sign between them.
    Contest 1 of 3 is Mayor.
    1 entry would count, and 2 would not.
    Your first choice is Maria Okafor, number 1.
    At rank 2, Ben Tran, number 2, would not count, because rank 2 is a tie, and this contest stops counting at a tie.
    At rank 2, Lee Novak, number 3, would not count, because rank 2 is a tie, and this contest stops counting at a tie.
    Normalized line: 1
    Contest 2 of 3 is Council District 3.
    You have no ranking for this contest.
    Contest 3 of 3 is School District 1.
    Nothing would count, so this contest would be blank.
    Normalized line: 0
    Contest 1, Mayor, would not count in full.
    Contest 2, Council District 3, would be blank.
    Contest 3, School District 1, would be blank.
    You are in contest 2, Council District 3.
    Practice is over. No vote was cast.
    Contest 1 of 3 is Mayor.
    Normalized line: 1
    Contest 2 of 3 is Council District 3.
    You have no ranking for this contest.
    Contest 3 of 3 is School District 1.
    Normalized line: 0
    """
  check_practice("mayor.txt council.txt schools.txt", input, heard)
}

test "a file that is given twice is two contests" with scenarios {
  input = "ben\n\tNEXT \ncontest mayor\nnext 2\nundo\nlee\ncontest\t1\n"
  heard = """
    Everything you ranked would count.
    Your first choice is Ben Tran, number 2.
    Normalized line: 2
    Contest 2 of 2 is Mayor.
    You have no ranking yet.
    Type names or ballot numbers, best first, with a greater-than sign between them.
    Nothing changed.
    To go to a contest, type a line like: contest 2.
    Contest 1 of 2 is Mayor.
    Contest 2 of 2 is Mayor.
    At rank 1, "next 2" does not start any candidate's name. In a ranking, choices need a greater-than sign between them.
    {who}
    Undone.
    You have no ranking yet.
    Type names or ballot numbers, best first, with a greater-than sign between them.
    Everything you ranked would count.
    Your first choice is Lee Novak, number 3.
    Normalized line: 3
    Contest 1 of 2 is Mayor.
    Everything you ranked would count.
    Your first choice is Ben Tran, number 2.
    Normalized line: 2
    Practice is over. No vote was cast.
    Contest 1 of 2 is Mayor.
    Normalized line: 2
    Contest 2 of 2 is Mayor.
    Normalized line: 3
    """
  check_practice("mayor.txt mayor.txt", input, heard)
}
