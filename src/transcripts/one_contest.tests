// Whole conversations in one contest: readbacks, answers and requests.
import server/scenarios
import ../main { check_practice }
import ../samples { who }

test "reads back the spec's example" with scenarios {
  input = "mar>2>lee=kim" + each("", "\n", "\r\n\n")
  heard = """
    2 entries would count, and 2 would not.
    Your first choice is Maria Okafor, number 1.
    Your second choice is Ben Tran, number 2.
    At rank 3, Lee Novak, number 3, would not count, because rank 3 is a tie, and this contest stops counting at a tie.
    At rank 3, Dana Kim, number 4, would not count, because rank 3 is a tie, and this contest stops counting at a tie.
    Normalized line: 1>2
    Practice is over. No vote was cast.
    Normalized line: 1>2
    """
  check_practice("willow-creek.txt", input, heard)
}

test "a tie typed at a question is announced as a new ranking" with scenarios {
  input = "fox>kim>brie\n5=7\n"
  heard = """
    At rank 2, "kim" fits 2 candidates: Lee Kim, number 5, and Dana Kim, number 7.
    {who}
    A tie cannot answer a question, so this is a new ranking.
    Everything you ranked would count.
    Your first choice is a tie between Lee Kim, number 5, and Dana Kim, number 7.
    Normalized line: 5=7
    Practice is over. No vote was cast.
    Normalized line: 5=7
    """
  check_practice("board.txt", input, heard)
}

test "help tells of the number pad" with scenarios {
  heard = """
    Type names or ballot numbers, best first, with a greater-than sign between them.
    The start of a first or last name is enough.
    An equals sign ties two candidates, and 0 skips a rank.
    On a number pad, type one digit for each rank, in a line like: 312.
    You can correct a ranking without retyping it. Names work in place of ballot numbers.
    To add a last choice, type a line like: add 3.
    To remove a candidate, type a line like: remove 3. For a whole rank: remove rank 2.
    To move or insert a candidate, type a line like: put 3 at rank 1.
    To swap two candidates, type a line like: swap 3 and 1.
    To replace a candidate, type a line like: change 3 to 1. For a whole rank: change rank 2 to 1.
    Type read to hear your ranking again, or undo to take back your last change.
    Type list for the candidates, rules for this contest's rules, or done to finish.
    Everything you ranked would count.
    Your first choice is Ann Ruiz, number 2.
    Your second choice is Sam Hill, number 3.
    Normalized line: 2>3
    Practice is over. No vote was cast.
    Normalized line: 2>3
    """
  check_practice("council.txt", "help\n23\n", heard)
}

test "with one contest, the words for moving are just names" with scenarios {
  input = "back\nreview\n"
  heard = """
    Everything you ranked would count.
    Your first choice is Jo Backus, number 1.
    Normalized line: 1
    At rank 1, "review" does not start any candidate's name.
    {who}
    Practice is over. No vote was cast.
    Your last ranking was not understood, so there is no normalized line.
    """
  check_practice("council.txt", input, heard, exit_code: 1)
}

test "list, rules, read and undo need no ranking, and nothing is read after quit" with scenarios {
  input = "list\n\nRULES\nread\nundo\nquit\n1\n"
  heard = """
    This contest has 3 candidates.
    Number 1 is Ana Cole.
    Number 2 is Raj Patel.
    Number 3 is Tom Fox.
    You may use as many ranks as you like.
    A tie is passed over. Nobody in it counts at that rank, but later ranks still count.
    A skipped rank is passed over, and later choices move up.
    Counting stops at a rank that repeats a candidate. Nobody in it or after it counts.
    You have no ranking yet.
    Type names or ballot numbers, best first, with a greater-than sign between them.
    There is nothing to undo.
    Practice is over. No vote was cast.
    """
  check_practice("parks.txt", input, heard)
}

test "a step that changes nothing is no step for undo" with scenarios {
  input = "1>2\n1>2>dan\n0\n1>2>3\nput 3 at rank 3\nundo\nundo\n"
  heard = """
    Everything you ranked would count.
    Your first choice is Maria Okafor, number 1.
    Your second choice is Ben Tran, number 2.
    Normalized line: 1>2
    At rank 3, "dan" fits 2 candidates: Dana Kim, number 4, and Daniel Ruiz, number 5.
    {who}
    Everything you ranked would count.
    Your first choice is Maria Okafor, number 1.
    Your second choice is Ben Tran, number 2.
    Normalized line: 1>2
    Everything you ranked would count.
    Your first choice is Maria Okafor, number 1.
    Your second choice is Ben Tran, number 2.
    Your third choice is Lee Novak, number 3.
    Normalized line: 1>2>3
    Everything you ranked would count.
    Your first choice is Maria Okafor, number 1.
    Your second choice is Ben Tran, number 2.
    Your third choice is Lee Novak, number 3.
    Normalized line: 1>2>3
    Undone.
    Everything you ranked would count.
    Your first choice is Maria Okafor, number 1.
    Your second choice is Ben Tran, number 2.
    Normalized line: 1>2
    Undone.
    You have no ranking yet.
    Type names or ballot numbers, best first, with a greater-than sign between them.
    Practice is over. No vote was cast.
    """
  check_practice("mayor.txt", input, heard)
}

test "a tie that is passed over makes no repeat, and a doubled mark counts once" with scenarios {
  input = "1=2>1>3=3\n"
  heard = """
    2 entries would count, and 3 would not.
    Your first choice is Ana Cole, number 1, moved up from rank 2.
    Your second choice is Tom Fox, number 3, moved up from rank 3.
    At rank 1, Ana Cole, number 1, would not count, because that rank is a tie, and this contest passes over ties.
    At rank 1, Raj Patel, number 2, would not count, because that rank is a tie, and this contest passes over ties.
    At rank 3, Tom Fox, number 3, would not count, because it repeats a candidate who already counts at the same rank.
    Normalized line: 1>3
    Practice is over. No vote was cast.
    Normalized line: 1>3
    """
  check_practice("parks.txt", input, heard)
}
