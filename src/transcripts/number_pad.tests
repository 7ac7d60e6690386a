// Whole conversations with lines of digits.
import server/scenarios
import ../main { check_practice }
import ../samples { who }

test "a line of digits is a ranking" with scenarios {
  input = "312\n"
  heard = """
    Everything you ranked would count.
    Your first choice is Lee Novak, number 3.
    Your second choice is Maria Okafor, number 1.
    Your third choice is Ben Tran, number 2.
    Normalized line: 3>1>2
    Practice is over. No vote was cast.
    Normalized line: 3>1>2
    """
  check_practice("mayor.txt", input, heard)
}

test "a 0 among the digits skips a rank" with scenarios {
  input = "301\n03\n1002\n00\n"
  heard = """
    Everything you ranked would count.
    Your first choice is Lee Novak, number 3.
    Your second choice is Maria Okafor, number 1, moved up from rank 3.
    Rank 2 is skipped.
    Normalized line: 3>1
    Everything you ranked would count.
    Your first choice is Lee Novak, number 3, moved up from rank 2.
    Rank 1 is skipped.
    Normalized line: 3
    1 entry would count, and 1 would not.
    Your first choice is Maria Okafor, number 1.
    Rank 2 is skipped.
    Rank 3 is skipped.
    At rank 4, Ben Tran, number 2, would not count, because ranks 2 and 3 are skipped, and this contest stops counting at two skipped ranks in a row.
    Normalized line: 1
    Nothing would count, so this contest would be blank.
    Normalized line: 0
    Practice is over. No vote was cast.
    Normalized line: 0
    """
  check_practice("mayor.txt", input, heard)
}

test "a doubled digit is a repeat, and a line of digits is one step for undo" with scenarios {
  input = "112345\n  21 \nundo\n"
  heard = """
    4 entries would count, and 2 would not.
    Your first choice is Maria Okafor, number 1.
    Your second choice is Ben Tran, number 2, moved up from rank 3.
    Your third choice is Lee Novak, number 3, moved up from rank 4.
    Your fourth choice is Dana Kim, number 4, moved up from rank 5.
    At rank 2, Maria Okafor, number 1, would not count, because it repeats a candidate who already counts at an earlier rank.
    At rank 6, Daniel Ruiz, number 5, would not count, because this contest has only 5 ranks.
    Normalized line: 1>2>3>4
    Everything you ranked would count.
    Your first choice is Ben Tran, number 2.
    Your second choice is Maria Okafor, number 1.
    Normalized line: 2>1
    Undone.
    4 entries would count, and 2 would not.
    Your first choice is Maria Okafor, number 1.
    Your second choice is Ben Tran, number 2, moved up from rank 3.
    Your third choice is Lee Novak, number 3, moved up from rank 4.
    Your fourth choice is Dana Kim, number 4, moved up from rank 5.
    At rank 2, Maria Okafor, number 1, would not count, because it repeats a candidate who already counts at an earlier rank.
    At rank 6, Daniel Ruiz, number 5, would not count, because this contest has only 5 ranks.
    Normalized line: 1>2>3>4
    Practice is over. No vote was cast.
    Normalized line: 1>2>3>4
    """
  check_practice("mayor.txt", input, heard)
}

test "a digit that's too high is asked about, and the answer is one number" with scenarios {
  input = "172\n45\n4\n96\n"
  heard = """
    At rank 2, "7" is not a ballot number. The highest is 5.
    {who}
    At rank 2, "45" is not a ballot number. The highest is 5.
    {who}
    Everything you ranked would count.
    Your first choice is Maria Okafor, number 1.
    Your second choice is Dana Kim, number 4.
    Your third choice is Ben Tran, number 2.
    Normalized line: 1>4>2
    At rank 1, "9" is not a ballot number. The highest is 5.
    {who}
    Practice is over. No vote was cast.
    Your last ranking was not understood, so there is no normalized line.
    """
  check_practice("mayor.txt", input, heard, exit_code: 1)
}

test "digits are one number in a correction, or beside a sign or a space" with scenarios {
  input = "21\nadd 34\nput 3 at rank 01\n31>2\nundo\n31 2\nundo\n"
  heard = """
    Everything you ranked would count.
    Your first choice is Ben Tran, number 2.
    Your second choice is Maria Okafor, number 1.
    Normalized line: 2>1
    Nothing changed.
    "34" is not a ballot number. The highest is 5.
    Everything you ranked would count.
    Your first choice is Lee Novak, number 3.
    Your second choice is Ben Tran, number 2.
    Your third choice is Maria Okafor, number 1.
    Normalized line: 3>2>1
    At rank 1, "31" is not a ballot number. The highest is 5.
    {who}
    Undone.
    Everything you ranked would count.
    Your first choice is Lee Novak, number 3.
    Your second choice is Ben Tran, number 2.
    Your third choice is Maria Okafor, number 1.
    Normalized line: 3>2>1
    At rank 1, "31 2" does not start any candidate's name. In a ranking, choices need a greater-than sign between them.
    {who}
    Undone.
    Everything you ranked would count.
    Your first choice is Lee Novak, number 3.
    Your second choice is Ben Tran, number 2.
    Your third choice is Maria Okafor, number 1.
    Normalized line: 3>2>1
    Practice is over. No vote was cast.
    Normalized line: 3>2>1
    """
  check_practice("mayor.txt", input, heard)
}

test "digits rank the current contest, and are one number after contest" with scenarios {
  input = "321\ncontest 02\n4412\n204\nreview\n"
  heard = """
    2 entries would count, and 1 would not.
    Your first choice is Eve Park, number 3.
    Your second choice is Omar Ruiz, number 2.
    At rank 3, Linh To, number 1, would not count, because this contest has only 2 ranks.
    Normalized line: 3>2
    Contest 2 of 2 is Auditor.
    The rules here are different.
    You may use as many ranks as you like.
    Counting stops at a skipped rank. Nobody after it counts.
    Counting stops at a rank that repeats a candidate. Nobody in it or after it counts.
    You have no ranking yet.
    Type names or ballot numbers, best first, with a greater-than sign between them.
    1 entry would count, and 3 would not.
    Your first choice is Uma Singh, number 4.
    At rank 2, Uma Singh, number 4, would not count, because rank 2 repeats a candidate, and this contest stops counting at a repeat.
    At rank 3, Ana Cole, number 1, would not count, because rank 2 repeats a candidate, and this contest stops counting at a repeat.
    At rank 4, Raj Patel, number 2, would not count, because rank 2 repeats a candidate, and this contest stops counting at a repeat.
    Normalized line: 4
    1 entry would count, and 1 would not.
    Your first choice is Raj Patel, number 2.
    Rank 2 is skipped.
    At rank 3, Uma Singh, number 4, would not count, because rank 2 is skipped, and this contest stops counting at a skipped rank.
    Normalized line: 2
    Contest 1 of 2 is School District 1.
    2 entries would count, and 1 would not.
    Your first choice is Eve Park, number 3.
    Your second choice is Omar Ruiz, number 2.
    At rank 3, Linh To, number 1, would not count, because this contest has only 2 ranks.
    Normalized line: 3>2
    Contest 2 of 2 is Auditor.
    1 entry would count, and 1 would not.
    Your first choice is Raj Patel, number 2.
    Rank 2 is skipped.
    At rank 3, Uma Singh, number 4, would not count, because rank 2 is skipped, and this contest stops counting at a skipped rank.
    Normalized line: 2
    Contest 1, School District 1, would not count in full.
    Contest 2, Auditor, would not count in full.
    You are in contest 2, Auditor.
    Practice is over. No vote was cast.
    Contest 1 of 2 is School District 1.
    Normalized line: 3>2
    Contest 2 of 2 is Auditor.
    Normalized line: 2
    """
  check_practice("schools.txt auditor.txt", input, heard)
}

test "with twelve candidates, a ballot number is that candidate and other digits are ranks"
    with scenarios {
  input = "12\n13\n120\n12>11>10>9>8>7>6>5>4>3>2>1\n"
  heard = """
    Everything you ranked would count.
    Your first choice is Dec, number 12.
    Normalized line: 12
    Everything you ranked would count.
    Your first choice is Jan, number 1.
    Your second choice is Mar, number 3.
    Normalized line: 1>3
    Everything you ranked would count.
    Your first choice is Jan, number 1.
    Your second choice is Feb, number 2.
    Normalized line: 1>2
    Everything you ranked would count.
    Your first choice is Dec, number 12.
    Your second choice is Nov, number 11.
    Your third choice is Oct, number 10.
    Your fourth choice is Sep, number 9.
    Your fifth choice is Aug, number 8.
    Your sixth choice is Jul, number 7.
    Your seventh choice is Jun, number 6.
    Your eighth choice is May, number 5.
    Your ninth choice is Apr, number 4.
    Your tenth choice is Mar, number 3.
    Your 11th choice is Feb, number 2.
    Your 12th choice is Jan, number 1.
    Normalized line: 12>11>10>9>8>7>6>5>4>3>2>1
    Practice is over. No vote was cast.
    Normalized line: 12>11>10>9>8>7>6>5>4>3>2>1
    """
  check_practice("months.txt", input, heard)
}
