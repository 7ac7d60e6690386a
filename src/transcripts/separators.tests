// Whole conversations with a wrong sign, white space or a control code in a line.
import server/scenarios
import ../main { check_practice }
import ../samples { who }

test "two choices with a comma between them aren't taken for one" with scenarios {
  input = "lee,kim\n"
  heard = """
    At rank 1, "lee,kim" does not start any candidate's name. In a ranking, choices need a greater-than sign between them.
    {who}
    Practice is over. No vote was cast.
    Your last ranking was not understood, so there is no normalized line.
    """
  check_practice("board.txt", input, heard, exit_code: 1)
}

test "a wrong separator is asked about in an answer too, unless the name has it" with scenarios {
  input = "hill, jr>lee<kim\nlee;kim\nlee/kim\nlee kim\n"
  heard = """
    At rank 2, "lee<kim" does not start any candidate's name. In a ranking, choices need a greater-than sign between them.
    {who}
    At rank 2, "lee;kim" does not start any candidate's name. In a ranking, choices need a greater-than sign between them.
    {who}
    At rank 2, "lee/kim" does not start any candidate's name. In a ranking, choices need a greater-than sign between them.
    {who}
    Everything you ranked would count.
    Your first choice is Sam Hill, Jr., number 9.
    Your second choice is Lee Kim, number 5.
    Normalized line: 9>5
    Practice is over. No vote was cast.
    Normalized line: 9>5
    """
  check_practice("board.txt", input, heard)
}

test "a correction refuses a wrong separator, and a tie at a question may raise another"
    with scenarios {
  input = "4\nadd lee/kim\nkim\nfox=kim\n7\n"
  heard = """
    Everything you ranked would count.
    Your first choice is Brie Adams, number 4.
    Normalized line: 4
    Nothing changed.
    "lee/kim" does not start any candidate's name. In a ranking, choices need a greater-than sign between them.
    At rank 1, "kim" fits 2 candidates: Lee Kim, number 5, and Dana Kim, number 7.
    {who}
    A tie cannot answer a question, so this is a new ranking.
    At rank 1, "kim" fits 2 candidates: Lee Kim, number 5, and Dana Kim, number 7.
    {who}
    Everything you ranked would count.
    Your first choice is a tie between Maryanne Fox, number 2, and Dana Kim, number 7.
    Normalized line: 2=7
    Practice is over. No vote was cast.
    Normalized line: 2=7
    """
  check_practice("board.txt", input, heard)
}

test "a tab or another kind of space is heard as an ordinary one" with scenarios {
  input = "mar\tben\n3\t1\t2\nmar\u{a0}ben\nmaria\tokafor\nadd\u{3000}ben\n"
  heard = """
    At rank 1, "mar ben" does not start any candidate's name. In a ranking, choices need a greater-than sign between them.
    {who}
    At rank 1, "3 1 2" does not start any candidate's name. In a ranking, choices need a greater-than sign between them.
    {who}
    At rank 1, "mar ben" does not start any candidate's name. In a ranking, choices need a greater-than sign between them.
    {who}
    Everything you ranked would count.
    Your first choice is Maria Okafor, number 1.
    Normalized line: 1
    Everything you ranked would count.
    Your first choice is Maria Okafor, number 1.
    Your second choice is Ben Tran, number 2.
    Normalized line: 1>2
    Practice is over. No vote was cast.
    Normalized line: 1>2
    """
  check_practice("willow-creek.txt", input, heard)
}

test "a control code that Unicode calls white space is ignored only at the ends of a line"
    with scenarios {
  input = "ma\u{c}ria\n1\r\nadd be\u{b}n\ncontest sch\u{85}ool\n2\r>3\n\u{c}2\n"
  heard = """
    At rank 1, "ma\u{fffd}ria" does not start any candidate's name.
    {who}
    Everything you ranked would count.
    Your first choice is Maria Okafor, number 1.
    Normalized line: 1
    Nothing changed.
    "be\u{fffd}n" does not start any candidate's name.
    Nothing changed.
    To go to a contest, type a line like: contest 2.
    Contest 1 of 2 is Mayor of Willow Creek.
    Contest 2 of 2 is School Board.
    At rank 1, "2\u{fffd}" does not start any candidate's name.
    {who}
    Everything you ranked would count.
    Your first choice is Ben Tran, number 2.
    Your second choice is Lee Novak, number 3.
    Normalized line: 2>3
    Practice is over. No vote was cast.
    Contest 1 of 2 is Mayor of Willow Creek.
    Normalized line: 2>3
    Contest 2 of 2 is School Board.
    You have no ranking for this contest.
    """
  check_practice("willow-creek.txt willow-creek-schools.txt", input, heard)
}
