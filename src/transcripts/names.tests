// Whole conversations about what fits a name.
import server/scenarios
import ../main { check_practice }
import ../samples { who }

test "a name typed without its hyphen is asked about if it sounds like another" with scenarios {
  input = "maryann\n1\n"
  heard = """
    At rank 1, "maryann" fits 2 candidates: Mary-Ann Cole, number 1, and Maryanne Fox, number 2.
    {who}
    Everything you ranked would count.
    Your first choice is Mary-Ann Cole, number 1.
    Normalized line: 1
    Practice is over. No vote was cast.
    Normalized line: 1
    """
  check_practice("board.txt", input, heard)
}

test "a name typed with an extra space is asked about if it sounds like another" with scenarios {
  input = "mary ann>brie\nfox\n"
  heard = """
    At rank 1, "mary ann" fits 2 candidates: Mary-Ann Cole, number 1, and Maryanne Fox, number 2.
    {who}
    Everything you ranked would count.
    Your first choice is Maryanne Fox, number 2.
    Your second choice is Brie Adams, number 4.
    Normalized line: 2>4
    Practice is over. No vote was cast.
    Normalized line: 2>4
    """
  check_practice("board.txt", input, heard)
}

test "spaces don't hide a name, and an apostrophe starts no word" with scenarios {
  input = "o brien>delacruz>b>maryanncole\n"
  heard = """
    Everything you ranked would count.
    Your first choice is Zoë O'Brien, number 3.
    Your second choice is Ana De La Cruz, number 8.
    Your third choice is Brie Adams, number 4.
    Your fourth choice is Mary-Ann Cole, number 1.
    Normalized line: 3>8>4>1
    Practice is over. No vote was cast.
    Normalized line: 3>8>4>1
    """
  check_practice("board.txt", input, heard)
}

test "a name without its middle initial is asked about if it sounds like another" with scenarios {
  input = "maryann cole>ana delacruz>john mc donald\n1\n"
  heard = """
    At rank 1, "maryann cole" fits 2 candidates: Mary-Ann J. Cole, number 1, and Maryann Coleman, number 2.
    {who}
    Everything you ranked would count.
    Your first choice is Mary-Ann J. Cole, number 1.
    Your second choice is Ana M. De La Cruz, number 3.
    Your third choice is John A. McDonald, number 4.
    Normalized line: 1>3>4
    Practice is over. No vote was cast.
    Normalized line: 1>3>4
    """
  check_practice("clerk.txt", input, heard)
}

test "a fragment needs a break where it leaves a word out, and keeps the name's order"
    with scenarios {
  input = "anadelacruz\ndelacruz ana\nmaryann ann\nana dela\nadd jo mc don\nadd maryann cole\n"
  heard = """
    At rank 1, "anadelacruz" does not start any candidate's name.
    {who}
    At rank 1, "delacruz ana" does not start any candidate's name. In a ranking, choices need a greater-than sign between them.
    {who}
    At rank 1, "maryann ann" does not start any candidate's name. In a ranking, choices need a greater-than sign between them.
    {who}
    Everything you ranked would count.
    Your first choice is Ana M. De La Cruz, number 3.
    Normalized line: 3
    Everything you ranked would count.
    Your first choice is Ana M. De La Cruz, number 3.
    Your second choice is John A. McDonald, number 4.
    Normalized line: 3>4
    Nothing changed.
    "maryann cole" fits 2 candidates: Mary-Ann J. Cole, number 1, and Maryann Coleman, number 2.
    Type the whole correction again, with a ballot number in place of that name. A number alone would start a new ranking.
    Practice is over. No vote was cast.
    Normalized line: 3>4
    """
  check_practice("clerk.txt", input, heard)
}
