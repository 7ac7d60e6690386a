// Whole conversations with corrections.
import server/scenarios
import ../main { check_practice }
import ../samples { who }

test "a correction finds a name without its spaces, and refuses one that sounds like two"
    with scenarios {
  input = "4>kim\n7\nadd delacruz\nadd maryann\n"
  heard = """
    At rank 2, "kim" fits 2 candidates: Lee Kim, number 5, and Dana Kim, number 7.
    {who}
    Everything you ranked would count.
    Your first choice is Brie Adams, number 4.
    Your second choice is Dana Kim, number 7.
    Normalized line: 4>7
    Everything you ranked would count.
    Your first choice is Brie Adams, number 4.
    Your second choice is Dana Kim, number 7.
    Your third choice is Ana De La Cruz, number 8.
    Normalized line: 4>7>8
    Nothing changed.
    "maryann" fits 2 candidates: Mary-Ann Cole, number 1, and Maryanne Fox, number 2.
    Type the whole correction again, with a ballot number in place of that name. A number alone would start a new ranking.
    Practice is over. No vote was cast.
    Normalized line: 4>7>8
    """
  check_practice("board.txt", input, heard)
}

test "a correction with an unclear name says what to type, since it asks no question"
    with scenarios {
  input = "1>2\nadd dan\nadd 9\nswap 1 and dan\nadd 4\n"
  heard = """
    Everything you ranked would count.
    Your first choice is Maria Okafor, number 1.
    Your second choice is Ben Tran, number 2.
    Normalized line: 1>2
    Nothing changed.
    "dan" fits 2 candidates: Dana Kim, number 4, and Daniel Ruiz, number 5.
    Type the whole correction again, with a ballot number in place of that name. A number alone would start a new ranking.
    Nothing changed.
    "9" is not a ballot number. The highest is 6.
    Nothing changed.
    "dan" fits 2 candidates: Dana Kim, number 4, and Daniel Ruiz, number 5.
    Type the whole correction again, with a ballot number in place of that name. A number alone would start a new ranking.
    Everything you ranked would count.
    Your first choice is Maria Okafor, number 1.
    Your second choice is Ben Tran, number 2.
    Your third choice is Dana Kim, number 4.
    Normalized line: 1>2>4
    Practice is over. No vote was cast.
    Normalized line: 1>2>4
    """
  check_practice("willow-creek.txt", input, heard)
}

test "put fills a skipped rank, and pushes nothing down" with scenarios {
  input = "1>>3>4>5\nput 2 at rank 2\nundo\nput daniel at rank 2\nput 2 at rank 2\n"
  heard = """
    Everything you ranked would count.
    Your first choice is Maria Okafor, number 1.
    Your second choice is Lee Novak, number 3, moved up from rank 3.
    Your third choice is Dana Kim, number 4, moved up from rank 4.
    Your fourth choice is Daniel Ruiz, number 5, moved up from rank 5.
    Rank 2 is skipped.
    Normalized line: 1>3>4>5
    Everything you ranked would count.
    Your first choice is Maria Okafor, number 1.
    Your second choice is Ben Tran, number 2.
    Your third choice is Lee Novak, number 3.
    Your fourth choice is Dana Kim, number 4.
    Your fifth choice is Daniel Ruiz, number 5.
    Normalized line: 1>2>3>4>5
    Undone.
    Everything you ranked would count.
    Your first choice is Maria Okafor, number 1.
    Your second choice is Lee Novak, number 3, moved up from rank 3.
    Your third choice is Dana Kim, number 4, moved up from rank 4.
    Your fourth choice is Daniel Ruiz, number 5, moved up from rank 5.
    Rank 2 is skipped.
    Normalized line: 1>3>4>5
    Everything you ranked would count.
    Your first choice is Maria Okafor, number 1.
    Your second choice is Daniel Ruiz, number 5.
    Your third choice is Lee Novak, number 3.
    Your fourth choice is Dana Kim, number 4.
    Normalized line: 1>5>3>4
    Everything you ranked would count.
    Your first choice is Maria Okafor, number 1.
    Your second choice is Ben Tran, number 2.
    Your third choice is Daniel Ruiz, number 5.
    Your fourth choice is Lee Novak, number 3.
    Your fifth choice is Dana Kim, number 4.
    Normalized line: 1>2>5>3>4
    Practice is over. No vote was cast.
    Normalized line: 1>2>5>3>4
    """
  check_practice("willow-creek.txt", input, heard)
}

test "put fills a skipped rank after leaving a tie, but not after closing up an earlier rank"
    with scenarios {
  input = "1=2>>3\nput 2 at rank 2\n1>2>>4\nput 2 at rank 2\nput 1 at rank 3\nput 3 at rank 2\n"
  heard = """
    2 entries would count, and 1 would not.
    Your first choice is a tie between Mary-Ann J. Cole, number 1, and Maryann Coleman, number 2.
    Rank 2 is skipped.
    At rank 3, Ana M. De La Cruz, number 3, would not count, because rank 2 is skipped, and this contest stops counting at a skipped rank.
    Normalized line: 1=2
    Everything you ranked would count.
    Your first choice is Mary-Ann J. Cole, number 1.
    Your second choice is Maryann Coleman, number 2.
    Your third choice is Ana M. De La Cruz, number 3.
    Normalized line: 1>2>3
    2 entries would count, and 1 would not.
    Your first choice is Mary-Ann J. Cole, number 1.
    Your second choice is Maryann Coleman, number 2.
    Rank 3 is skipped.
    At rank 4, John A. McDonald, number 4, would not count, because rank 3 is skipped, and this contest stops counting at a skipped rank.
    Normalized line: 1>2
    2 entries would count, and 1 would not.
    Your first choice is Mary-Ann J. Cole, number 1.
    Your second choice is Maryann Coleman, number 2.
    Rank 3 is skipped.
    At rank 4, John A. McDonald, number 4, would not count, because rank 3 is skipped, and this contest stops counting at a skipped rank.
    Normalized line: 1>2
    1 entry would count, and 2 would not.
    Your first choice is Maryann Coleman, number 2.
    Rank 2 is skipped.
    At rank 3, Mary-Ann J. Cole, number 1, would not count, because rank 2 is skipped, and this contest stops counting at a skipped rank.
    At rank 4, John A. McDonald, number 4, would not count, because rank 2 is skipped, and this contest stops counting at a skipped rank.
    Normalized line: 2
    Everything you ranked would count.
    Your first choice is Maryann Coleman, number 2.
    Your second choice is Ana M. De La Cruz, number 3.
    Your third choice is Mary-Ann J. Cole, number 1.
    Your fourth choice is John A. McDonald, number 4.
    Normalized line: 2>3>1>4
    Practice is over. No vote was cast.
    Normalized line: 2>3>1>4
    """
  check_practice("clerk.txt", input, heard)
}

test "swap, change and remove are each read back" with scenarios {
  input =
    "1>2>3>4\nswap mar and kim\nchange ben to ruiz\nremove lee\nchange rank 2 to 0\nremove rank 2\n"
  heard = """
    Everything you ranked would count.
    Your first choice is Maria Okafor, number 1.
    Your second choice is Ben Tran, number 2.
    Your third choice is Lee Novak, number 3.
    Your fourth choice is Dana Kim, number 4.
    Normalized line: 1>2>3>4
    Everything you ranked would count.
    Your first choice is Dana Kim, number 4.
    Your second choice is Ben Tran, number 2.
    Your third choice is Lee Novak, number 3.
    Your fourth choice is Maria Okafor, number 1.
    Normalized line: 4>2>3>1
    Everything you ranked would count.
    Your first choice is Dana Kim, number 4.
    Your second choice is Daniel Ruiz, number 5.
    Your third choice is Lee Novak, number 3.
    Your fourth choice is Maria Okafor, number 1.
    Normalized line: 4>5>3>1
    Everything you ranked would count.
    Your first choice is Dana Kim, number 4.
    Your second choice is Daniel Ruiz, number 5.
    Your third choice is Maria Okafor, number 1.
    Normalized line: 4>5>1
    Everything you ranked would count.
    Your first choice is Dana Kim, number 4.
    Your second choice is Maria Okafor, number 1, moved up from rank 3.
    Rank 2 is skipped.
    Normalized line: 4>1
    Everything you ranked would count.
    Your first choice is Dana Kim, number 4.
    Your second choice is Maria Okafor, number 1.
    Normalized line: 4>1
    Practice is over. No vote was cast.
    Normalized line: 4>1
    """
  check_practice("mayor.txt", input, heard)
}

test "each refused correction says why, and leaves the ranking alone" with scenarios {
  input = "remove rank 1\n1\nremove rank 2\nadd 2\nput 3 at rank 4\nremove lee\nswap 1 2\nadd zed\n1>dan\nremove 1\nundo\n"
  heard = """
    Nothing changed.
    Your ranking has no ranks yet.
    Everything you ranked would count.
    Your first choice is Maria Okafor, number 1.
    Normalized line: 1
    Nothing changed.
    For that change, the rank must be 1.
    Everything you ranked would count.
    Your first choice is Maria Okafor, number 1.
    Your second choice is Ben Tran, number 2.
    Normalized line: 1>2
    Nothing changed.
    For that change, the rank must be from 1 to 3.
    Nothing changed.
    Lee Novak, number 3, is not in your ranking.
    Nothing changed.
    To swap two candidates, type a line like: swap 3 and 1.
    Nothing changed.
    "zed" does not start any candidate's name.
    At rank 2, "dan" fits 2 candidates: Dana Kim, number 4, and Daniel Ruiz, number 5.
    {who}
    Nothing changed. There is a question to answer first.
    At rank 2, "dan" fits 2 candidates: Dana Kim, number 4, and Daniel Ruiz, number 5.
    {who}
    Undone.
    Everything you ranked would count.
    Your first choice is Maria Okafor, number 1.
    Your second choice is Ben Tran, number 2.
    Normalized line: 1>2
    Practice is over. No vote was cast.
    Normalized line: 1>2
    """
  check_practice("mayor.txt", input, heard)
}
