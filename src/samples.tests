// Samples and checks that several modules' tests share.
import unicode
import ./contest { Contest }
import ./counting { Ballot, Candidate, Rules }
import ./names { Name }

pub const lenient = Rules { ties: :allow, gaps: :ignore, repeats: :ignore }

// A contest with any number of candidates.
pub fn crowd(size: Size, rules: Rules = lenient) -> Contest {
  Contest { title: "Council", rules, candidates: List.filled(size, Name("Ann")) }
}

// A contest file whose names sound alike, share words, or have punctuation.
pub const board_file = """
  contest: Library Board
  ties: allow
  skipped ranks: ignore
  repeats: ignore
  candidate: Mary-Ann Cole
  candidate: Maryanne Fox
  candidate: Zoë O'Brien
  candidate: Brie Adams
  candidate: Lee Kim
  candidate: Lee Novak
  candidate: Dana Kim
  candidate: Ana De La Cruz
  candidate: Sam Hill, Jr.
  """

// The three contests of a ballot. Each has a Ruiz, and only the last has different rules. In the
// first, "dan" fits both 4 and 5.
pub const mayor_file = """
  contest: Mayor
  ties: stop
  skipped ranks: stop at two
  repeats: ignore
  ranks: 5
  candidate: Maria Okafor
  candidate: Ben Tran
  candidate: Lee Novak
  candidate: Dana Kim
  candidate: Daniel Ruiz
  """

pub const council_file = """
  contest: Council District 3
  ties: stop
  skipped ranks: stop at two
  repeats: ignore
  ranks: 5
  candidate: Jo Backus
  candidate: Ann Ruiz
  candidate: Sam Hill
  """

pub const schools_file = """
  contest: School District 1
  ties: allow
  skipped ranks: stop at two
  repeats: ignore
  ranks: 2
  candidate: Linh To
  candidate: Omar Ruiz
  candidate: Eve Park
  """

pub fn parsed(file: Str) -> Contest {
  contest.parse(file) catch _ { panic("a sample is wrong") }
}

pub fn mayor() -> Contest { parsed(mayor_file) }

pub fn mayor_under(rules: Rules) -> Contest { Contest { ..mayor(), rules } }

// A ballot number that a test draws, in a contest with `size` candidates.
pub type OnRoster<size> = Int where 1 <= it <= size

pub fn ballot_of<size>(rows: [List<OnRoster<size>>]) -> Ballot {
  rows.map(row => row.map(number => Candidate(number)))
}

// The last sentence of every question.
pub const who = "Who do you mean? Type a ballot number or a name, 0 for nobody, or undo to cancel."

// Every character that Unicode defines, less the rare ideographs, which are all alike here.
pub fn all_chars() -> List<Char> {
  var chars = List<Char>()
  for (first, last) in [(0, 0x1ffff), (0xe0000, 0xe01ff)] {
    for code in first..=last {
      c = Char.of(u32(code)) else continue
      if unicode.category(c) is not :unassigned | :private_use { chars.push(c) }
    }
  }

  chars
}

// The contest file and the questions rely on `is_unsafe_to_print`, so this lists the codes too.
pub fn is_speakable(sentence: Str) -> Bool {
  not sentence.is_blank() and sentence.char_list().all(c => {
    code = Int(c)
    not c.is_unsafe_to_print()
      and code is not 0..=0x1f | 0x7f..=0x9f | 0x2028..=0x202e | 0x2066..=0x2069
  })
}

pub fn are_speakable(sentences: [Text]) -> Bool {
  sentences.all(sentence => is_speakable(sentence))
}
