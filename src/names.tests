import ./samples

fn found(names: [Str], fragment: Str) -> List<Candidate> {
  matches(names.map(name => Name(name)), Name(fragment))
}

test "a fragment is the start of any word of a name" {
  names = ["Maria Okafor", "Ann Smith-Jones", "Omar Said"]
  expect found(names, "mar") == [1]
  expect found(names, "OKA") == [1]
  expect found(names, "jon") == [2]
  expect found(names, "s") == [2, 3]
  expect found(names, "kafor") == []
}

test "several words narrow it down, in order" {
  names = ["Mary J. Kim", "Mary Kimball", "Ann Bell", "Ann Adams"]
  expect found(names, "m j") == [1]
  expect found(names, "ann a") == [4]
  expect found(names, "mary kim") == [1, 2]
  expect found(names, "kim mary") == []
}

test "a joined fragment may begin at any word, but not inside one or after an apostrophe" {
  names = ["Ana De La Cruz", "Zoë O'Brien", "Brie Adams"]
  expect found(names, each("delacruz", "lac", "anad", "dela c", "d e-l.a", "ana cruz")) == [1]
  expect found(names, each("o brien", "zoeo", "o-b")) == [2]
  expect found(names, each("b", "brie")) == [3]
  expect found(names, each("elacruz", "anacruz", "delacruzz", "brien")) == []
}

test "no way of fitting is preferred" { expect found(["Ann Lee", "Al Green"], "a l") == [1, 2] }

test "a word may be left out at a break, and no word of the name is used twice" {
  names = ["Ana M. De La Cruz", "A B Bc"]
  expect found(names, each("ana delacruz", "anam lac", "an a d e cruz")) == [1]
  expect found(names, "a b c") == [2]
  expect found(names, each("anadelacruz", "dela la", "del lac", "ana ela")) == []
}

test "a name needs each of a fragment's separators, anywhere and any number of times" {
  names = ["Sam Hill, Jr.", "Sam Hill Jr", "Hill/Jones, Jr."]
  expect found(names, each("hill jr", "hill.jr")) == [1, 2, 3]
  expect found(names, each("hill, jr", "hill,,jr,")) == [1, 3]
  expect found(names, "hill/j,jr") == [3]
  expect found(names, each("sam/hill,jr", "hill;")) == []
}

test "a whole name still fits a longer one" {
  expect found(["Lee", "Leena"], "Lee") == [1, 2]
  expect found(["Ann Lee", "Ann Lee"], "Ann Lee") == [1, 2]
}

test "accents and apostrophes neither hide a name nor choose between two" {
  expect found(["José Díaz", "Joseph Wu"], each("jose", "josé", "jose\u{301}")) == [1, 2]
  expect found(["Zoë O’Brien", "Oba Eze"], each("obr", "o'br", "zoe")) == [1]
  expect found(["Łukasz Weiß"], "luk weiss") == [1]
}

test "how a name happens to be encoded doesn't choose between two" {
  apostrophe = each("`", "\u{b4}", "\u{2bf}")
  expect found(["Zoe O{apostrophe}Brien", "Pat Obregon"], "o'br") == [1, 2]
  expect found(["Zoe O'Brien", "Oscar Brien"], "o{apostrophe}brien") == [1]
  expect found(["Mari\u{200b}anne Fox", "Maria Okafor"], "maria") == [1, 2]
  expect found(["\u{a7aa}ana", "\u{266}anu"], "\u{266}an") == [1, 2]
}

fn words_around(middle: Str) -> Words { words_of("x{middle}y") }

test "case never changes a name's words, in any script" {
  for letter in samples.all_chars().filter(c => unicode.is_letter(c)) {
    expect words_around("{unicode.upper_char(letter)}") == words_around("{letter}")
    expect words_around("{unicode.lower_char(letter)}") == words_around("{letter}")
  }
}

test "no invisible character changes a name's words" {
  invisible = samples.all_chars().filter(c => unicode.is_default_ignorable(c))
  expect invisible.filter(c => words_around("{c}") != ["xy"]) == []
}

// The accent keys, quotation marks, primes and modifier letters that get used for an apostrophe.
const like_apostrophes = "'`\u{b4}\u{2018}\u{2019}\u{201b}\u{2032}\u{2035}\u{ff07}\u{ff40}"
  + "\u{2b9}\u{2bb}\u{2bc}\u{2bd}\u{2be}\u{2bf}\u{2c8}\u{2ca}\u{2cb}\u{a78b}\u{a78c}"
  + "\u{374}\u{384}\u{1fbd}\u{1fbf}\u{1fef}\u{1ffd}\u{55a}\u{5f3}"

test "no form of apostrophe changes a name's words" {
  expect like_apostrophes.char_list().filter(c => words_around("{c}") != ["xy"]) == []
}

test "other scripts work too" {
  names = ["Οδυσσέας", "किरण राव", "कमल", "王小明"]
  expect found(names, "ΟΔΥΣ") == [1]
  expect found(names, "कि") == [2]
  expect found(names, "王") == [4]
}

test "punctuation alone fits nobody, even a lone candidate" {
  expect found(["Ann"], each("", "?", "-", "'")) == []
}

// The rule of runs, against a plain model.

// Words that start and continue each other.
type Word = a | ab | abc | b | c

fn spelled(words: [Word]) -> List<Text> { words.map(word => "{word.name}") }

// Tries every first run, at every word of the name.
fn model_fits_in_runs(fragment: [Text], name: [Text]) -> Bool {
  if fragment.is_empty() { return true }
  for cut in 1..=fragment.size {
    run = fragment[..cut].join("")
    for first in 0..name.size {
      var reached = first
      while reached < name.size and name[first..=reached].join("").size < run.size { reached += 1 }
      if name[first..].join("").starts_with(run)
          and model_fits_in_runs(fragment[cut..], name[reached + 1..]) {
        return true
      }
    }
  }

  false
}

test "a fragment fits just when its words divide into runs" (fragment: [Word; 3], name: [Word; 5]) {
  typed = spelled(fragment[..each(1..=3)])
  full = spelled(name)
  expect fits(Name(typed.join(" ")), Name(full.join(" "))) == model_fits_in_runs(typed, full)
}

// Every name of up to `most` words, from a few that start and continue each other.
fn small_names(most: Size) -> List<Name> {
  var longest: List<Text> = [""], all = List<Name>()
  for _ in 0..most {
    longest = longest.flat_map(text => ["a", "ab", "b", "ba"].map(word => "{text} {word}"))
    all.append(longest.map(text => Name(text)))
  }

  all
}

test "a fragment fits just when its words divide into runs, for every small fragment and name" {
  fragments = small_names(3)
  for name in small_names(4) {
    for fragment in fragments {
      expect (fragment.text, name.text, fits(fragment, name))
        == (fragment.text, name.text, model_fits_in_runs(fragment.words, name.words))
    }
  }
}

// A word of a name, whether the voter types it, and whether with a space before each letter.
type Heard = (Word, Bool, [Bool; 3])

test "a name fits with any words left out, however the rest is spaced" (heard: List<Heard>) {
  var typed = ""
  for (word, is_typed, has_space) in heard {
    if not is_typed {
      typed.push(' ')
      continue
    }

    for at, letter in word.name.bytes {
      if has_space[at] { typed.push(' ') }
      typed.push_char(Char(letter))
    }
  }

  name = heard.map(((word, _, _)) => "{word.name}").join(" ")
  expect fits(Name(typed), Name(name)) == not typed.is_blank()
}

// What must always fit, whatever the rule is.

// Tries every way to pair the fragment's words with the name's.
fn model_fits_by_words(fragment: [Text], name: [Text]) -> Bool {
  if fragment.is_empty() { return true }
  for at, word in name {
    if word.starts_with(fragment[0]) and model_fits_by_words(fragment[1..], name[at + 1..]) {
      return true
    }
  }

  false
}

fn model_fits_joined(fragment: [Text], name: [Text]) -> Bool {
  for at in 0..name.size {
    if name[at..].join("").starts_with(fragment.join("")) { return true }
  }

  false
}

test "a fragment always fits if it does word by word, or joined up" (
  fragment: [Word; 3],
  name: [Word; 5],
) {
  typed = spelled(fragment[..each(1..=3)])
  full = spelled(name)
  if model_fits_by_words(typed, full) or model_fits_joined(typed, full) {
    expect fits(Name(typed.join(" ")), Name(full.join(" ")))
  }
}
