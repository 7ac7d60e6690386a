import ./samples

test "a number with a slip in it isn't taken for the digits in a name" {
  options = ["Option 3", "Plan 2030", "No change"].map(name => Name(name))
  expect identify(options, each("3.", "#2", "-3", "\u{ff12}", "3\u{200b}")) fails :no_such_name
  expect identify(options, "3") == some(3)
  expect identify(options, "opt 3") == some(1)
}

fn meaning(candidates: [Name], entry: Str) -> Text {
  mark = identify(candidates, entry) catch doubt { return "{doubt}" }
  "{mark else 0}"
}

test "what an entry with no letter means never depends on the names" {
  with_digits = [Name("Plan 2"), Name("Plan 10 3 4 \u{662}")]
  without = [Name("Ann"), Name("Bo")]
  for c in samples.all_chars() {
    if unicode.nfkc("{c}").char_list().any(part => unicode.is_letter(part)) { continue }
    for entry in ["{c}", "2{c}", "{c}2", "3{c}4"] {
      expect (entry, meaning(with_digits, entry)) == (entry, meaning(without, entry))
    }
  }
}

table Sound  | text: Str {
  a          | "a"
  capital_a  | "A"
  accented   | "é"
  b          | "b"
  digit      | "3"
  ideograph  | "王"
  apostrophe | "'"
  stop       | "."
  comma      | ","
}

table Gap  | text: Str {
  closed   | ""
  space    | " "
  hyphen   | "-"
  wide     | " - "
  unbroken | "\u{a0}\u{2011}"
}

// The same sounds, each with its gap in one name, in another name, and as typed.
type Sounds = List<(Sound, [Gap; 3])>

test "a whole name fits however it's spaced, and is asked about if another sounds the same" (
  sounds: Sounds,
  letter_at: u8,
) {
  spellings = [0, 1, 2].map(way => {
    var pieces = sounds.map(((sound, gaps)) => gaps[way].text + sound.text)
    pieces.insert(Int(letter_at) % (pieces.size + 1), "x")
    pieces.join("")
  })

  [one, other, typed] = spellings else panic("there are three")
  expect identify([Name("Zed"), Name(one)], typed) == some(2)
  expect identify([Name(one), Name("Zed {other}ne")], typed) fails :several([1, 2])
}

test "a space or a hyphen beside a letter never hides a name, in any script" {
  for c in samples.all_chars().filter(c => unicode.is_letter(c)) {
    expect meaning([Name("x{c}y")], "x {c}-y") == "1"
    expect meaning([Name("x-{c} y")], "x{c}y") == "1"
  }
}

// What a character is with its form dropped, and with the Arabic and ideographic signs as Latin
// ones.
fn plain_sign(c: Char) -> Text {
  unicode.nfkc("{c}").replace("\u{60c}", ",").replace("\u{3001}", ",").replace("\u{61b}", ";")
}

// Some symbols stand for parts of words: letters, digits, or marks such as kana's voicing marks.
fn is_spelled(c: Char) -> Bool {
  unicode.is_letter(c)
    or unicode.is_digit(c)
    or unicode.category(c) is :spacing_mark
    or c is '\u{3099}' | '\u{309a}'
}

test "a comma, semicolon, slash or less-than sign needs a name that has it, and no other sign does" {
  signs = [",", ";", "/", "<"]
  kims = signs.map(sign => Name("Lee{sign} Kim")) + [Name("Lee Kim")]
  for c in samples.all_chars().filter(c => unicode.is_punctuation_or_symbol(c)) {
    entry = "lee{c}kim"
    if signs.find_where(sign => sign == plain_sign(c)) is some(at) {
      expect (entry, meaning(kims, entry)) == (entry, "{at + 1}")
      expect meaning([Name("Lee{c}Kim")], "lee{signs[at]}kim") == "1"
    } else if c != '\u{fffd}' and not plain_sign(c).char_list().any(part => is_spelled(part)) {
      expect (entry, meaning(kims, entry)) == (entry, "several([1, 2, 3, 4, 5])")
    }
  }
}
