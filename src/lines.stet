// Prepares a typed line, once, for all that reads it.
import unicode

pub type Line {
  pub readonly text: Text,                 // as it was typed, once it's tidied
  pub readonly command_words: List<Text>,  // in lowercase, or empty if it's plainly a ranking
}
  // With white space before a digit, a line has words, but the first can't be a command's.
  claim if @text.size > 0 and @text[0].is_digit() and @command_words.first() is some(word) {
    word.size > 0 and word[0].is_digit()
  }

pub fn Line.new(typed: Str) -> Line {
  claim result.text == tidy(typed)

  // A normalized line starts with a digit, and must never be taken for a command.
  claim if typed.size > 0 and typed[0].is_digit() { result.command_words.size == 0 }

  text = tidy(typed)
  if typed.get(0) is some(byte) and byte.is_digit() { return Line { text, command_words: [] } }
  Line { command_words: command_words_of(text), text }
}

// The text is tidy, so only ordinary spaces divide it. A sign after the first word makes a ranking,
// even if that word is just the "add" of Addison.
fn command_words_of(text: Str) -> List<Text> {
  claim if text.size > 0 and text[0].is_digit() and result.first() is some(word) {
    word.size > 0 and word[0].is_digit()
  }

  words = text.words().map(word => word.lower_ascii())
  if words.get(1) is some(next) and (next.starts_with(">") or next.starts_with("=")) { return [] }
  words
}

// A stray code makes its entry fit nobody. The down arrow sends ESC [ B, which mustn't pass for a b
// with some punctuation, and U+FFFD stands for a letter that was lost. The tab is the one control
// code that isn't stray, since a voter means a space by it, and so `tidy` makes it one.
fn is_stray_code(c: Char) -> Bool {
  c is '\u{0}'..='\u{1f}' | '\u{7f}'..='\u{9f}' | '\u{fffd}' and c != '\t'
}

pub fn has_stray_code(text: Str) -> Bool { text.char_list().any(c => is_stray_code(c)) }

// Some stray codes are white space to Unicode, so they would be trimmed off an entry or divide a
// command's words. U+FFFD does neither, is stray too, and is how any control code is quoted.
fn stand_in_for(c: Char) -> Char {
  claim c.is_space() or result == c

  if not c.is_space() { return c }
  if is_stray_code(c) { '\u{fffd}' } else { ' ' }
}

pub fn tidy(typed: Str) -> Text {
  claim result.char_list() == unicode.trim(typed).char_list().map(c => stand_in_for(c))

  // No reader of the line can treat one kind of white space differently from another.
  claim every c in result.char_list() { c == ' ' or not c.is_space() }

  var line = ""
  for c in unicode.trim(typed).chars { line.push_char(stand_in_for(c)) }
  line
}
