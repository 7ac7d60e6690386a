// Prepares a typed line, once, for all that reads it.
import unicode

pub type Line {
  pub readonly text: Text,               // as it was typed, once it's tidied
  pub readonly lowercase: Text,          // for finding commands
  pub readonly starts_with_digit: Bool,  // before it's tidied, as a normalized line does
}
  claim @lowercase == @text.lower_ascii()

pub fn Line.new(typed: Str) -> Line {
  claim result.text == tidy(typed)
  claim result.starts_with_digit == (typed.size > 0 and typed[0].is_digit())

  text = tidy(typed)
  starts_with_digit = typed.get(0) is some(byte) and byte.is_digit()
  Line { lowercase: text.lower_ascii(), text, starts_with_digit }
}

// A stray code makes its entry fit nobody. The down arrow sends ESC [ B, which mustn't pass for a b
// with some punctuation, and U+FFFD stands for a letter that was lost. The tab is the one control
// code that isn't stray, since a voter means a space by it, and so `tidy` makes it one.
fn is_stray_code(c: Char) -> Bool {
  c is '\u{0}'..='\u{1f}' | '\u{7f}'..='\u{9f}' | '\u{fffd}' and c != '\t'
}

pub fn has_stray_code(text: Str) -> Bool { text.char_list().any(c => is_stray_code(c)) }

// Some stray codes are white space to Unicode, so they would be trimmed off an entry or divide a
// command's words. U+FFFD does neither, is stray too, and is how any control code is quoted.
fn stand_in_for(c: Char) -> Char {
  claim c.is_space() or result == c

  if not c.is_space() { return c }
  if is_stray_code(c) { '\u{fffd}' } else { ' ' }
}

pub fn tidy(typed: Str) -> Text {
  claim result.char_list() == unicode.trim(typed).char_list().map(c => stand_in_for(c))

  // No reader of the line can treat one kind of white space differently from another.
  claim every c in result.char_list() { c == ' ' or not c.is_space() }

  var line = ""
  for c in unicode.trim(typed).chars { line.push_char(stand_in_for(c)) }
  line
}
