// Deals with the white space and the control codes in a typed line.
import unicode

// A stray code makes its entry fit nobody. The down arrow sends ESC [ B, which mustn't pass for a b
// with some punctuation, and U+FFFD stands for a letter that was lost. The tab is the one control
// code that isn't stray, since a voter means a space by it, and so `tidy` makes it one.
fn is_stray_code(c: Char) -> Bool {
  c is '\u{0}'..='\u{1f}' | '\u{7f}'..='\u{9f}' | '\u{fffd}' and c != '\t'
}

pub fn has_stray_code(text: Str) -> Bool { text.char_list().any(c => is_stray_code(c)) }

// Some stray codes are white space to Unicode, so they would be trimmed off an entry or divide a
// command's words. U+FFFD does neither, is stray too, and is how any control code is quoted.
fn stand_in_for(c: Char) -> Char {
  claim c.is_space() or result == c

  if not c.is_space() { return c }
  if is_stray_code(c) { '\u{fffd}' } else { ' ' }
}

// Every typed line goes through this before anything reads it.
pub fn tidy(typed: Str) -> Text {
  claim result.char_list() == unicode.trim(typed).char_list().map(c => stand_in_for(c))

  // No reader of the line can treat one kind of white space differently from another.
  claim every c in result.char_list() { c == ' ' or not c.is_space() }

  var line = ""
  for c in unicode.trim(typed).chars { line.push_char(stand_in_for(c)) }
  line
}
