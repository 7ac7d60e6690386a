// Finds the candidates that a typed name fragment fits.
import text_search
import unicode
import ./counting { Candidate }

// A name or a fragment, as words without case, accents or punctuation.
pub type Words = List<Text>

pub type Name { pub readonly text: Text, pub readonly words: Words }

pub fn Name.new(text: Str) -> Name { Name { text, words: words_of(text) } }

fn is_part_of_word(c: Char) -> Bool {
  unicode.is_letter(c)
    or unicode.is_digit(c)
    or unicode.category(c) is :nonspacing_mark | :spacing_mark
}

// Keyboards, word processors and alphabets each have their own.
fn is_apostrophe(c: Char) -> Bool {
  c is '\'' | '\u{ff07}' | '\u{2018}' | '\u{2019}' | '\u{201b}'  // quotation marks
    or c is '`' | '\u{ff40}' | '\u{b4}' | '\u{2032}' | '\u{2035}'  // accents and primes
    or c is '\u{2b9}' | '\u{2bb}'..='\u{2bf}' | '\u{a78b}' | '\u{a78c}'  // letters
    or c is '\u{2c8}' | '\u{2ca}' | '\u{2cb}'  // stress and tone
    or c is '\u{374}' | '\u{384}' | '\u{1fbd}' | '\u{1fbf}' | '\u{1fef}' | '\u{1ffd}'  // Greek
    or c is '\u{55a}' | '\u{5f3}'  // Armenian, Hebrew
}

// An apostrophe or an invisible character doesn't end a word, so that "obrien" fits O'Brien. They
// go first, since NFKC would turn an accent that stands alone into a space.
pub fn words_of(text: Str) -> Words {
  var spelled = ""
  for c in text.chars {
    if not is_apostrophe(c) and not unicode.is_default_ignorable(c) { spelled.push_char(c) }
  }

  // `text_search.fold` drops accents, but leaves some capitals, and can make new apostrophes.
  folded = unicode.fold_simple(text_search.fold(unicode.nfkc(spelled))).replace("'", "")
  unicode
    .split_where(folded, c => not is_part_of_word(c))
    .filter(word => not word.is_empty())
    .map(word => "{word}")
}

fn has_letter(words: Words) -> Bool { words.any(word => word.chars.any(c => unicode.is_letter(c))) }

// With no gaps in either, the fragment starts the name from one of the name's words onward.
spec fn sounds_like(fragment: [Text], name: [Text]) -> Bool {
  any first in 0..name.size { name[first..].join("").starts_with(fragment.join("")) }
}

// Each word of the fragment has to start a word of the name, in order. A whole name gets no
// preference, since someone who types "lee" may be on the way to Leena. A fragment needs a
// letter, since "3." is likelier to be a slip for ballot number 3 than to mean Option 3.
pub fn fits(fragment: Words, name: Words) -> Bool {
  // Where either one has its spaces and hyphens never keeps a fragment from fitting.
  claim if has_letter(fragment) and sounds_like(fragment, name) { result }

  // A fragment of one word fits wherever in the name that word starts.
  claim if fragment.size == 1 and has_letter(fragment) {
    result == any word in name { word.starts_with(fragment[0]) }
  }

  // No word of a fragment is left out to make it fit.
  claim if result {
    fragment.size <= name.size and every start in fragment {
      any word in name { word.starts_with(start) }
    }
  }

  var matched = 0
  for word in name {
    invariant matched <= fragment.size and every i in 0..matched {
      any fitting in name { fitting.starts_with(fragment[i]) }
    }

    if fragment.get(matched) is some(start) and word.starts_with(start) { matched += 1 }
  }

  matched == fragment.size and has_letter(fragment)
}

// Returns everyone that the fragment fits, in ballot order.
pub fn matches(names: [Name], fragment: Words) -> List<Candidate> {
  claim every i in 0..names.size { result.has(i + 1) == fits(fragment, names[i].words) }
  claim every candidate in result { candidate <= names.size }
  claim every i in 1..result.size { result[i - 1] < result[i] }

  var found = List<Candidate>()
  for index, name in names {
    if fits(fragment, name.words) { found.push(index + 1) }
  }

  found
}
