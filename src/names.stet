// Finds the candidates that a typed name fragment fits.
import text_search
import unicode
import ./counting { Candidate }

// A name or a fragment, as words without case, accents or punctuation.
pub type Words = List<Text>

pub type Name { pub readonly text: Text, pub readonly words: Words }

pub fn Name.new(text: Str) -> Name { Name { text, words: words_of(text) } }

fn is_part_of_word(c: Char) -> Bool {
  unicode.is_letter(c)
    or unicode.is_digit(c)
    or unicode.category(c) is :nonspacing_mark | :spacing_mark
}

// An apostrophe doesn't end a word, so that "obrien" fits O'Brien.
pub fn words_of(text: Str) -> Words {
  folded = text_search.fold(unicode.nfkc(text)).replace("'", "")
  unicode
    .split_where(folded, c => not is_part_of_word(c))
    .filter(word => not word.is_empty())
    .map(word => "{word}")
}

// Each word of the fragment has to start a word of the name, in order. A whole name gets no
// preference, since someone who types "lee" may be on the way to Leena. A fragment needs a
// letter, since "3." is likelier to be a slip for ballot number 3 than to mean Option 3.
pub fn fits(fragment: Words, name: Words) -> Bool {
  var matched = 0
  for word in name {
    if fragment.get(matched) is some(start) and word.starts_with(start) { matched += 1 }
  }

  matched == fragment.size and fragment.any(word => word.chars.any(c => unicode.is_letter(c)))
}

// Returns everyone that the fragment fits, in ballot order.
pub fn matches(names: [Name], fragment: Words) -> List<Candidate> {
  claim every i in 0..names.size { result.has(i + 1) == fits(fragment, names[i].words) }
  claim every candidate in result { candidate <= names.size }
  claim every i in 1..result.size { result[i - 1] < result[i] }

  var found = List<Candidate>()
  for index, name in names {
    if fits(fragment, name.words) { found.push(index + 1) }
  }

  found
}
