// Finds the candidates that a typed name fragment fits.
import text_search
import unicode
import ./counting { Candidate }

part runs

// A name or a fragment, as words without case, accents or punctuation.
type Words = List<Text>

// A candidate's name, or a typed fragment of one.
pub type Name { pub readonly text: Text, words: Words, joined: Text, separators: List<Separator> }
  claim every word in @words { word.size > 0 }
  claim @joined == @words.join("")
  claim every separator: Separator {
    @separators.has(separator) == has_separator(@text, separator)
  }

pub fn Name.new(text: Str) -> Name {
  words = words_of(text)
  Name { text, joined: words.join(""), words, separators: separators_in(text) }
}

// The signs that a voter may put between two choices by mistake, in place of a greater-than sign.
pub type Separator = comma | semicolon | slash | less_than

// Each also has wide, small or upright forms, and some keyboards have only their own script's.
table separator_for(c: Char) -> Separator? {
  ',' or '\u{ff0c}' or '\u{fe50}' or '\u{fe10}' or '\u{60c}' => :comma
  '\u{3001}' or '\u{ff64}' or '\u{fe51}' or '\u{fe11}' => :comma
  ';' or '\u{ff1b}' or '\u{fe54}' or '\u{fe14}' or '\u{61b}' or '\u{37e}' => :semicolon
  '/' or '\u{ff0f}'               => :slash
  '<' or '\u{ff1c}' or '\u{fe64}' => :less_than
  else                            => none
}

pub spec fn has_separator(text: Str, separator: Separator) -> Bool {
  any c in text.char_list() { separator_for(c) == some(separator) }
}

pub fn separators_in(text: Str) -> List<Separator> {
  claim every separator: Separator { result.has(separator) == has_separator(text, separator) }

  chars = text.char_list()
  Separator.all.filter(separator => chars.any(c => separator_for(c) == some(separator)))
}

fn is_part_of_word(c: Char) -> Bool {
  unicode.is_letter(c)
    or unicode.is_digit(c)
    or unicode.category(c) is :nonspacing_mark | :spacing_mark
}

// Keyboards, word processors and alphabets each have their own.
fn is_apostrophe(c: Char) -> Bool {
  c is '\'' | '\u{ff07}' | '\u{2018}' | '\u{2019}' | '\u{201b}'  // quotation marks
    or c is '`' | '\u{ff40}' | '\u{b4}' | '\u{2032}' | '\u{2035}'  // accents and primes
    or c is '\u{2b9}' | '\u{2bb}'..='\u{2bf}' | '\u{a78b}' | '\u{a78c}'  // letters
    or c is '\u{2c8}' | '\u{2ca}' | '\u{2cb}'  // stress and tone
    or c is '\u{374}' | '\u{384}' | '\u{1fbd}' | '\u{1fbf}' | '\u{1fef}' | '\u{1ffd}'  // Greek
    or c is '\u{55a}' | '\u{5f3}'  // Armenian, Hebrew
}

// An apostrophe or an invisible character doesn't end a word, so that "obrien" fits O'Brien. They
// go first, since NFKC would turn an accent that stands alone into a space.
fn words_of(text: Str) -> Words {
  var spelled = ""
  for c in text.chars {
    if not is_apostrophe(c) and not unicode.is_default_ignorable(c) { spelled.push_char(c) }
  }

  // `text_search.fold` drops accents, but leaves some capitals, and can make new apostrophes.
  folded = unicode.fold_simple(text_search.fold(unicode.nfkc(spelled))).replace("'", "")
  unicode
    .split_where(folded, c => not is_part_of_word(c))
    .filter(word => not word.is_empty())
    .map(word => "{word}")
}

fn has_letter(words: Words) -> Bool { words.any(word => word.chars.any(c => unicode.is_letter(c))) }

// This is the whole rule of how words fit. The fragment's words divide into runs that each, with no
// gaps, start the name from one of its words onward. The last run begins at the word `first`, and
// the other runs fit in the words before that.
spec fn fits_in_runs(fragment: [Text], name: [Text]) -> Bool {
  decreases fragment.size

  fragment.size == 0 or any cut in 0..fragment.size {
    any first in 0..name.size {
      name[first..].join("").starts_with(fragment[cut..].join(""))
        and fits_in_runs(fragment[..cut], name[..first])
    }
  }
}

// The next two aren't further ways to fit. They only state what must always fit, so that no change
// to the rule of runs can lose it.

// With no gaps in either, the fragment starts the name from one of the name's words onward.
spec fn sounds_like(fragment: [Text], name: [Text]) -> Bool {
  any first in 0..name.size { name[first..].join("").starts_with(fragment.join("")) }
}

// Each word of the fragment starts a word of the name, in the same order.
spec fn fits_by_words(fragment: [Text], name: [Text]) -> Bool {
  decreases fragment.size

  last = fragment.last() else return true
  any at in 0..name.size {
    name[at].starts_with(last) and fits_by_words(fragment[..fragment.size - 1], name[..at])
  }
}

// Returns each place in `name.joined` where the word can end, once. It can go on from any of
// `ends`, in the same run, or begin a new run at a word of the name that starts at `earliest` or
// later.
fn ends_of(word: Str, name: Name, ends: [Size], earliest: Size) -> List<Size> {
  proved require every end in ends { end <= name.joined.size }

  claim every end in result { end <= name.joined.size }
  claim every end: Size {
    result.has(end)
      == (continues_run(word, name.words, ends, end)
        or begins_run(word, name.words, earliest, name.words.size, end))
  }

  letters = name.joined.bytes
  var found = List<Size>(), start = 0
  for at, end in ends {
    invariant every place: Size {
      found.has(place) == continues_run(word, name.words, ends[..at], place)
    }

    if letters[end..].starts_with(word) { found.push(end + word.size) }
  }

  for at, part in name.words {
    invariant start == start_of(name.words, at)
    invariant every place: Size {
      found.has(place)
        == (continues_run(word, name.words, ends, place)
          or begins_run(word, name.words, earliest, at, place))
    }

    proof joins_in_two(name.words, at)
    if start >= earliest and letters[start..].starts_with(word) { found.push(start + word.size) }
    start += part.size
  }

  // This check is only for speed. Sorting every time makes ranking by name a fifth slower.
  if found.size > 1 {
    found.sort()
    found.dedup()
  }

  found
}

// The first place for a word isn't always the right one. In "A B Bc", "a b c" needs its b to be in
// the last word. So every place is kept until the next word rules it out.
fn divides_into_runs(fragment: Name, name: Name) -> Bool {
  claim result == fits_in_runs(fragment.words, name.words)

  // Where many names share a first word, this check makes the search twice as fast.
  proof last_word_is_in_the_name(fragment.words, name.words)
  if fragment.words is [_, .., last] and not name.joined.contains(last) { return false }

  var ends = List<Size>(), earliest: Size = 0
  for at, word in fragment.words {
    // The words so far fit. `ends` has each place where they can end, and `earliest` the first.
    invariant every end in ends { end <= name.joined.size }
    invariant are_ends(fragment.words[..at], name.words, ends)
    invariant is_earliest(fragment.words[..at], name.words, earliest)
    invariant fits_in_runs(fragment.words[..at], name.words)

    spec before = ends
    ends = ends_of(word, name, ends, earliest)
    proof next_word_ends(fragment.words[..at + 1], name.words, before, earliest, ends)
    proof ends_tell_what_fits(fragment.words[..at + 1], name.words, ends)
    proof front_fits_too(fragment.words, name.words, at + 1)
    earliest = ends.min() else return false
  }

  true
}

// A listener can't hear a space or a hyphen, and may leave out a word such as a middle initial. No
// fit is preferred, even a whole name, since someone who types "lee" may be on the way to Leena. A
// fragment needs a letter, since "3." is likelier to be a slip for ballot number 3 than to mean
// Option 3. The name needs the fragment's separators, since "lee,kim" is likelier to be two choices
// than to mean Lee Kim.
pub fn fits(fragment: Name, name: Name) -> Bool {
  spec may_fit = has_letter(fragment.words) and every separator: Separator {
    if has_separator(fragment.text, separator) { has_separator(name.text, separator) }
  }

  claim if result { may_fit }
  claim if may_fit { result == fits_in_runs(fragment.words, name.words) }

  // Where either one has its spaces and hyphens never keeps a fragment from fitting.
  claim if may_fit and sounds_like(fragment.words, name.words) { result }

  // Nor does leaving out some of the name's words, or the ends of others.
  claim if may_fit and fits_by_words(fragment.words, name.words) { result }

  proof each_word_is_a_run(fragment.words, name.words)
  divides_into_runs(fragment, name)
    and has_letter(fragment.words)
    and fragment.separators.all(separator => name.separators.has(separator))
}

// Returns everyone that the fragment fits, in ballot order.
pub fn matches(names: [Name], fragment: Name) -> List<Candidate> {
  claim every i in 0..names.size { result.has(i + 1) == fits(fragment, names[i]) }
  claim every candidate in result { candidate <= names.size }
  claim every i in 1..result.size { result[i - 1] < result[i] }

  var found = List<Candidate>()
  for index, name in names {
    if fits(fragment, name) { found.push(index + 1) }
  }

  found
}

// This goes through `matches`, since ranking by name is a tenth slower if `fits` has another
// caller.
pub fn fits_anyone(names: [Name], fragment: Name) -> Bool {
  claim result == any name in names { fits(fragment, name) }

  found = matches(names, fragment)
  not found.is_empty()
}
