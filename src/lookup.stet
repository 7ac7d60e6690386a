// Finds the one candidate, or the one contest, that a typed number or fragment stands for.
import unicode
import ./contest { Contest }
import ./counting { Candidate }
import ./lines
import ./names { Name, Separator }

pub type Doubt = no_such_number | no_such_name | several(List<Candidate>)

pub fn is_number(text: Str) -> Bool { text.size > 0 and text.bytes.all(byte => byte.is_digit()) }

// Returns the candidate that one entry stands for, or none if it's blank or 0.
pub fn identify(candidates: [Name], entry: Str) -> Candidate? fails Doubt {
  spec typed = unicode.trim(entry)
  spec fragment = Name(typed)
  spec is_digits = typed.size > 0 and every byte in typed.bytes { byte.is_digit() }
  spec is_plain = every c in typed.char_list() {
    Int(c) is not 0..=8 | 0x0a..=0x1f | 0x7f..=0x9f | 0xfffd
  }

  // A fragment stands for a candidate exactly when it fits that candidate and no other.
  claim if typed.size > 0 and not is_digits and is_plain {
    every i in 0..candidates.size {
      (succeeds and result is some(chosen) and chosen == i + 1)
        == every j in 0..candidates.size { names.fits(fragment, candidates[j]) == (j == i) }
    }
  }

  // What a key such as an arrow sends is never taken for a name, and nor is a garbled letter.
  claim if succeeds and result is not none and not is_digits { is_plain }

  // Two names with a wrong separator between them are never taken for a name that lacks it.
  claim if succeeds and result is some(chosen) and not is_digits {
    every separator: Separator {
      if names.has_separator(typed, separator) {
        names.has_separator(candidates[chosen - 1].text, separator)
      }
    }
  }

  // A number means that ballot number, with or without spaces around it, and a blank means nobody.
  claim if typed.parse_digits(10) is some(number) and number <= candidates.size {
    succeeds and result == Candidate.of(number)
  }

  claim if typed.size == 0 { succeeds and result is none }

  // A number that's too high is asked about, and a question offers just those whom the entry fits.
  claim (fails :no_such_number)
    == (is_digits and not (typed.parse_digits(10) is some(number) and number <= candidates.size))
  claim if fails :several(offered) {
    offered.size > 1
      and (every candidate in offered { candidate <= candidates.size })
      and every i in 0..candidates.size {
        offered.has(i + 1) == names.fits(fragment, candidates[i])
      }
  }

  claim if fails :no_such_name and is_plain {
    every name in candidates { not names.fits(fragment, name) }
  }

  claim if succeeds {
    match result {
      some(chosen) => chosen <= candidates.size
      none => typed.size == 0 or typed.parse_digits(10) == some(0)
    }
  }

  text = unicode.trim(entry)
  if text.is_empty() { return none }

  if is_number(text) {
    number = text.parse_digits(10) else fail Doubt.no_such_number
    if number > candidates.size { fail Doubt.no_such_number }
    return Candidate.of(number)
  }

  if lines.has_stray_code(text) { fail Doubt.no_such_name }
  found = names.matches(candidates, Name(text))
  if found.is_empty() { fail Doubt.no_such_name }
  if found.size > 1 {
    prove names.fits(fragment, candidates[found[0] - 1])
    prove names.fits(fragment, candidates[found[1] - 1])
    fail Doubt.several(found)
  }

  found[0]
}

// Titles are looked up just as names are, with a contest's position for its number.
pub fn find_contest(contests: [Contest], typed: Str) -> Size? {
  spec entry = unicode.trim(typed)

  claim if result is some(index) { index < contests.size }

  // A number is a position, whatever the titles are.
  claim if is_number(entry) {
    every i in 0..contests.size {
      (result == some(i)) == (entry.parse_digits(10) == some(i + 1))
    }
  }

  // Anything else means a contest exactly when it fits that title and no other.
  claim if not is_number(entry) {
    every i in 0..contests.size {
      (result == some(i))
        == (entry.size > 0 and not lines.has_stray_code(entry) and every j in 0..contests.size {
          names.fits(Name(entry), Name(contests[j].title)) == (j == i)
        })
    }
  }

  titles = contests.map(contest => Name(contest.title))
  number = identify(titles, typed) catch _ { return none }
  (try number) - 1
}
