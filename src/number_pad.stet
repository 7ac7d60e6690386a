// Proves that a digit that's too high, in a line from a number pad, is always asked about.
part of notation

// The line is all digits, and one of them is above `highest`.
pub spec fn has_high_digit(line: [u8], highest: Int) -> Bool {
  (every byte in line { byte.is_digit() }) and any byte in line { digit_of(byte) > highest }
}

// Such a line is no ballot number, and its question is always about a digit that's too high.
pub proof fn only_high_digits_are_doubted(candidates: [Name], entries: Entries, line: [u8]) {
  require if is_pad_line(candidates, line) { has_a_rank_for_each(entries, line) }

  claim if line.size >= 2 and has_high_digit(line, candidates.size) {
    is_pad_line(candidates, line)
      and resolve(candidates, entries) fails question
      and digit_of(line[question.rank_index]) > candidates.size
      and question.doubt is :no_such_number
  }

  if line.size >= 2 and has_high_digit(line, candidates.size) {
    prove every i in 0..line.size {
      if digit_of(line[i]) > candidates.size {
        identify(candidates, entries[i][0]) fails :no_such_number
      } else {
        identify(candidates, entries[i][0]) succeeds
      }
    } by {
      digit_is_a_number(entries[i][0])
    }
  }
}

proof fn digit_is_a_number(entry: Str) {
  require entry.size == 1, entry[0].is_digit()

  claim unicode.trim(entry) == entry and entry.parse_digits(10) == some(digit_of(entry[0]))
}
