// Lemmas for the proof that `divides_into_runs` finds a fit whenever there is one. A start or an
// end is a position in a name's letters, once its words are joined.
part of names

spec fn start_of(name: [Text], index: Int) -> Int {
  if 0 <= index <= name.size { name[..index].join("").size } else { 0 }
}

spec fn ends_at(letters: [u8], name: [Text], end: Int) -> Bool {
  letters.size <= end <= name.join("").size and name.join("")[end - letters.size..end] == letters
}

spec fn continues_run(word: [u8], name: [Text], ends: [Size], end: Int) -> Bool {
  ends_at(word, name, end) and any earlier in ends { earlier + word.size == end }
}

// The run begins at one of the name's first `count` words.
spec fn begins_run(word: [u8], name: [Text], earliest: Int, count: Int, end: Int) -> Bool {
  ends_at(word, name, end)
    and end - word.size >= earliest
    and any first in 0..count { start_of(name, first) + word.size == end }
}

// The fragment fits with a last run that begins at its word `cut` and at the name's word `first`.
spec fn is_last_run(fragment: [Text], name: [Text], cut: Int, first: Int, end: Int) -> Bool {
  0 <= cut < fragment.size
    and 0 <= first < name.size
    and end == start_of(name, first) + fragment[cut..].join("").size
    and ends_at(fragment[cut..].join(""), name, end)
    and fits_in_runs(fragment[..cut], name[..first])
}

spec fn can_end(fragment: [Text], name: [Text], end: Int) -> Bool {
  any cut in 0..fragment.size {
    any first in 0..name.size { is_last_run(fragment, name, cut, first, end) }
  }
}

spec fn are_ends(fragment: [Text], name: [Text], ends: [Size]) -> Bool {
  every end: Size { ends.has(end) == can_end(fragment, name, end) }
}

// A run after this fragment can begin at just the words that start at `earliest` or later.
spec fn is_earliest(fragment: [Text], name: [Text], earliest: Int) -> Bool {
  every count in 0..=name.size {
    fits_in_runs(fragment, name[..count]) == (earliest <= start_of(name, count))
  }
}

proof fn joins_in_two(words: [Text], at: Int) {
  require 0 <= at <= words.size
  decreases words.size

  claim words.join("") == words[..at].join("") + words[at..].join("")

  if at < words.size { joins_in_two(words[..words.size - 1], at) }
}

// A run fits in the name's first `count` words if it fits the whole name and ends within them.
proof fn run_fits_the_front(run: [u8], name: [Text], first: Int, count: Int) {
  require 0 <= first <= count <= name.size

  spec end = start_of(name, first) + run.size
  claim name[..count][first..].join("").starts_with(run)
    == (ends_at(run, name, end) and end <= start_of(name, count))
  claim start_of(name, first) <= start_of(name, count)

  joins_in_two(name[..count], first)
}

proof fn last_run_fits_the_front(
  fragment: [Text],
  name: [Text],
  cut: Int,
  first: Int,
  end: Int,
  count: Int,
) {
  require every word in fragment { word.size > 0 }
  require 0 <= count <= name.size,
    is_last_run(fragment, name, cut, first, end),
    end <= start_of(name, count)

  claim fits_in_runs(fragment, name[..count])

  if first >= count { run_fits_the_front([], name, count, first) }
  run_fits_the_front(fragment[cut..].join(""), name, first, count)
}

proof fn fits_by_its_end(fragment: [Text], name: [Text], count: Int) {
  require fragment.size > 0, every word in fragment { word.size > 0 }
  require 0 <= count <= name.size

  claim fits_in_runs(fragment, name[..count])
    == any end in 0..=start_of(name, count) { can_end(fragment, name, end) }

  prove every end in 0..=start_of(name, count) {
    if can_end(fragment, name, end) { fits_in_runs(fragment, name[..count]) }
  } by {
    prove every cut in 0..fragment.size {
      every first in 0..name.size {
        if is_last_run(fragment, name, cut, first, end) { fits_in_runs(fragment, name[..count]) }
      }
    } by {
      last_run_fits_the_front(fragment, name, cut, first, end, count)
    }
  }

  prove every cut in 0..fragment.size {
    every first in 0..count {
      if name[..count][first..].join("").starts_with(fragment[cut..].join(""))
          and fits_in_runs(fragment[..cut], name[..count][..first]) {
        any end in 0..=start_of(name, count) { can_end(fragment, name, end) }
      }
    }
  } by {
    run_fits_the_front(fragment[cut..].join(""), name, first, count)
  }
}

proof fn ends_tell_what_fits(fragment: [Text], name: [Text], ends: [Size]) {
  require fragment.size > 0, every word in fragment { word.size > 0 }
  require are_ends(fragment, name, ends), name.join("").size <= 1 << 48

  claim every count in 0..=name.size {
    fits_in_runs(fragment, name[..count]) == any end in ends { end <= start_of(name, count) }
  } by {
    fits_by_its_end(fragment, name, count)
  }

  claim fits_in_runs(fragment, name) == (ends.size > 0)
}

// The last word is a run of its own, or else it goes on from the last run of the words before it.
proof fn last_word_ends(fragment: [Text], name: [Text], end: Int) {
  require fragment.size > 0

  spec front = fragment[..fragment.size - 1]
  spec word = fragment[fragment.size - 1]
  spec is_own_run = any first in 0..name.size {
    start_of(name, first) + word.size == end and fits_in_runs(front, name[..first])
  }

  claim can_end(fragment, name, end)
    == (ends_at(word, name, end) and (can_end(front, name, end - word.size) or is_own_run))

  prove every first in 0..name.size {
    is_last_run(fragment, name, front.size, first, end)
      == (ends_at(word, name, end)
        and start_of(name, first) + word.size == end
        and fits_in_runs(front, name[..first]))
  }

  prove every cut in 0..front.size {
    every first in 0..name.size {
      is_last_run(fragment, name, cut, first, end)
        == (ends_at(word, name, end) and is_last_run(front, name, cut, first, end - word.size))
    }
  }
}

proof fn next_word_ends(fragment: [Text], name: [Text], ends: [Size], earliest: Int, next: [Size]) {
  require fragment.size > 0

  spec front = fragment[..fragment.size - 1]
  spec word = fragment[fragment.size - 1]

  require are_ends(front, name, ends), is_earliest(front, name, earliest)
  require every end: Size {
    next.has(end)
      == (continues_run(word, name, ends, end) or begins_run(word, name, earliest, name.size, end))
  }

  claim are_ends(fragment, name, next)

  prove every end: Size { next.has(end) == can_end(fragment, name, end) } by {
    last_word_ends(fragment, name, end)
  }
}

proof fn last_word_is_in_the_name(fragment: [Text], name: [Text]) {
  require every word in fragment { word.size > 0 }

  claim if fragment.size > 0 and fits_in_runs(fragment, name) {
    name.join("").contains(fragment[fragment.size - 1])
  }

  if fragment.size > 0 {
    word = fragment[fragment.size - 1]
    fits_by_its_end(fragment, name, name.size)
    prove every end in 0..=start_of(name, name.size) {
      if can_end(fragment, name, end) { name.join("").contains(word) }
    } by {
      prove appears_at(name.join(""), word, end - word.size)
    }
  }
}

proof fn front_fits_too(fragment: [Text], name: [Text], count: Int) {
  require 0 <= count <= fragment.size, every word in fragment { word.size > 0 }
  decreases fragment.size

  claim if fits_in_runs(fragment, name) { fits_in_runs(fragment[..count], name) }

  if 0 < count < fragment.size {
    front = fragment[..fragment.size - 1]
    fits_by_its_end(fragment, name, name.size)
    fits_by_its_end(front, name, name.size)
    front_fits_too(front, name, count)
  }
}

proof fn words_start_runs(name: [Text]) {
  claim every at in 0..name.size { name[at..].join("").starts_with(name[at]) }
}

proof fn each_word_is_a_run(fragment: [Text], name: [Text]) {
  decreases fragment.size

  claim if fits_by_words(fragment, name) { fits_in_runs(fragment, name) }

  if fragment.last() is some(last) {
    cut = fragment.size - 1
    words_start_runs(name)
    prove fragment[cut..].join("") == last
    prove every at in 0..name.size {
      if name[at].starts_with(last) and fits_by_words(fragment[..cut], name[..at]) {
        fits_in_runs(fragment, name)
      }
    } by {
      each_word_is_a_run(fragment[..cut], name[..at])
    }
  }
}
