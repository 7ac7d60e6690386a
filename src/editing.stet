// Applies a correction to a ballot. Ranks are the ones that the voter typed, numbered from 1.
import ./counting { Ballot, Candidate }
import ./notation

pub type Correction =
  | add(List<Candidate>)
  | remove(Candidate)
  | remove_rank(Int)
  | put(Candidate, rank: Int)
  | swap(Candidate, Candidate)
  | change(Candidate, replacement: Candidate)
  | change_rank(Int, List<Candidate>)

pub type Refusal = not_ranked(Candidate) | no_such_rank(last: Int)

spec fn is_marked(ballot: [List<Candidate>], candidate: Candidate) -> Bool {
  any marks in ballot { marks.has(candidate) }
}

spec fn withdrawn(ballot: [List<Candidate>], candidate: Candidate) -> [List<Candidate>] {
  ballot
    .filter(marks => marks.size == 0 or marks.any(mark => mark != candidate))
    .map(marks => marks.filter(mark => mark != candidate))
}

// The rank is skipped, and taking the candidate out closes up none of the ranks before it.
spec fn stays_skipped(ballot: [List<Candidate>], candidate: Candidate, rank: Int) -> Bool {
  1 <= rank <= ballot.size
    and ballot[rank - 1].size == 0
    and withdrawn(ballot[..rank - 1], candidate).size == rank - 1
}

// The correction is about candidates and ranks that the ballot has.
spec fn is_possible(ballot: [List<Candidate>], correction: Correction) -> Bool {
  match correction {
    :add(_) => true
    :remove(candidate) | :change(candidate, _) => is_marked(ballot, candidate)
    :swap(one, other) => is_marked(ballot, one) and is_marked(ballot, other)
    :remove_rank(rank) | :change_rank(rank, _) => 1 <= rank <= ballot.size
    :put(candidate, rank) => 1 <= rank <= withdrawn(ballot, candidate).size + 1
  }
}

// The ballot that the voter asked for, which may end with unused ranks.
spec fn asked_for(ballot: [List<Candidate>], correction: Correction) -> [List<Candidate>] {
  if not is_possible(ballot, correction) { return ballot }

  match correction {
    :add(marks) => ballot + [marks]
    :remove(candidate) => withdrawn(ballot, candidate)
    :remove_rank(rank) => ballot[..rank - 1] + ballot[rank..]
    :put(candidate, rank) => {
      rest = withdrawn(ballot, candidate)
      later = if stays_skipped(ballot, candidate, rank) { rest[rank..] } else { rest[rank - 1..] }
      rest[..rank - 1] + [[candidate]] + later
    }
    :swap(one, other) => ballot.map(marks => marks.map(mark => if mark == other {
      one
    } else if mark == one {
      other
    } else {
      mark
    }))
    :change(candidate, replacement) =>
      ballot.map(marks => marks.map(mark => if mark != candidate { mark } else { replacement }))
    :change_rank(rank, marks) => ballot[..rank - 1] + [marks] + ballot[rank..]
  }
}

// The candidates that a correction names.
pub spec fn named_in(correction: Correction) -> [Candidate] {
  match correction {
    :add(marks) | :change_rank(_, marks) => marks
    :remove(candidate) | :put(candidate, _) => [candidate]
    :swap(one, other) | :change(one, other) => [one, other]
    :remove_rank(_) => []
  }
}

fn check_ranked(ballot: Ballot, candidate: Candidate) {
  if not counting.is_ranked(ballot, candidate) { fail Refusal.not_ranked(candidate) }
}

fn index_of_rank(rank: Int, last: Size) -> Size {
  if not (1 <= rank <= last) { fail Refusal.no_such_rank(last) }
  rank - 1
}

fn has_only(marks: [Candidate], candidate: Candidate) -> Bool {
  not marks.is_empty() and marks.all(mark => mark == candidate)
}

// Once an earlier rank is closed up, a gap is no longer at the rank that the voter named.
fn fills_gap(ballot: Ballot, candidate: Candidate, rank: Int) -> Bool {
  claim result == stays_skipped(ballot, candidate, rank)

  1 <= rank <= ballot.size
    and ballot[rank - 1].is_empty()
    and not ballot[..rank - 1].any(marks => has_only(marks, candidate))
}

// A rank that this empties is closed up, since a new gap could stop the count.
fn withdraw(edit ballot: Ballot, candidate: Candidate) {
  claim ballot == withdrawn(old ballot, candidate)

  ballot.retain(marks => not has_only(marks, candidate))
  for edit marks in ballot { marks.retain(mark => mark != candidate) }
}

fn relabel(ballot: Ballot, rename: fn(Candidate) -> Candidate) -> Ballot {
  ballot.map(marks => marks.map(mark => rename(mark)))
}

pub fn corrected(take ballot: Ballot, correction: Correction) -> Ballot {
  claim succeeds == is_possible(old ballot, correction)
  claim if succeeds {
    notation.is_used_part(result, asked_for(old ballot, correction))
  }

  claim if fails :not_ranked(candidate) {
    named_in(correction).has(candidate) and not is_marked(old ballot, candidate)
  }

  // Nobody appears on the ballot without being named.
  claim if succeeds {
    every marks in result {
      every mark in marks {
        is_marked(old ballot, mark) or named_in(correction).has(mark)
      }
    }
  }

  match correction {
    :add(marks) => ballot.push(marks)
    :remove(candidate) => {
      check_ranked(ballot, candidate)
      withdraw(edit ballot, candidate)
    }
    :remove_rank(rank) => _ = ballot.remove(index_of_rank(rank, ballot.size))
    :put(candidate, rank) => {
      is_filling = fills_gap(ballot, candidate, rank)
      withdraw(edit ballot, candidate)
      index = index_of_rank(rank, ballot.size + 1)
      if is_filling { ballot[index] = [candidate] } else { ballot.insert(index, [candidate]) }
    }
    :swap(one, other) => {
      check_ranked(ballot, one)
      check_ranked(ballot, other)
      ballot = relabel(ballot, mark => if mark == one {
        other
      } else if mark == other {
        one
      } else {
        mark
      })
    }
    :change(candidate, replacement) => {
      check_ranked(ballot, candidate)
      ballot = relabel(ballot, mark => if mark == candidate { replacement } else { mark })
    }
    :change_rank(rank, marks) => ballot[index_of_rank(rank, ballot.size)] = marks
  }

  notation.drop_unused_ranks(edit ballot)
  ballot
}

// Everyone else, with their order and their ties.
spec fn others(ballot: [List<Candidate>], candidate: Candidate) -> [List<Candidate>] {
  ballot.map(marks => marks.filter(mark => mark != candidate)).filter(marks => marks.size > 0)
}

spec fn gaps(ballot: [List<Candidate>]) -> Int { ballot.count(marks => marks.size == 0) }

proof fn withdrawing_leaves_the_others(ballot: [List<Candidate>], candidate: Candidate) {
  decreases ballot.size

  claim others(withdrawn(ballot, candidate), candidate) == others(ballot, candidate)
  claim gaps(withdrawn(ballot, candidate)) == gaps(ballot)

  if ballot.last() is some(last) {
    front = ballot[..ballot.size - 1]
    withdrawing_leaves_the_others(front, candidate)
    kept = last.filter(mark => mark != candidate)
    prove kept.filter(mark => mark != candidate) == kept
    prove (kept.size > 0) == last.any(mark => mark != candidate)
    prove withdrawn(ballot, candidate) == withdrawn(front, candidate) + withdrawn([last], candidate)
    ranks_add_up(front, [last], candidate)
    ranks_add_up(withdrawn(front, candidate), withdrawn([last], candidate), candidate)
  }
}

proof fn ranks_add_up(front: [List<Candidate>], back: [List<Candidate>], candidate: Candidate) {
  claim others(front + back, candidate) == others(front, candidate) + others(back, candidate)
  claim gaps(front + back) == gaps(front) + gaps(back)
}

proof fn unused_ranks_hold_nobody(
  used: [List<Candidate>],
  whole: [List<Candidate>],
  candidate: Candidate,
) {
  require notation.is_used_part(used, whole)

  claim others(used, candidate) == others(whole, candidate) and gaps(used) <= gaps(whole)
}

proof fn inserting_leaves_the_others(rest: [List<Candidate>], at: Int, candidate: Candidate) {
  require 0 <= at <= rest.size

  spec inserted = rest[..at] + [[candidate]] + rest[at..]
  claim others(inserted, candidate) == others(rest, candidate) and gaps(inserted) == gaps(rest)

  prove rest == rest[..at] + rest[at..]
}

proof fn filling_leaves_the_others(rest: [List<Candidate>], at: Int, candidate: Candidate) {
  require 0 <= at < rest.size, rest[at].size == 0

  spec filled = rest[..at] + [[candidate]] + rest[at + 1..]
  claim others(filled, candidate) == others(rest, candidate) and gaps(filled) < gaps(rest)

  prove rest == rest[..at] + [rest[at]] + rest[at + 1..]
  ranks_add_up(rest[..at], [rest[at]], candidate)
  ranks_add_up(rest[..at] + [rest[at]], rest[at + 1..], candidate)
  ranks_add_up(rest[..at], [[candidate]], candidate)
  ranks_add_up(rest[..at] + [[candidate]], rest[at + 1..], candidate)
}

proof fn withdrawing_in_two_parts(ballot: [List<Candidate>], at: Int, candidate: Candidate) {
  require 0 <= at <= ballot.size

  claim withdrawn(ballot, candidate)
    == withdrawn(ballot[..at], candidate) + withdrawn(ballot[at..], candidate)
  claim withdrawn(ballot[..at], candidate).size <= at
}

proof fn gap_keeps_its_rank(ballot: [List<Candidate>], candidate: Candidate, rank: Int) {
  require stays_skipped(ballot, candidate, rank)

  spec rest = withdrawn(ballot, candidate)
  claim rank <= rest.size and rest[rank - 1].size == 0
}

// Taking a candidate out or moving one never loses, reorders or ties anyone else, and never opens a
// gap that could stop the count.
pub proof fn moving_one_leaves_the_others(ballot: Ballot, candidate: Candidate, rank: Int) {
  claim if corrected(ballot, :remove(candidate)) returns after {
    not is_marked(after, candidate)
      and others(after, candidate) == others(ballot, candidate)
      and gaps(after) <= gaps(ballot)
  }

  claim if corrected(ballot, :put(candidate, rank)) returns after {
    1 <= rank <= after.size
      and after[rank - 1] == [candidate]
      and (every i in 0..after.size { after[i].has(candidate) == (i == rank - 1) })
      and others(after, candidate) == others(ballot, candidate)
      and gaps(after) <= gaps(ballot)
  }

  rest = withdrawn(ballot, candidate)
  withdrawing_leaves_the_others(ballot, candidate)
  if corrected(ballot, :remove(candidate)) returns after {
    unused_ranks_hold_nobody(after, rest, candidate)
  }

  if corrected(ballot, :put(candidate, rank)) returns after {
    if stays_skipped(ballot, candidate, rank) {
      gap_keeps_its_rank(ballot, candidate, rank)
      filling_leaves_the_others(rest, rank - 1, candidate)
    } else {
      inserting_leaves_the_others(rest, rank - 1, candidate)
    }

    unused_ranks_hold_nobody(after, asked_for(ballot, :put(candidate, rank)), candidate)
  }
}

proof fn others_in_order(ballot: [List<Candidate>], at: Int, candidate: Candidate) {
  require 0 <= at <= ballot.size

  claim others(ballot[..at], candidate).is_prefix_of(others(ballot, candidate))
}

// How many ranks it takes, after `put`, to hold the others who were in the first `heard`.
spec fn ranks_needed(
  ballot: [List<Candidate>],
  candidate: Candidate,
  rank: Int,
  heard: Int,
) -> Int {
  kept = withdrawn(ballot.first_items(max(heard, 0)), candidate).size
  if kept < rank or stays_skipped(ballot, candidate, rank) { kept } else { kept + 1 }
}

proof fn others_need_no_more_ranks(
  ballot: [List<Candidate>],
  candidate: Candidate,
  rank: Int,
  heard: Int,
) {
  require 1 <= rank <= ballot.size, ballot[rank - 1].size == 0, 0 <= heard <= ballot.size
  require is_possible(ballot, :put(candidate, rank))

  spec whole = asked_for(ballot, :put(candidate, rank))
  spec needed = ranks_needed(ballot, candidate, rank, heard)
  claim needed <= heard
    and needed <= whole.size
    and others(whole[..needed], candidate) == others(ballot[..heard], candidate)

  rest = withdrawn(ballot, candidate)
  kept = withdrawn(ballot[..heard], candidate)
  withdrawing_in_two_parts(ballot, heard, candidate)
  withdrawing_leaves_the_others(ballot[..heard], candidate)
  prove kept == rest[..kept.size]
  if stays_skipped(ballot, candidate, rank) { gap_keeps_its_rank(ballot, candidate, rank) }

  if kept.size < rank {
    prove whole[..needed] == kept
  } else if stays_skipped(ballot, candidate, rank) {
    prove whole[..needed] == kept[..rank - 1] + [[candidate]] + kept[rank..]
  } else {
    inserting_leaves_the_others(kept, rank - 1, candidate)
  }
}

// Putting someone at a skipped rank never moves anyone else to a later rank: however far down the
// ballot you read, you've heard at least as much of the others as you had before.
pub proof fn filling_a_gap_pushes_nobody_down(
  ballot: Ballot,
  candidate: Candidate,
  rank: Int,
  heard: Size,
) {
  require 1 <= rank <= ballot.size, ballot[rank - 1].size == 0

  claim if corrected(ballot, :put(candidate, rank)) returns after {
    others(ballot.first_items(heard), candidate)
      .is_prefix_of(others(after.first_items(heard), candidate))
  }

  if corrected(ballot, :put(candidate, rank)) returns after {
    whole = asked_for(ballot, :put(candidate, rank))
    needed = ranks_needed(ballot, candidate, rank, min(heard, ballot.size))
    others_need_no_more_ranks(ballot, candidate, rank, min(heard, ballot.size))
    if heard <= after.size {
      others_in_order(after.first_items(heard), needed, candidate)
    } else {
      unused_ranks_hold_nobody(after, whole, candidate)
      others_in_order(whole, needed, candidate)
    }
  }
}
