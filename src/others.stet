// Proves that `remove` and `put` do no harm to the other candidates. The two results come first.
part of editing

// Everyone else, with their order and their ties.
spec fn others(ballot: [List<Candidate>], candidate: Candidate) -> [List<Candidate>] {
  ballot.map(marks => marks.filter(mark => mark != candidate)).filter(marks => marks.size > 0)
}

spec fn gaps(ballot: [List<Candidate>]) -> Int { ballot.count(marks => marks.size == 0) }

// Taking a candidate out or moving one never loses, reorders or ties anyone else, and never opens a
// gap that could stop the count.
pub proof fn moving_one_leaves_the_others(ballot: Ballot, candidate: Candidate, rank: Int) {
  claim if corrected(ballot, :remove(candidate)) returns after {
    not is_marked(after, candidate)
      and others(after, candidate) == others(ballot, candidate)
      and gaps(after) <= gaps(ballot)
  }

  claim if corrected(ballot, :put(candidate, rank)) returns after {
    1 <= rank <= after.size
      and after[rank - 1] == [candidate]
      and (every i in 0..after.size { after[i].has(candidate) == (i == rank - 1) })
      and others(after, candidate) == others(ballot, candidate)
      and gaps(after) <= gaps(ballot)
  }

  rest = withdrawn(ballot, candidate)
  withdrawing_leaves_the_others(ballot, candidate)
  if corrected(ballot, :remove(candidate)) returns after {
    unused_ranks_hold_nobody(after, rest, candidate)
  }

  if corrected(ballot, :put(candidate, rank)) returns after {
    if must_fill_gap(ballot, candidate, rank) {
      gap_keeps_its_rank(ballot, candidate, rank)
      filling_leaves_the_others(rest, rank - 1, candidate)
    } else {
      inserting_leaves_the_others(rest, rank - 1, candidate)
    }

    unused_ranks_hold_nobody(after, asked_for(ballot, :put(candidate, rank)), candidate)
  }
}

// Putting someone at a skipped rank never moves anyone else to a later rank: however far down the
// ballot you read, you've heard at least as much of the others as you had before.
pub proof fn filling_a_gap_pushes_nobody_down(
  ballot: Ballot,
  candidate: Candidate,
  rank: Int,
  heard: Size,
) {
  require 1 <= rank <= ballot.size, ballot[rank - 1].size == 0

  claim if corrected(ballot, :put(candidate, rank)) returns after {
    others(ballot.first_items(heard), candidate)
      .is_prefix_of(others(after.first_items(heard), candidate))
  }

  if corrected(ballot, :put(candidate, rank)) returns after {
    whole = asked_for(ballot, :put(candidate, rank))
    needed = ranks_needed(ballot, candidate, rank, min(heard, ballot.size))
    others_need_no_more_ranks(ballot, candidate, rank, min(heard, ballot.size))
    if heard <= after.size {
      others_in_order(after.first_items(heard), needed, candidate)
    } else {
      unused_ranks_hold_nobody(after, whole, candidate)
      others_in_order(whole, needed, candidate)
    }
  }
}

// The rest of this file only helps to prove those two.

proof fn withdrawing_leaves_the_others(ballot: [List<Candidate>], candidate: Candidate) {
  decreases ballot.size

  claim others(withdrawn(ballot, candidate), candidate) == others(ballot, candidate)
  claim gaps(withdrawn(ballot, candidate)) == gaps(ballot)

  if ballot.last() is some(last) {
    front = ballot[..ballot.size - 1]
    withdrawing_leaves_the_others(front, candidate)
    kept = last.filter(mark => mark != candidate)
    prove kept.filter(mark => mark != candidate) == kept
    prove (kept.size > 0) == last.any(mark => mark != candidate)
    prove withdrawn(ballot, candidate) == withdrawn(front, candidate) + withdrawn([last], candidate)
    ranks_add_up(front, [last], candidate)
    ranks_add_up(withdrawn(front, candidate), withdrawn([last], candidate), candidate)
  }
}

proof fn ranks_add_up(front: [List<Candidate>], back: [List<Candidate>], candidate: Candidate) {
  claim others(front + back, candidate) == others(front, candidate) + others(back, candidate)
  claim gaps(front + back) == gaps(front) + gaps(back)
}

proof fn unused_ranks_hold_nobody(
  used: [List<Candidate>],
  whole: [List<Candidate>],
  candidate: Candidate,
) {
  require notation.is_used_part(used, whole)

  claim others(used, candidate) == others(whole, candidate) and gaps(used) <= gaps(whole)
}

proof fn inserting_leaves_the_others(rest: [List<Candidate>], at: Int, candidate: Candidate) {
  require 0 <= at <= rest.size

  spec inserted = rest[..at] + [[candidate]] + rest[at..]
  claim others(inserted, candidate) == others(rest, candidate) and gaps(inserted) == gaps(rest)

  prove rest == rest[..at] + rest[at..]
}

proof fn filling_leaves_the_others(rest: [List<Candidate>], at: Int, candidate: Candidate) {
  require 0 <= at < rest.size, rest[at].size == 0

  spec filled = rest[..at] + [[candidate]] + rest[at + 1..]
  claim others(filled, candidate) == others(rest, candidate) and gaps(filled) < gaps(rest)

  prove rest == rest[..at] + [rest[at]] + rest[at + 1..]
  ranks_add_up(rest[..at], [rest[at]], candidate)
  ranks_add_up(rest[..at] + [rest[at]], rest[at + 1..], candidate)
  ranks_add_up(rest[..at], [[candidate]], candidate)
  ranks_add_up(rest[..at] + [[candidate]], rest[at + 1..], candidate)
}

proof fn withdrawing_in_two_parts(ballot: [List<Candidate>], at: Int, candidate: Candidate) {
  require 0 <= at <= ballot.size

  claim withdrawn(ballot, candidate)
    == withdrawn(ballot[..at], candidate) + withdrawn(ballot[at..], candidate)
  claim withdrawn(ballot[..at], candidate).size <= at
}

proof fn gap_keeps_its_rank(ballot: [List<Candidate>], candidate: Candidate, rank: Int) {
  require must_fill_gap(ballot, candidate, rank)

  spec rest = withdrawn(ballot, candidate)
  claim rank <= rest.size and rest[rank - 1].size == 0
}

proof fn others_in_order(ballot: [List<Candidate>], at: Int, candidate: Candidate) {
  require 0 <= at <= ballot.size

  claim others(ballot[..at], candidate).is_prefix_of(others(ballot, candidate))
}

// How many ranks it takes, after `put`, to hold the others who were in the first `heard`.
spec fn ranks_needed(
  ballot: [List<Candidate>],
  candidate: Candidate,
  rank: Int,
  heard: Int,
) -> Int {
  kept = withdrawn(ballot.first_items(max(heard, 0)), candidate).size
  if kept < rank or must_fill_gap(ballot, candidate, rank) { kept } else { kept + 1 }
}

proof fn others_need_no_more_ranks(
  ballot: [List<Candidate>],
  candidate: Candidate,
  rank: Int,
  heard: Int,
) {
  require 1 <= rank <= ballot.size, ballot[rank - 1].size == 0, 0 <= heard <= ballot.size
  require is_possible(ballot, :put(candidate, rank))

  spec whole = asked_for(ballot, :put(candidate, rank))
  spec needed = ranks_needed(ballot, candidate, rank, heard)
  claim needed <= heard
    and needed <= whole.size
    and others(whole[..needed], candidate) == others(ballot[..heard], candidate)

  rest = withdrawn(ballot, candidate)
  kept = withdrawn(ballot[..heard], candidate)
  withdrawing_in_two_parts(ballot, heard, candidate)
  withdrawing_leaves_the_others(ballot[..heard], candidate)
  prove kept == rest[..kept.size]
  if must_fill_gap(ballot, candidate, rank) { gap_keeps_its_rank(ballot, candidate, rank) }

  if kept.size < rank {
    // They all come before the candidate.
    prove whole[..needed] == kept
  } else if must_fill_gap(ballot, candidate, rank) {
    // The candidate takes the gap among them.
    prove whole[..needed] == kept[..rank - 1] + [[candidate]] + kept[rank..]
  } else {
    inserting_leaves_the_others(kept, rank - 1, candidate)
  }
}
