// Applies a correction to a ballot. Ranks are the ones that the voter typed, numbered from 1.
import ./counting { Ballot, Candidate }
import ./notation

part others

pub type Correction =
  | add(List<Candidate>)
  | remove(Candidate)
  | remove_rank(Int)
  | put(Candidate, rank: Int)
  | swap(Candidate, Candidate)
  | change(Candidate, replacement: Candidate)
  | change_rank(Int, List<Candidate>)

pub type Refusal = not_ranked(Candidate) | no_such_rank(last: Int)

spec fn is_marked(ballot: [List<Candidate>], candidate: Candidate) -> Bool {
  any marks in ballot { marks.has(candidate) }
}

spec fn withdrawn(ballot: [List<Candidate>], candidate: Candidate) -> [List<Candidate>] {
  ballot
    .filter(marks => marks.size == 0 or marks.any(mark => mark != candidate))
    .map(marks => marks.filter(mark => mark != candidate))
}

// `put` has to fill this rank, and not insert one. It's skipped, and taking the candidate out
// closes up none of the ranks before it.
spec fn must_fill_gap(ballot: [List<Candidate>], candidate: Candidate, rank: Int) -> Bool {
  1 <= rank <= ballot.size
    and ballot[rank - 1].size == 0
    and withdrawn(ballot[..rank - 1], candidate).size == rank - 1
}

// The correction is about candidates and ranks that the ballot has.
spec fn is_possible(ballot: [List<Candidate>], correction: Correction) -> Bool {
  match correction {
    :add(_) => true
    :remove(candidate) | :change(candidate, _) => is_marked(ballot, candidate)
    :swap(one, other) => is_marked(ballot, one) and is_marked(ballot, other)
    :remove_rank(rank) | :change_rank(rank, _) => 1 <= rank <= ballot.size
    :put(candidate, rank) => 1 <= rank <= withdrawn(ballot, candidate).size + 1
  }
}

// The ballot that the voter asked for, which may end with unused ranks.
spec fn asked_for(ballot: [List<Candidate>], correction: Correction) -> [List<Candidate>] {
  if not is_possible(ballot, correction) { return ballot }

  match correction {
    :add(marks) => ballot + [marks]
    :remove(candidate) => withdrawn(ballot, candidate)
    :remove_rank(rank) => ballot[..rank - 1] + ballot[rank..]
    :put(candidate, rank) => {
      rest = withdrawn(ballot, candidate)
      later = if must_fill_gap(ballot, candidate, rank) { rest[rank..] } else { rest[rank - 1..] }
      rest[..rank - 1] + [[candidate]] + later
    }
    :swap(one, other) => ballot.map(marks => marks.map(mark => if mark == other {
      one
    } else if mark == one {
      other
    } else {
      mark
    }))
    :change(candidate, replacement) =>
      ballot.map(marks => marks.map(mark => if mark != candidate { mark } else { replacement }))
    :change_rank(rank, marks) => ballot[..rank - 1] + [marks] + ballot[rank..]
  }
}

// The candidates that a correction names.
pub spec fn named_in(correction: Correction) -> [Candidate] {
  match correction {
    :add(marks) | :change_rank(_, marks) => marks
    :remove(candidate) | :put(candidate, _) => [candidate]
    :swap(one, other) | :change(one, other) => [one, other]
    :remove_rank(_) => []
  }
}

fn check_ranked(ballot: Ballot, candidate: Candidate) {
  if not counting.is_ranked(ballot, candidate) { fail Refusal.not_ranked(candidate) }
}

fn index_of_rank(rank: Int, last: Size) -> Size {
  if not (1 <= rank <= last) { fail Refusal.no_such_rank(last) }
  rank - 1
}

fn has_only(marks: [Candidate], candidate: Candidate) -> Bool {
  not marks.is_empty() and marks.all(mark => mark == candidate)
}

// Once an earlier rank is closed up, a gap is no longer at the rank that the voter named.
fn fills_gap(ballot: Ballot, candidate: Candidate, rank: Int) -> Bool {
  claim result == must_fill_gap(ballot, candidate, rank)

  1 <= rank <= ballot.size
    and ballot[rank - 1].is_empty()
    and not ballot[..rank - 1].any(marks => has_only(marks, candidate))
}

// A rank that this empties is closed up, since a new gap could stop the count.
fn withdraw(edit ballot: Ballot, candidate: Candidate) {
  claim ballot == withdrawn(old ballot, candidate)

  ballot.retain(marks => not has_only(marks, candidate))
  for edit marks in ballot { marks.retain(mark => mark != candidate) }
}

fn relabel(ballot: Ballot, rename: fn(Candidate) -> Candidate) -> Ballot {
  ballot.map(marks => marks.map(mark => rename(mark)))
}

pub fn corrected(take ballot: Ballot, correction: Correction) -> Ballot {
  claim succeeds == is_possible(old ballot, correction)
  claim if succeeds {
    notation.is_used_part(result, asked_for(old ballot, correction))
  }

  claim if fails :not_ranked(candidate) {
    named_in(correction).has(candidate) and not is_marked(old ballot, candidate)
  }

  // Nobody appears on the ballot without being named.
  claim if succeeds {
    every marks in result {
      every mark in marks {
        is_marked(old ballot, mark) or named_in(correction).has(mark)
      }
    }
  }

  match correction {
    :add(marks) => ballot.push(marks)
    :remove(candidate) => {
      check_ranked(ballot, candidate)
      withdraw(edit ballot, candidate)
    }
    :remove_rank(rank) => _ = ballot.remove(index_of_rank(rank, ballot.size))
    :put(candidate, rank) => {
      is_filling = fills_gap(ballot, candidate, rank)
      withdraw(edit ballot, candidate)
      index = index_of_rank(rank, ballot.size + 1)
      if is_filling { ballot[index] = [candidate] } else { ballot.insert(index, [candidate]) }
    }
    :swap(one, other) => {
      check_ranked(ballot, one)
      check_ranked(ballot, other)
      ballot = relabel(ballot, mark => if mark == one {
        other
      } else if mark == other {
        one
      } else {
        mark
      })
    }
    :change(candidate, replacement) => {
      check_ranked(ballot, candidate)
      ballot = relabel(ballot, mark => if mark == candidate { replacement } else { mark })
    }
    :change_rank(rank, marks) => ballot[index_of_rank(rank, ballot.size)] = marks
  }

  notation.drop_unused_ranks(edit ballot)
  ballot
}
