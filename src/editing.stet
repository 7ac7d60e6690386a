// Applies a correction to a ballot. Ranks are the ones that the voter typed, numbered from 1.
import ./counting { Ballot, Candidate }
import ./notation

pub type Correction =
  | add(List<Candidate>)
  | remove(Candidate)
  | remove_rank(Int)
  | put(Candidate, rank: Int)
  | swap(Candidate, Candidate)
  | change(Candidate, replacement: Candidate)
  | change_rank(Int, List<Candidate>)

pub type Refusal = not_ranked(Candidate) | no_such_rank(last: Int)

fn check_ranked(ballot: Ballot, candidate: Candidate) {
  if not counting.is_ranked(ballot, candidate) { fail Refusal.not_ranked(candidate) }
}

fn index_of_rank(rank: Int, last: Size) -> Size {
  if not (1 <= rank <= last) { fail Refusal.no_such_rank(last) }
  rank - 1
}

// A rank that this empties is closed up, since a new gap could stop the count.
fn withdraw(edit ballot: Ballot, candidate: Candidate) {
  ballot.retain(marks => marks.is_empty() or marks.any(mark => mark != candidate))
  for edit marks in ballot { marks.retain(mark => mark != candidate) }
}

fn relabel(ballot: Ballot, rename: fn(Candidate) -> Candidate) -> Ballot {
  ballot.map(marks => marks.map(mark => rename(mark)))
}

pub fn corrected(take ballot: Ballot, correction: Correction) -> Ballot {
  match correction {
    :add(marks) => ballot.push(marks)
    :remove(candidate) => {
      check_ranked(ballot, candidate)
      withdraw(edit ballot, candidate)
    }
    :remove_rank(rank) => _ = ballot.remove(index_of_rank(rank, ballot.size))
    :put(candidate, rank) => {
      withdraw(edit ballot, candidate)
      ballot.insert(index_of_rank(rank, ballot.size + 1), [candidate])
    }
    :swap(one, other) => {
      check_ranked(ballot, one)
      check_ranked(ballot, other)
      ballot = relabel(ballot, mark => if mark == one {
        other
      } else if mark == other {
        one
      } else {
        mark
      })
    }
    :change(candidate, replacement) => {
      check_ranked(ballot, candidate)
      ballot = relabel(ballot, mark => if mark == candidate { replacement } else { mark })
    }
    :change_rank(rank, marks) => ballot[index_of_rank(rank, ballot.size)] = marks
  }

  notation.drop_unused_ranks(edit ballot)
  ballot
}
