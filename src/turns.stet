// What each kind of line has to do to a conversation. `Session.respond` is proved to follow this.
part of session

spec fn is_unchanged(before: Session, after: Session) -> Bool {
  after.history == before.history and after.pending == before.pending
}

// The ballot becomes the current one, and the earlier ones are kept for undo.
spec fn is_adopted(before: Session, after: Session, ballot: Ballot) -> Bool {
  after.pending is none
    and if before.history.last() == some(ballot) {
      after.history == before.history
    } else {
      after.history == before.history + [ballot]
    }
}

// Either every entry is understood, or there's a question and no new ballot.
spec fn is_entered(before: Session, after: Session, entries: Entries) -> Bool {
  match after.pending {
    none => notation.resolve(before.contest().candidates, entries) returns ballot
      and is_adopted(before, after, ballot)
    some(pending) => pending.entries == entries
      and notation.resolve(before.contest().candidates, entries) fails question
      and pending.question == question
      and after.history == before.history
  }
}

// The answer takes the place of the entry that was asked about, and of no other.
spec fn with_answer(pending: Pending, answer: Text) -> Entries {
  question = pending.question
  rank = pending.entries.get(question.rank_index) else return pending.entries
  if question.position >= rank.size { return pending.entries }
  pending.entries.with_item_at(question.rank_index, rank.with_item_at(question.position, answer))
}

spec fn is_ranked_or_answered(before: Session, after: Session, line: Str) -> Bool {
  if before.pending is some(pending) and not line.has('>') and not line.has('=') {
    any entries: Entries {
      entries == with_answer(pending, line) and is_entered(before, after, entries)
    }
  } else {
    is_entered(before, after, notation.split_ranking(before.contest().candidates, line))
  }
}

// If a line of digits has one above the highest ballot number, there's no new ballot. The voter is
// asked about such a digit at its rank, and every digit is kept.
spec fn asks_about_high_digit(before: Session, after: Session, line: Str) -> Bool {
  highest = before.contest().candidates.size
  if before.pending is none and line.size >= 2 and notation.has_high_digit(line, highest) {
    after.history == before.history
      and after.pending is some(pending)
      and notation.has_a_rank_for_each(pending.entries, line)
      and digit_of(line[pending.question.rank_index]) > highest
      and pending.question.doubt is :no_such_number
  }
}

spec fn is_undone(before: Session, after: Session) -> Bool {
  after.pending is none
    and if before.pending is none and before.history.size > 0 {
      after.history == before.history[..before.history.size - 1]
    } else {
      after.history == before.history
    }
}

// The voter hears the open question, or else the readback of the current ballot.
pub spec fn tells_state(session: Session, sentences: [Text]) -> Bool {
  if session.pending is some(pending) {
    sentences == guide.ask(session.contest(), session.election.value, pending.question)
  } else if session.history.last() is some(ballot) {
    sentences == readback.read_back(session.contest(), ballot)
  } else {
    sentences.size == 2 and sentences[0] == "You have no ranking yet."
  }
}

// The reply to a ranking or an answer. Only a tie that's typed at a question gets a sentence first.
spec fn tells_of_line(before: Session, after: Session, line: Str, sentences: [Text]) -> Bool {
  if before.pending is not none and line.has('=') and not line.has('>') {
    sentences.size > 0
      and sentences[0] == "A tie cannot answer a question, so this is a new ranking."
      and tells_state(after, sentences[1..])
  } else {
    tells_state(after, sentences)
  }
}

spec fn is_refusal(before: Session, after: Session, sentences: [Text]) -> Bool {
  is_unchanged(before, after)
    and sentences.size > 0
    and sentences[0].starts_with("Nothing changed.")
}

// A list of candidates sounds like a question. With none open, the reply ends with what to type.
spec fn warns_of_no_question(
  before: Session,
  verb: Verb,
  words: [Text],
  sentences: [Text],
) -> Bool {
  if before.pending is none
      and corrections.parse(before.contest().candidates, verb, words) fails Question {
        doubt: :several(_),
        ..,
      } {
    sentences.size > 0
      and sentences[sentences.size - 1]
        == "Type the whole correction again, with a ballot number in place of that name. A number alone would start a new ranking."
  }
}

spec fn is_corrected(
  before: Session,
  after: Session,
  verb: Verb,
  words: [Text],
  sentences: [Text],
) -> Bool {
  if before.pending is none
      and corrections.parse(before.contest().candidates, verb, words) returns correction
      and editing.corrected(before.history.last() else [], correction) returns ballot {
    is_adopted(before, after, ballot) and tells_state(after, sentences)
  } else {
    is_refusal(before, after, sentences) and warns_of_no_question(before, verb, words, sentences)
  }
}

spec fn is_served(before: Session, after: Session, request: Request, sentences: [Text]) -> Bool {
  match request {
    :undo if before.pending is not none or before.history.size > 0 => is_undone(before, after)
      and sentences.size > 0
      and sentences[0] == "Undone."
      and tells_state(after, sentences[1..])
    :read => is_unchanged(before, after) and tells_state(after, sentences)
    else => is_unchanged(before, after)
  }
}

pub spec fn is_turn(before: Session, after: Session, line: Line, sentences: [Text]) -> Bool {
  if line.text.size == 0 {
    is_unchanged(before, after)
  } else if Request.from_name(line.text.lower_ascii()) is some(request) {
    is_served(before, after, request, sentences)
  } else if commands.correction(line) is some((verb, words)) {
    is_corrected(before, after, verb, words, sentences)
  } else {
    is_ranked_or_answered(before, after, line.text)
      and tells_of_line(before, after, line.text, sentences)
  }
}

// Take any ballot that a session has kept, and type its normalized line into a session of the same
// contest. Unless that answers an open question, it becomes the current ballot, all of it counts,
// and that is what the voter hears.
pub proof fn typed_back_line_reads_the_same(
  earlier: Session,
  ballot: Ballot,
  before: Session,
  after: Session,
  sentences: [Text],
) {
  spec ranking = counting.count(earlier.contest().rules, ballot).ranking
  spec line = notation.normalized_line(ranking)

  require earlier.history.has(ballot), before.contest() == earlier.contest()
  require before.pending is none or line.has('>') or line.has('=')
  require is_turn(before, after, Line(line), sentences)

  claim after.pending is none and after.history.last() == some(ranking)
  claim counting.count(before.contest().rules, ranking).ranking == ranking
  claim tells_of_line(before, after, line, sentences)

  notation.normalized_line_reads_back(earlier.contest().candidates, earlier.contest().rules, ballot)
  notation.normalized_line_is_numeric(ranking)
  notation.tidying_keeps_a_numeric_line(line)
}
