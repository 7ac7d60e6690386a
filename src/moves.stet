// What the ballot's commands have to do and say. `Practice.respond` is proved to follow this.
part of practice

spec fn spoken_heading(contests: [Contest], index: Int) -> [u8] {
  contest = contests.get(index) else return []
  "Contest "
    + decimal(index + 1)
    + " of "
    + decimal(contests.size)
    + " is "
    + contest.title.bytes
    + "."
}

// The voter is in this contest, and hears its heading, the rules that differ, and what `read`
// would.
spec fn is_arrival(before: Practice, after: Practice, index: Int, sentences: [Text]) -> Bool {
  after.current == index and {
    changes = guide.changed_rules(
      before.sessions[before.current].contest().rules,
      after.sessions[index].contest().rules,
    )
    sentences.size > changes.size
      and sentences[0] == spoken_heading(after.election().contests, index)
      and sentences[1..changes.size + 1] == changes
      and session.tells_state(after.sessions[index], sentences[changes.size + 1..])
  }
}

spec fn is_refusal(before: Practice, after: Practice, sentences: [Text]) -> Bool {
  after.current == before.current
    and sentences.size > 0
    and sentences[0].starts_with("Nothing changed.")
}

spec fn is_obeyed(
  before: Practice,
  after: Practice,
  command: BallotCommand,
  sentences: [Text],
) -> Bool {
  if before.has_open_question() { return is_refusal(before, after, sentences) }

  match command {
    :next if before.current < before.sessions.size - 1 =>
      is_arrival(before, after, before.current + 1, sentences)
    :back if before.current >= 1 => is_arrival(before, after, before.current - 1, sentences)
    :next | :back => after.current == before.current
    :contest(typed) => match lookup.find_contest(before.election().contests, typed) {
      some(index) => is_arrival(before, after, index, sentences)
      none => is_refusal(before, after, sentences)
    }
    :review => after.current == before.current and sentences == before.review()
  }
}
