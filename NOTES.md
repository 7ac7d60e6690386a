# Notes

## Open questions
- **Which rules may a contest choose from?** The spec names ties, skipped ranks and repeats, but no
  options. Ties may be allowed, ignored or stop the count. Skipped ranks may be ignored, or stop it
  at one or at two in a row. Repeats may be ignored or stop it. The office should compare these with
  the election that its voters are practicing for.
- **Is `mar>mar=lee` a tie or a repeat?** It's judged as a tie first, since a paper ballot would have
  two marks in that rank. The repeat rule sees the rank only if ties are allowed.
- **Is a candidate a repeat if the earlier mark didn't count?** No. Where ties are ignored,
  `mar=lee>mar` counts for Maria.
- **Does rule 3 cover a line typed while a question is open?** A lone number then answers the
  question, even if it's also a normalized line: `1>dan` and then `5` gives `1>5`. After `undo`, it's
  a ranking again. Printing such lines as `5>` would remove the exception, but is odder to hear.
- **Should a tie answer a question?** `mar>dan>lee` and then `4=5` is a new ranking without Maria and
  Lee, since `4=5` is a normalized line. Taking it as the answer would be a second exception to rule 3.
- **Should punctuation in a name, which a listener can't hear, decide who fits?** It does: `maryann`
  fits Maryanne but not Mary-Ann, and `brie` fits Brie but not O'Brien, so neither is asked about.
  Trying each name both joined and split would ask about those, and also about `b` for Ben and O'Brien.
- **Should a wrong separator always be asked about?** Punctuation in an entry counts as a space, so
  `lee,kim` or `lee<kim` is read back as one choice if there's a Lee Kim. Otherwise it's asked about.
  The alternative is to ask about any punctuation that isn't in the name.
- **Should a script be told that its last line was refused?** After a refused correction or a line that
  isn't UTF-8, the farewell gives the line of the ranking that still stands, and the exit code is 0.
  The alternative is no line and exit code 1, as after an unanswered question.

## Rules that must always hold
1. A name fragment that fits two candidates is never guessed.
2. Every choice of mine that would not count is announced, along with the reason.
3. The normalized line always reads back as the same effective ranking.
4. What I hear is what the contest's rules would count: nobody I didn't rank, nobody twice, and
   nobody out of my order.
5. A correction changes only what I asked for, and one that isn't understood changes nothing.
6. Everything is said in plain lines of text that a screen reader can speak, with no grid, color or
   control codes.

## Other rules that a user would notice
- A whole name gets no preference: `lee` is asked about if there's both a Lee and a Leena.
- A fragment is asked about even if all but one of its candidates are already ranked.
- A fragment of several words has to start words of the name in the same order. Apostrophes, what
  looks like one, and invisible characters are dropped. Other punctuation separates words.
- An entry of just the digits 0 to 9 is a ballot number. Any other entry with no letter, such as
  `3.`, fits nobody, even if a name has those digits.
- An entry with a control code in it, such as an arrow key sends, or with U+FFFD, fits nobody. A tab
  is just a space.
- One candidate twice at the same rank counts once, and never stops the count. The extra is announced.
- Empty ranks before the first mark are skipped ranks. Those after the last mark are dropped.
- A skipped rank uses up one of the contest's ranks. A tie uses one, however many are in it.
- A rank whose tie or repeat was passed over isn't a skipped rank.
- Everything after a stop is given that stop as its reason.
- Command words win over names: `read` alone is the command, and `read>` ranks a candidate Reade.
  `add fox>ben` is refused as a correction, even if there's an Addison Fox.
- Corrections apply to the ranking as typed, including what wouldn't count.
- `remove`, `put`, `swap` and `change` with a name affect every mark for that candidate. A rank that
  `remove` or `put` empties is closed up. `put` gives the rank that the candidate has afterward.
- A correction with an unclear name is refused, and isn't asked about. So is one that's typed while a
  question is open, or that has its `to`, `at` or `and` twice.
- A blank line gets no reply, and a line that isn't UTF-8 is refused.
