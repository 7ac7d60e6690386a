# Notes

## Open questions
None.

## Rules that must always hold
1. A fragment that fits two candidates, or two titles, is never guessed.
2. Every choice of mine that would not count is announced, along with the reason.
3. The normalized line always reads back as the same effective ranking. The only exception is a lone
   number typed while a question is open, which answers it: `1>dan` and then `5` gives `1>5`.
4. What I hear is what the contest's rules would count: nobody I didn't rank, nobody twice, and
   nobody out of my order.
5. A correction changes only what I asked for, and one that isn't understood changes nothing. `put` at
   a skipped rank never moves anyone else to a later rank.
6. Everything is said in plain lines of text that a screen reader can speak, with no grid, color or
   control codes.
7. An entry with a letter always fits a name if its words start words of the name in order, or if,
   joined up, it starts the name from one of its words onward. So a whole name fits wherever I put or
   leave out spaces and hyphens. Only rule 8 or 9 prevents that.

   Today that's met by runs. A fragment fits a name or a title when its words can be divided into runs,
   in order, so that each run, with spaces and punctuation left out, starts the name from one of its
   words onward. Each run begins at a later word of the name than the run before it reached.
8. Two names with a comma, semicolon, slash or less-than sign between them are never taken for one
   candidate whose name lacks that sign.
9. In a line that I type, a tab always acts as a space, and is quoted as one. So is any white space that
   isn't a control code. An entry with any other control code in it, such as an arrow key sends, or
   with U+FFFD, fits nobody. Ctrl-K, Ctrl-L, a carriage return and U+0085 are ignored at the ends of a
   line, like all white space. Anywhere else, even beside a sign, they get the reply that Ctrl-A would.
10. A line with a name, a sign or a command in it is never read one digit to a rank. In a line that is
    read that way, a digit that's too high is asked about, and never dropped. Only 0 to 9 are digits,
    and a line with a 0 in front, such as `012`, is never a ballot number.
11. Nothing that I type in one contest changes another, and moving or reviewing changes no ranking.
12. Each contest is counted and read back as it would be alone, in the review too, and its normalized
    line in the farewell is the same as well.
13. I never change contests without hearing where I am.

## Other rules that a user would notice
Names:
- No fit is preferred, not even a whole name. `lee` is asked about if there's both a Lee and a Leena,
  even if one of them is already ranked.
- Apostrophes, what looks like one, and invisible characters are dropped, so `brie` doesn't fit
  O'Brien. Other punctuation separates words.
- An entry with no letter that isn't just digits, such as `3.`, fits nobody, even if a name has those
  digits.
- An entry that fits nobody gets a hint about the greater-than sign if it has a space or one of rule
  8's signs. The wide, small and upright forms of those signs count as the same signs, and so do the
  Arabic comma and semicolon and the ideographic comma.
- Command words ignore case and win over names, even whole ones. `read` alone is the command, and
  `add fox>ben` is refused as a correction even if there's an Addison Fox. With a `>` or `=` right after
  the word, as in `read>` or `contest > 2`, the line is a ranking.
- A `>` or `=` in a name divides it, and a name doesn't fit if it's typed with a space inside one
  character. A ballot number always works.

Counting:
- A rank is judged as a tie before it's judged as a repeat, so the repeat rule sees the second rank of
  `mar>mar=lee` only if ties are allowed.
- A candidate whose earlier mark didn't count is no repeat. Where ties are ignored, `mar=lee>mar`
  counts for Maria.
- One candidate twice at the same rank counts once, and never stops the count. The extra is announced.
- Empty ranks before the first mark are skipped ranks, and those after the last mark are dropped. A
  rank whose tie or repeat was passed over isn't a skipped rank.
- A skipped rank uses up one of the contest's ranks. A tie uses one, however many are in it.
- Everything after a stop is given that stop as its reason.

Corrections and the conversation:
- Corrections apply to the ranking as typed, including what wouldn't count. One that names a candidate
  to remove, put, swap or change affects every mark for that candidate.
- A rank that `remove` or `put` empties is closed up, and `put` gives the rank that the candidate has
  afterward. If it closes up an earlier rank, `put` inserts at a skipped rank and doesn't fill it, so
  after `1>2>>4`, `put 1 at rank 3` gives `2>>1>4`.
- A correction is refused while a question is open, or if it has its `to`, `at` or `and` twice.
- A correction with an unclear name is refused, and isn't asked about. If the name fits several
  candidates, the reply ends by saying to type it all again with a ballot number, since a number alone
  would start a new ranking.
- A step that changes nothing, such as retyping the same ranking, is no step for `undo`, which takes
  back the change before it.
- A blank line gets no reply, and a line that isn't UTF-8 is refused. A refused line doesn't change the
  exit code.

Contest files:
- A value with a tab or another control code inside it is refused.
- The files are read in order, and the first that's wrong is named, with no greeting. A file that's
  given twice is two contests.

With several contests:
- `next`, `back`, `contest` and `review` are commands only if there are several. With one contest
  they're just names.
- `next` in the last contest, or `back` in the first, only says that it's the last or the first.
- A number after `contest` is a position, even if a title has that number. A fragment of a title isn't
  divided at a `>` or `=`, which is just punctuation there.
- If `contest` means no single contest, nothing changes, and every heading is given.
- Going to the current contest is an arrival too, with its heading and what `read` would say.
- The hint about another contest comes each time that its question is repeated. A ballot number that's
  too high gets no such hint.
- The review calls a contest blank if nothing in it would count, whether or not it's ranked. Any other
  "would not count in full" if an entry wouldn't count, even a doubled one. A skipped rank is no entry.
