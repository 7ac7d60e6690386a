# Notes

## Open questions
None.

## Rules that must always hold
1. A name fragment that fits two candidates is never guessed.
2. Every choice of mine that would not count is announced, along with the reason.
3. The normalized line always reads back as the same effective ranking. The only exception is a lone
   number typed while a question is open, which answers it: `1>dan` and then `5` gives `1>5`.
4. What I hear is what the contest's rules would count: nobody I didn't rank, nobody twice, and
   nobody out of my order.
5. A correction changes only what I asked for, and one that isn't understood changes nothing.
6. Everything is said in plain lines of text that a screen reader can speak, with no grid, color or
   control codes.
7. If I type a candidate's whole name, and it has a letter, it fits that candidate wherever I put or
   leave out spaces and hyphens. That's about an entry, once the line has been divided.
8. Two names with a comma, semicolon, slash or less-than sign between them are never taken for one
   candidate whose name lacks that sign.
9. Nothing that I type in one contest changes another, and moving or reviewing changes no ranking.
10. Each contest is counted and read back as it would be alone, in the review too, and its normalized
    line in the farewell is the same as well.
11. I never change contests without hearing where I am, and a fragment that fits two titles is never
    guessed.
12. A digit that's too high in a number pad line is asked about, and never dropped.
13. A line with a name, a sign or a command in it is never read one digit to a rank.
14. `put` at a skipped rank never moves anyone else to a later rank.
15. A fragment with a letter fits a name if its words start words of the name in order, or if, joined
    up, it starts the name from one of its words onward. Only rule 8 or a stray code prevents that.
16. In a line that I type, a tab always acts as a space, and an entry with any other control code in it
    fits nobody.

## Other rules that a user would notice
- A whole name gets no preference: `lee` is asked about if there's both a Lee and a Leena.
- A fragment is asked about even if all but one of its candidates are already ranked.
- A fragment fits a name or a title when its words can be divided into runs, in order, so that each run,
  with spaces and punctuation left out, starts the name from one of its words onward. Each run begins
  at a later word of the name than the run before it reached. No way of dividing is preferred.
- Apostrophes, what looks like one, and invisible characters are dropped, so `brie` doesn't fit
  O'Brien. Other punctuation separates words.
- An entry with a comma, semicolon, slash or less-than sign that fits nobody gets the hint about the
  greater-than sign, as one with a space does. The wide, small and upright forms of those signs count
  as the same signs, and so do the Arabic comma and semicolon and the ideographic comma.
- A line of two or more of the digits 0 to 9 has one rank for each digit, unless it answers a question
  or is a ballot number. Any space at its ends is ignored, even a tab.
- A line that's one of the contest's ballot numbers, with no 0 in front, is that candidate. With twelve
  candidates that's `10`, `11` and `12`, and `120` gives `1>2`.
- Otherwise an entry of just the digits 0 to 9 is one ballot number. Any other entry with no letter,
  such as `3.`, fits nobody, even if a name has those digits.
- An entry with a control code in it, such as an arrow key sends, or with U+FFFD, fits nobody.
- A tab, or any white space that isn't a control code, gets the reply that an ordinary space would, and
  is quoted as one. In a contest file, a tab inside a value is refused.
- Ctrl-K, Ctrl-L, a carriage return and U+0085 are ignored at the ends of a line. Anywhere else, even
  beside a sign or a space, each gets the reply that Ctrl-A would.
- A contest chooses from just the options for ties, skipped ranks and repeats that README.md lists.
- A rank is judged as a tie before it's judged as a repeat, so the repeat rule sees the second rank of
  `mar>mar=lee` only if ties are allowed.
- A candidate whose earlier mark didn't count is no repeat. Where ties are ignored, `mar=lee>mar`
  counts for Maria.
- One candidate twice at the same rank counts once, and never stops the count. The extra is announced.
- Empty ranks before the first mark are skipped ranks. Those after the last mark are dropped.
- A skipped rank uses up one of the contest's ranks. A tie uses one, however many are in it.
- A rank whose tie or repeat was passed over isn't a skipped rank.
- Everything after a stop is given that stop as its reason.
- Command words win over names: `read` alone is the command, and `read>` ranks a candidate Reade.
  `add fox>ben` is refused as a correction, even if there's an Addison Fox.
- A whole name is no exception. `change now` is a correction even if there's a candidate Change Now,
  and a `>` or `=` in a name divides it. Nor does a name fit if it's typed with its U+FFFD, or with a
  space inside one character. A ballot number always works.
- Corrections apply to the ranking as typed, including what wouldn't count.
- `remove`, `put`, `swap` and `change` with a name affect every mark for that candidate. A rank that
  `remove` or `put` empties is closed up. `put` gives the rank that the candidate has afterward.
- `put` fills a skipped rank unless it closes up an earlier one. Then it inserts, as at any other rank,
  so after `1>2>>4`, `put 1 at rank 3` gives `2>>1>4`.
- A correction with an unclear name is refused, and isn't asked about. So is one that's typed while a
  question is open, or that has its `to`, `at` or `and` twice.
- If a correction is refused for a name that fits several candidates, the reply ends by saying to type
  it all again with a ballot number, since a number alone would start a new ranking.
- While a question is open, a line with `=` and no `>` that's taken as a ranking replaces the whole
  ranking. Its reply begins "A tie cannot answer a question, so this is a new ranking."
- A step that changes nothing, such as retyping the same ranking, is no step for `undo`, which takes
  back the change before it.
- A blank line gets no reply, and a line that isn't UTF-8 is refused.
- After a refused correction or a line that isn't UTF-8, the earlier ranking stands, and the farewell
  gives its line with exit code 0.

With several contests:
- `next`, `back`, `contest` and `review` ignore case and win over names, so `back>` and `contest > 2`
  are rankings. With one contest they're just names.
- `next` in the last contest, or `back` in the first, only says that it's the last or the first.
- A number after `contest` is a position, even if a title has that number. A fragment of a title isn't
  divided at a `>` or `=`, which is just punctuation there.
- If `contest` means no single contest, nothing changes, and every heading is given.
- Going to the current contest is an arrival too, with its heading and what `read` would say.
- The hint about another contest comes each time that its question is repeated. A ballot number that's
  too high gets no such hint.
- The review calls a contest blank if nothing in it would count, whether or not it's ranked. Any other
  "would not count in full" if an entry wouldn't count, even a doubled one. A skipped rank is no entry.
- The files are read in order, and the first that's wrong is named, with no greeting. A file that's
  given twice is two contests.
