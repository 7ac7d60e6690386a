# Notes

## Open questions
- **Does rule 7 outrank the way that a line is read?** It's taken to be about an entry, once the line
  has been divided. So `change now` is a correction even if there's a candidate Change Now, `add ison`
  is one even if there's an Addison, and a `>` or `=` in a name divides it. Nor does a whole name fit
  if it's typed with its U+FFFD, or with a space inside one character, as between a kana and its
  voicing mark. A ballot number always works. The alternative is to refuse a contest file with such a
  name, or to ask about a line that's both a command and a name.

## Rules that must always hold
1. A name fragment that fits two candidates, in either way, is never guessed.
2. Every choice of mine that would not count is announced, along with the reason.
3. The normalized line always reads back as the same effective ranking. The only exception is a lone
   number typed while a question is open, which answers it: `1>dan` and then `5` gives `1>5`.
4. What I hear is what the contest's rules would count: nobody I didn't rank, nobody twice, and
   nobody out of my order.
5. A correction changes only what I asked for, and one that isn't understood changes nothing.
6. Everything is said in plain lines of text that a screen reader can speak, with no grid, color or
   control codes.
7. If I type a candidate's whole name, and it has a letter, it fits that candidate wherever I put or
   leave out spaces and hyphens.
8. Two names with a comma, semicolon, slash or less-than sign between them are never taken for one
   candidate whose name lacks that sign.

## Other rules that a user would notice
- A whole name gets no preference: `lee` is asked about if there's both a Lee and a Leena.
- A fragment is asked about even if all but one of its candidates are already ranked.
- A fragment fits a name in either of two ways, and neither is preferred. Its words start words of the
  name in the same order. Or, with spaces and punctuation left out of both, it starts the name from
  one of the name's words onward.
- Apostrophes, what looks like one, and invisible characters are dropped, so `brie` doesn't fit
  O'Brien. Other punctuation separates words.
- An entry with a comma, semicolon, slash or less-than sign that fits nobody gets the hint about the
  greater-than sign, as one with a space does. The wide, small and upright forms of those signs count
  as the same signs, and so do the Arabic comma and semicolon and the ideographic comma.
- An entry of just the digits 0 to 9 is a ballot number. Any other entry with no letter, such as
  `3.`, fits nobody, even if a name has those digits.
- An entry with a control code in it, such as an arrow key sends, or with U+FFFD, fits nobody. A tab
  is just a space.
- A contest chooses from just the options for ties, skipped ranks and repeats that README.md lists.
- A rank is judged as a tie before it's judged as a repeat, so the repeat rule sees the second rank of
  `mar>mar=lee` only if ties are allowed.
- A candidate whose earlier mark didn't count is no repeat. Where ties are ignored, `mar=lee>mar`
  counts for Maria.
- One candidate twice at the same rank counts once, and never stops the count. The extra is announced.
- Empty ranks before the first mark are skipped ranks. Those after the last mark are dropped.
- A skipped rank uses up one of the contest's ranks. A tie uses one, however many are in it.
- A rank whose tie or repeat was passed over isn't a skipped rank.
- Everything after a stop is given that stop as its reason.
- Command words win over names: `read` alone is the command, and `read>` ranks a candidate Reade.
  `add fox>ben` is refused as a correction, even if there's an Addison Fox.
- Corrections apply to the ranking as typed, including what wouldn't count.
- `remove`, `put`, `swap` and `change` with a name affect every mark for that candidate. A rank that
  `remove` or `put` empties is closed up. `put` gives the rank that the candidate has afterward.
- A correction with an unclear name is refused, and isn't asked about. So is one that's typed while a
  question is open, or that has its `to`, `at` or `and` twice.
- While a question is open, a line with `=` and no `>` that's taken as a ranking replaces the whole
  ranking. Its reply begins "A tie cannot answer a question, so this is a new ranking."
- A blank line gets no reply, and a line that isn't UTF-8 is refused.
- After a refused correction or a line that isn't UTF-8, the earlier ranking stands, and the farewell
  gives its line with exit code 0.
