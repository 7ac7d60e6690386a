# Notes

## Open questions
- **Which rules may a contest choose from?** The spec names ties, skipped ranks and repeats, but no
  options. Ties may be allowed, ignored or stop the count. Skipped ranks may be ignored, or stop it
  at one or at two in a row. Repeats may be ignored or stop it. The office should compare these with
  the election that its voters are practicing for.
- **Is `mar>mar=lee` a tie or a repeat?** It's judged as a tie first, since a paper ballot would have
  two marks in that rank. The repeat rule sees the rank only if ties are allowed.
- **Is a candidate a repeat if the earlier mark didn't count?** No. Where ties are ignored,
  `mar=lee>mar` counts for Maria.

## Rules that must always hold
1. A name fragment that fits two candidates is never guessed.
2. Every choice of mine that would not count is announced, along with the reason.
3. The normalized line always reads back as the same effective ranking.
4. What I hear is what the contest's rules would count: nobody I didn't rank, nobody twice, and
   nobody out of my order.
5. A correction changes only what I asked for, and one that isn't understood changes nothing.
6. Everything is said in plain lines of text that a screen reader can speak, with no grid, color or
   control codes.
