# Reviews

## 2027-01-07, at ad68ded
I found one small bug, in the wording of a question. I found no wrong count, lost ranking or crash.

### What I tried
All of it went through the built program.

- 1,500 drawn ballots of one to three contests, with 1 to 40 candidates and every rule, against a model
  of my own. Names, ballot numbers and number pad lines agreed, answers too, and each normalized line
  read back.
- 200,000 lines of jumbled commands, signs, huge numbers and arrow keys. None gave a crash or a control
  code.
- Every letter below U+2000 in a name: as it is, in either case, decomposed and without its accents.
  The few that didn't fit, such as `и` for `й`, got a question.
- Corrections at the edges of the ranks, names that are keywords, and commands at an open question.
- Contest files with CR LF, in UTF-16, cut short, joined together and behind a link. A terminal, a
  pipe, a full disk, and the program piped into itself.
- 1,000 candidates with 100,000 names, tied entries or digits in a line. The slowest took 1.2 s.

### Bugs
Unless it says otherwise, each input is for examples/willow-creek.txt.

1. **A tab between two choices is read back as a garbled letter, with no hint.** This one is minor.
   - Input: `printf 'mar\tben\n'`, or `printf '3\t1\t2\n'`.
   - Right answer: the question that `mar ben` gets, since NOTES.md says that a tab is just a space,
     and that an entry with a space gets the hint. `add mar`, a tab and `ben` does get it.

         At rank 1, "mar ben" does not start any candidate's name. In a ranking, choices need a greater-than sign between them.

   - What it did: it put U+FFFD for the tab, and didn't tell the voter what to type. A no-break space
     loses the hint too.

         At rank 1, "mar�ben" does not start any candidate's name.

### For the owner to decide
These follow README.md or NOTES.md, but could hurt a voter. Whatever ranking results is read back truly.

1. **With ten or more candidates, some number pad lines are one candidate.** With twelve, `12` ranks
   candidate 12 alone, where the ticket says `1>2`, while `13` is `1>3`. `help` says "one digit for each
   rank", with no exception. This is the open question in NOTES.md.
2. **A number after a refused correction replaces the whole ranking.** Type `1>2` and then `add dan`.
   The refusal lists Dana Kim, number 4, and Daniel Ruiz, number 5, much as a question does. A voter
   who answers `4` hears "Everything you ranked would count", and the ranking is now just `4`. `undo`
   brings it back.
3. **Removing or moving one candidate can stop another from counting.** All of `1>>2>>3` counts. After
   `remove 2` or `put 2 at rank 1`, the two skipped ranks are side by side, and Lee Novak no longer
   counts. The readback says so, and why.
4. **Two choices with an uncaught sign between them can become one, with no question.** With a Lee Kim,
   a Lee Novak and a Dana Kim, `lee kim`, `lee.kim` and `lee+kim` are all Lee Kim. So are `lee＞kim`
   and `lee＝kim`, with the wide forms of the program's own signs, though `lee＜kim` is asked about.
5. **A command wins over a name, even as an answer.** With a Pat Donegan and a Donna Ray, `1>don` asks
   who is meant, and the answer `done` ends the practice.
6. **A name with `to` in it can't always be used in `change`.** In examples/willow-creek-schools.txt,
   `change 2 to linh to` is refused with only the general example, which doesn't say what was wrong.
7. **A contest file that's cut short can pass.** If it ends at `candidate: Lee`, the contest has three
   candidates, and the third is "Lee".
