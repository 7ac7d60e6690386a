# Reviews

## 2027-01-07, at ad68ded
I found one small bug, in the wording of a question. I found no wrong count, lost ranking or crash.

### What I tried
All of it went through the built program.

- 1,500 drawn ballots of one to three contests, with 1 to 40 candidates and every rule, against a model
  of my own. Names, ballot numbers and number pad lines agreed, answers too, and each normalized line
  read back.
- 200,000 lines of jumbled commands, signs, huge numbers and arrow keys. None gave a crash or a control
  code.
- Every letter below U+2000 in a name: as it is, in either case, decomposed and without its accents.
  The few that didn't fit, such as `и` for `й`, got a question.
- Corrections at the edges of the ranks, names that are keywords, and commands at an open question.
- Contest files with CR LF, in UTF-16, cut short, joined together and behind a link. A terminal, a
  pipe, a full disk, and the program piped into itself.
- 1,000 candidates with 100,000 names, tied entries or digits in a line. The slowest took 1.2 s.

### Bugs
Unless it says otherwise, each input is for examples/willow-creek.txt.

1. **A tab between two choices is read back as a garbled letter, with no hint.** This one is minor.
   - Input: `printf 'mar\tben\n'`, or `printf '3\t1\t2\n'`.
   - Right answer: the question that `mar ben` gets, since NOTES.md says that a tab is just a space,
     and that an entry with a space gets the hint. `add mar`, a tab and `ben` does get it.

         At rank 1, "mar ben" does not start any candidate's name. In a ranking, choices need a greater-than sign between them.

   - What it did: it put U+FFFD for the tab, and didn't tell the voter what to type. A no-break space
     loses the hint too.

         At rank 1, "mar�ben" does not start any candidate's name.

### For the owner to decide
These follow README.md or NOTES.md, but could hurt a voter. Whatever ranking results is read back truly.

1. **With ten or more candidates, some number pad lines are one candidate.** With twelve, `12` ranks
   candidate 12 alone, where the ticket says `1>2`, while `13` is `1>3`. `help` says "one digit for each
   rank", with no exception. This is the open question in NOTES.md.
2. **A number after a refused correction replaces the whole ranking.** Type `1>2` and then `add dan`.
   The refusal lists Dana Kim, number 4, and Daniel Ruiz, number 5, much as a question does. A voter
   who answers `4` hears "Everything you ranked would count", and the ranking is now just `4`. `undo`
   brings it back.
3. **Removing or moving one candidate can stop another from counting.** All of `1>>2>>3` counts. After
   `remove 2` or `put 2 at rank 1`, the two skipped ranks are side by side, and Lee Novak no longer
   counts. The readback says so, and why.
4. **Two choices with an uncaught sign between them can become one, with no question.** With a Lee Kim,
   a Lee Novak and a Dana Kim, `lee kim`, `lee.kim` and `lee+kim` are all Lee Kim. So are `lee＞kim`
   and `lee＝kim`, with the wide forms of the program's own signs, though `lee＜kim` is asked about.
5. **A command wins over a name, even as an answer.** With a Pat Donegan and a Donna Ray, `1>don` asks
   who is meant, and the answer `done` ends the practice.
6. **A name with `to` in it can't always be used in `change`.** In examples/willow-creek-schools.txt,
   `change 2 to linh to` is refused with only the general example, which doesn't say what was wrong.
7. **A contest file that's cut short can pass.** If it ends at `candidate: Lee`, the contest has three
   candidates, and the third is "Lee".

## 2027-01-07, a second review, at dcf56c7
I looked where the review above didn't. I found one small bug, and no wrong count, lost ranking or crash.

### What I tried
All of it went through the built program.

- 2,000 drawn conversations on ballots of two to four contests, 200,000 lines in all, against a model of
  my own. They mixed every correction with answers, `undo`, moves and `review`. The questions, refusals,
  hints, headings, normalized lines and exit codes agreed. The release build printed just the same.
- Every Unicode character as an entry, quoted in a question, and between two names. Every letter and
  mark from U+2000 up in a name, in either case and decomposed. Names with joiners and direction marks.
- Names as ballots print them: with initials, surname first, with "Jr.", in pairs, and twice over.
- Wrong command lines, odd file names, slips in each setting, Windows-1252, a byte-order mark on the
  input, and closed input or output.
- At a terminal: control keys, input that ends in mid-line, and a stop and resume while typing.
- A line of 10 MB, a million skipped ranks, 400,000 accents on one letter, and 3,000 corrections, undos
  or answers in a row. The slowest took 2.6 s.

### Bugs
Unless it says otherwise, each input is for examples/willow-creek.txt.

1. **An entry with Ctrl-K, Ctrl-L or a carriage return inside it is taken for a name.** This one is minor.
   - Input: `printf 'ma\fria\n'`, or type `ma`, Ctrl-L and `ria` at a terminal. U+0085 does it too.
   - Right answer: a question, as with Ctrl-A in the same place. NOTES.md says that an entry with a
     control code fits nobody, and excepts only the tab.
   - What it did: it took the code for a space, and said "Your first choice is Maria Okafor, number 1."
     With a Lee Kim, a Lee Novak and a Dana Kim, `printf 'lee\rkim\r'` ranks Lee Kim with no question.

### For the owner to decide
These could hurt a voter, though an owner could have wanted them. Whatever ranking results is read back
truly.

1. **Spaces and hyphens matter again once part of a name is left out, such as a middle initial.** With
   Mary-Ann J. Cole and Maryann Coleman, `mary ann cole` is asked about, but `maryann cole` is Coleman,
   with no question. With Ana M. De La Cruz, `ana de la cruz` fits, and `ana delacruz` fits nobody. That
   follows the two ways of fitting in NOTES.md, but README.md says "You needn't know where a name has
   its spaces and hyphens", and the first is much like the fault in the ticket on names that sound alike.
2. **A word of conversation can be a name.** After `1>2>3`, typing `ok` replaces the ranking with Maria
   Okafor alone. When `1>dan` asks who is meant, and offers "0 for nobody", `no` ranks Lee Novak.
3. **An answer needn't be one of the candidates who were offered.** `1>dan` offers two. A voter who
   answers `2`, for the second of them, ranks Ben Tran.
4. **`undo` after a step that changed nothing takes back the step before it.** After `1>2`, `1>2>3` and
   `put 3 at rank 3`, `undo` gives `1>2`. Retyping the same ranking does it too. The voter isn't told that
   the step changed nothing, and neither README.md nor NOTES.md has this rule.
5. **`put` at a skipped rank doesn't fill it.** All of `1>>3>4>5` counts, and the voter hears "Rank 2 is
   skipped." After `put 2 at rank 2`, rank 3 is skipped, and Daniel Ruiz is past the last rank.
6. **On a number pad, a ballot number from 10 up is read as two ranks.** With twelve candidates, `10`
   is candidate 10, but `1012` counts for 1 and 2. Nothing says how to rank 10 and then 12.
7. **Some likely slips get advice that doesn't help.** `swap rank 1 and rank 2` and `remove rank two` are
   told that choices need a greater-than sign. `3+1+2` and `3-1-2`, from a number pad, get no hint.
8. **A name that's written with no space fits only from its start.** `민수` doesn't fit 김민수, nor `小明`
   王小明, though `help` says that the start of a first or last name is enough.
