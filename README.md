# Ranked Ballot Readback

This program lets a blind voter practice ranked voting without moving through a large grid. It's meant
for an accessibility office to offer, with made-up candidates, in a terminal with a screen reader. You
type a ranking on one line, and it says in plain sentences how the contest's rules would count it.
Nothing is saved, and no vote is cast.

## Trying it
Build the program, and give it a contest file and a ranking:

    stet release -o out/readback
    echo 'mar>2>lee=kim' | out/readback examples/willow-creek.txt

That ranks Maria first and candidate 2 second, and ties Lee and Kim for third. The second command prints:

    This is a practice ballot for Mayor of Willow Creek.
    Type names or ballot numbers, best first, with a greater-than sign between them.
    Type list for the candidates, help for more, or done to finish.
    2 entries would count, and 2 would not.
    Your first choice is Maria Okafor, number 1.
    Your second choice is Ben Tran, number 2.
    At rank 3, Lee Novak, number 3, would not count, because rank 3 is a tie, and this contest stops counting at a tie.
    At rank 3, Dana Kim, number 4, would not count, because rank 3 is a tie, and this contest stops counting at a tie.
    Normalized line: 1>2
    Practice is over. No vote was cast.
    Normalized line: 1>2

To practice at the keyboard, run `out/readback examples/willow-creek.txt`, and it answers each line as
you type it. After the ranking above, `put kim at rank 4` breaks the tie, and the normalized line
becomes `1>2>3>4`. Type `done` to finish.

## What to type
A ranking has `>` between ranks and `=` between tied candidates. To skip a rank, leave it empty or type
`0`. A candidate is a ballot number, or the start of any word of the name, in any case and with or
without accents. You needn't know where a name has its spaces and hyphens: `delacruz` fits Ana De La
Cruz, and `maryann` fits both Mary-Ann and Maryanne. You can leave out a part of the name, such as a
middle initial, but only if you type a space or other break there: `ana delacruz` fits Ana M. De La
Cruz, and `anadelacruz` doesn't.

If an entry fits two candidates or none, you're asked who you mean, and can answer with just a number or
a name. A tie such as `4=5` is no answer but a new ranking, and you're told so.

On a number pad, type one digit for each rank: `312` is `3>1>2`, and `301` is `3>0>1`. That's for a
line with only digits. In an answer, in a correction, after `contest`, or in a line such as `31>2`,
digits in a row are one number. So is a line that's exactly one of the contest's ballot numbers, since
it may be a normalized line. With twelve candidates, `12` is candidate 12, while `13` is `1>3` and
`120` is `1>2`.

An entry with a comma, semicolon, slash or less-than sign fits only a name that has each of those signs
that the entry has. So `hill, jr` fits Sam Hill, Jr., and `lee,kim` is asked about. Spaces and other
punctuation aren't caught in that way: if there's a Lee Kim, `lee kim` or `lee.kim` is that one
candidate, even if you meant two.

Corrections take names or ballot numbers too:

- `add lee` adds a last choice.
- `remove lee` removes a candidate, and `remove rank 2` removes a rank, even a skipped one.
- `put lee at rank 1` moves or inserts a candidate. At a skipped rank, it fills that rank.
- `swap lee and kim` swaps two candidates.
- `change lee to kim` replaces a candidate, and `change rank 2 to lee=kim` replaces a rank.

The other commands are `undo`, `read` (the ranking again), `list` (the candidates), `rules`, `help`,
and `done` or `quit`.

The normalized line has only what counts, by ballot number. It's `0` if nothing does. With one contest
it's also the last thing printed, so a script can write:

    echo 'mar>>ben>mar' | out/readback examples/willow-creek.txt | tail -n 1

That line starts with `Normalized line: ` unless there's no ranking or a question is open. A line that
was refused leaves the ranking before it in place.

The exit code is 1 if a question was left unanswered, 2 for a wrong command line or contest file, and
3 if input or output failed.

## A whole ballot
Give several contest files, in ballot order:

    out/readback examples/willow-creek.txt examples/willow-creek-schools.txt

Each contest has its own candidates, rules, ranking and undo, and the commands above act on the one
that you're in. There are four more, which wait until any open question is answered:

- `next` and `back` move by one contest.
- `contest 2` goes by position, and `contest sch` to the only title that fits, as a name would.
- `review` reads back every contest, and says which would be blank or would not count in full.

On arrival you hear where you are, any rules that differ from those of the contest that you left, and
your ranking there. If an entry fits nobody in your contest, you're told each contest where it does.
The farewell gives each contest's heading, and then its normalized line or why it has none.

## The contest file
Each line is a setting, a colon and a value, and `#` begins a comment line. See
[examples/willow-creek.txt](examples/willow-creek.txt). Only `ranks` may be left out.

- `contest` is the title.
- `ties` is `allow` (they share a choice), `ignore` (that rank is passed over) or `stop`.
- `skipped ranks` is `ignore`, `stop`, or `stop at two` for two in a row.
- `repeats` is `ignore` (the candidate counts once) or `stop`.
- `ranks` is how many ranks the ballot has. Without it, there's no limit.
- `candidate` is a name, with one line for each. The first has ballot number 1.

With `stop`, nothing counts at that rank or after it.

## What's proved and what's tested
These are proved for every contest and every typed line:

- **Nothing is guessed.** A fragment is taken for a candidate or a contest only if it fits that one and
  no other. If any entry isn't understood, even a digit that's too high, your ranking isn't replaced.
- **You hear what would count.** A choice counts exactly when the rules say so, as
  [src/counting.stet](src/counting.stet) defines them. The readback gives each choice that counts, and
  a true reason for each that doesn't.
- **The normalized line reads back** as the same counted ranking, with no question. The exception is a
  lone number typed while a question is open, which answers it.
- **A correction changes only what it asks for,** and a refused one changes nothing. `remove` and `put`
  leave the other candidates' order and ties alone, and `put` at a skipped rank moves nobody else to a
  later rank. Both can still change who counts: after `1>>2>>3`, `remove 2` leaves two skipped ranks in
  a row, which may stop the count.
- **You hear about every change.** An answer replaces just the entry that was asked about, and `undo`
  cancels the question or goes back one ranking.
- **Contests stay apart.** A line changes no contest but the one that you're in, a move says where you
  are, and the review reads each contest back as it would be alone.

The proofs rest on some parts that are only tested, and they don't show that the program never crashes.
These are only tested:

- How a name or a title is divided into words, and how case, accents, signs and invisible characters are
  treated. So it's only tested that a whole name fits however it's spaced.
- Which lines are taken for corrections, moves or a review, and that a well-formed one is understood.
- That inside a line, a tab or an unusual space gets the same reply as a space, and any other control
  code the same as Ctrl-A. That a number pad line gets the reply that it would with greater-than signs.
- What's said in questions, refusals, the greeting, `list`, `rules` and `help`, when a hint is given,
  and which rules are said to differ on a move. That everything is plain text with no control codes.
- Reading the contest files, when the practice ends, and the exit codes.
- Large inputs, up to 1,000 candidates, 200 contests and 100,000 entries in a line.

The program hasn't been tried with a real screen reader.

## Changing it
Run `stet prove --thorough` and `stet test --thorough --scripts` to check a change, and
`stet prove --list-claims` to read exactly what's proved. [NOTES.md](NOTES.md) has the finer rules. To
follow a typed line through the code, start at `Practice.respond` in
[src/practice.stet](src/practice.stet).
