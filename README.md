# Ranked Ballot Readback

Practice ranked voting without a grid. Type a line such as `mar>2>lee=kim`, and hear in plain
sentences how the contest's rules would count it. Nothing is saved, and no vote is cast.

Build it with `stet release -o out/readback`. Then start it with a contest file:

    out/readback examples/willow-creek.txt

Typing `mar>2>lee=kim` gives:

    2 entries would count, and 2 would not.
    Your first choice is Maria Okafor, number 1.
    Your second choice is Ben Tran, number 2.
    At rank 3, Lee Novak, number 3, would not count, because rank 3 is a tie, and this contest stops counting at a tie.
    At rank 3, Dana Kim, number 4, would not count, because rank 3 is a tie, and this contest stops counting at a tie.
    Normalized line: 1>2

Typing `put kim at rank 4` next breaks the tie, and the normalized line becomes `1>2>3>4`.

## What to type
A ranking has `>` between ranks and `=` between tied candidates. Nothing, or `0`, skips a rank. A
candidate is a ballot number, or the start of any word of the name, in any case and with or without
accents. You needn't know where a name has its spaces and hyphens: `delacruz` fits Ana De La Cruz, and
`maryann` fits both Mary-Ann and Maryanne. You can leave out a part of the name, such as a middle
initial, but only if you type a space or other break there: `ana delacruz` fits Ana M. De La Cruz, and
`anadelacruz` doesn't.

If an entry fits two candidates or none, you're asked who you mean, and can answer with just a number or
a name. A tie such as `4=5` is no answer but a new ranking, and you're told so.

On a number pad, type one digit for each rank: `312` is `3>1>2`, and `301` is `3>0>1`. That's for a
line with only digits. In an answer, in a correction, after `contest`, or in a line such as `31>2`,
digits in a row are one number. So is a line that's exactly one of the contest's ballot numbers, since
it may be a normalized line. With twelve candidates, `12` is candidate 12, while `13` is `1>3` and
`120` is `1>2`.

An entry with a comma, semicolon, slash or less-than sign fits only a name that has each of those signs
that the entry has. So `hill, jr` fits Sam Hill, Jr., and `lee,kim` is asked about. Spaces and other
punctuation aren't caught in that way: if there's a Lee Kim, `lee kim` or `lee.kim` is that one
candidate, even if you meant two.

Corrections take names or ballot numbers too:

- `add lee` adds a last choice.
- `remove lee` removes a candidate, and `remove rank 2` removes a rank, even a skipped one.
- `put lee at rank 1` moves or inserts a candidate. At a skipped rank, it fills that rank.
- `swap lee and kim` swaps two candidates.
- `change lee to kim` replaces a candidate, and `change rank 2 to lee=kim` replaces a rank.

The other commands are `undo`, `read` (the ranking again), `list` (the candidates), `rules`, `help`,
and `done` or `quit`.

The normalized line has only what counts, by ballot number. It's `0` if nothing does. With one contest
it's also the last thing printed, so a script can write:

    echo 'mar>>ben>mar' | out/readback examples/willow-creek.txt | tail -n 1

That line starts with `Normalized line: ` unless there's no ranking or a question is open. A line that
was refused leaves the ranking before it in place.

The exit code is 1 if a question was left unanswered, 2 for a wrong command line or contest file, and
3 if input or output failed.

## A whole ballot
Give several contest files, in ballot order:

    out/readback examples/willow-creek.txt examples/willow-creek-schools.txt

Each contest has its own candidates, rules, ranking and undo, and the commands above act on the one
that you're in. There are four more, which wait until any open question is answered:

- `next` and `back` move by one contest.
- `contest 2` goes by position, and `contest sch` to the only title that fits, as a name would.
- `review` reads back every contest, and says which would be blank or would not count in full.

On arrival you hear where you are, any rules that differ from those of the contest that you left, and
your ranking there. If an entry fits nobody in your contest, you're told each contest where it does.
The farewell gives each contest's heading, and then its normalized line or why it has none.

## The contest file
Each line is a setting, a colon and a value, and `#` begins a comment line. See
[examples/willow-creek.txt](examples/willow-creek.txt). Only `ranks` may be left out.

- `contest` is the title.
- `ties` is `allow` (they share a choice), `ignore` (that rank is passed over) or `stop`.
- `skipped ranks` is `ignore`, `stop`, or `stop at two` for two in a row.
- `repeats` is `ignore` (the candidate counts once) or `stop`.
- `ranks` is how many ranks the ballot has. Without it, there's no limit.
- `candidate` is a name, with one line for each. The first has ballot number 1.

With `stop`, nothing counts at that rank or after it.

## What's proved and what's tested
These are proved for every contest and every typed line. They rest on some parts that are only tested,
which are listed below. A mark is one candidate at one rank. The effective ranking is the marks that count.

- **Names.** In a ranking, an answer or a correction, a fragment is taken for a candidate exactly when
  it fits that candidate and no other, and has no stray control code such as an arrow key sends. A
  number means that ballot number, and one that's too high isn't understood. If any entry isn't
  understood, there's no new ballot. The candidates found for a question are just those that its
  entry fits.
- **White space.** Before a line is read, the white space at its ends is dropped, and none is left
  inside it but ordinary spaces. Nothing else in it is changed.
- **What fits a name.** A fragment never fits if it has no letter, or has a comma, semicolon, slash or
  less-than sign that the name lacks. Otherwise it fits exactly when its words can be divided into
  runs that each start the name from one of its words onward, ignoring the breaks between words, and
  that each begin past the word that the run before reached. So it fits if it's one such run, as
  `delacruz` is for Ana De La Cruz, or if its words start words of the name in order.
- **The number pad.** A line of two or more digits has one rank for each digit, in order, unless it
  answers a question or is itself a ballot number, as `12` is with twelve candidates. No other line is
  read that way. If a digit is too high, there's no new ballot. Every digit is kept, and a question is
  opened at the rank of one that's too high.
- **Counting.** A mark counts exactly when the rules say that it does. Counting stops at the first
  rank where they say it must, and nothing counts there or after it. The effective ranking has only
  candidates who were ranked, each once and in the voter's order, with no forbidden tie and no more
  ranks than the contest has. The rules are as `required_stop` and `must_count` define them in
  [src/counting.stet](src/counting.stet).
- **Reasons.** Each mark that doesn't count gets one reason, and all that it says is true. A candidate
  who "already counts" does count, at an earlier rank or the same one as it says. A stop is the first
  one, and "only N ranks" is the contest's own limit.
- **The readback.** It's word for word what [src/wording.stet](src/wording.stet) gives: the summary
  with its numbers, each choice with its place, names, ballot numbers and any rank that it moved up
  from, a sentence for each lost mark and skipped rank, the normalized line, and nothing else.
- **The normalized line.** However the ballot was made, typing its normalized line gives the same
  effective ranking, with no question. The exception is a lone number typed while a question is
  open, which answers it. The farewell gives each contest's current line, and none for one with
  an open question.
- **Corrections.** One that's accepted makes just the change that its words ask for, and one that's
  refused changes nothing. Once it's understood, a correction is refused only for a candidate or a
  rank that isn't there, or an open question. `remove` and `put` of a candidate leave everyone else's
  order and ties alone, and add no skipped rank. `put` at a skipped rank moves nobody else to a later
  rank. Both can still change who counts: after `1>>2>>3`, `remove 2` leaves two skipped ranks in a row,
  which may stop the count. If a correction is refused for a name that fits several candidates, the
  reply ends by saying to type it all again.
- **The conversation.** An answer replaces just the entry that was asked about. `undo` cancels the
  question, or else goes back one ballot. `read`, `list`, `rules`, `help`, `done` and `quit` change
  neither. After any change, the reply gives the open question or the readback of the current ballot,
  if there is one. A tie that's typed at a question, with no `>`, is first announced as a new ranking.
  Each line that's read gets its reply, and only the greeting, the replies and the farewell are printed.
- **Several contests.** Each contest follows the rules above, and a line changes no contest but the
  current one. A move or a review changes no ranking, and is refused while a question is open. A move
  goes where it was asked to, and gives that contest's heading first and any readback last. A number
  after `contest` is a position. A fragment means a contest exactly when it fits that title and no
  other, and has no stray control code.
- **The review.** It gives each heading in order, with the readback that the contest has alone. It
  calls a contest blank exactly when no mark counts, and says that it would not count in full exactly
  when some marks count and some don't. It ends with where you are.
- **Hints.** The search of other contests for a fragment finds just those where it fits anyone, in order.

The proofs are about calls that return, so it isn't proved that the program never crashes. Indexes
and sums that the compiler couldn't prove safe are checked at run time.

Only tested:

- The rest of what fits a name or a title: how text is divided into words, what a letter is, which
  characters are those four signs, and how case, accents, hyphens, apostrophes and invisible characters
  are treated.
- Which lines are taken for a correction, a move or a review, how they're split into words, and that a
  well-formed correction is understood. It's proved that a line that starts with a digit is none of those.
- What you hear in a question, or after "Nothing changed": the rank, the entry, the candidates that are
  listed, and that a hint is given and is about that entry.
- That inside a line, a tab or any white space that isn't a control code gets the reply that a space
  does, and every other control code the reply that Ctrl-A does. Each is tried at each place in every
  kind of line.
- That a number pad line gets the same whole reply as it would with greater-than signs.
- That everything is plain text with no control codes. The tests hear every kind of reply, with drawn
  titles, names and typed lines, and with each control code in each of those.
- That a whole name fits wherever its spaces and hyphens are put or left out, with drawn names and
  with letters of every script.
- Reading the rules and candidates from the contest files, when the practice ends, and the exit codes.
- The wording of the greeting, `list`, `rules` and `help`, and which rules are said to differ on a move.
- Size: a script runs 1,000 candidates and a line of 100,000 entries through the built program, alone
  and on a ballot of 200 such contests. It also runs lines of 100,000 digits, names with tabs and
  skipped ranks, and a name of 1,000 words.

Counting with its reasons, corrections, the conversation and a whole ballot are also each compared
with a plain model. It hasn't been tried with a real screen reader.
