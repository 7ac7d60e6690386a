# Ranked Ballot Readback

Practice ranked voting without a grid. Type a line such as `mar>2>lee=kim`, and hear in plain
sentences how the contest's rules would count it. Nothing is saved, and no vote is cast.

Build it with `stet release -o out/readback`. Then start it with a contest file:

    out/readback examples/willow-creek.txt

Typing `mar>2>lee=kim` gives:

    2 entries would count, and 2 would not.
    Your first choice is Maria Okafor, number 1.
    Your second choice is Ben Tran, number 2.
    At rank 3, Lee Novak, number 3, would not count, because rank 3 is a tie, and this contest stops counting at a tie.
    At rank 3, Dana Kim, number 4, would not count, because rank 3 is a tie, and this contest stops counting at a tie.
    Normalized line: 1>2

Typing `put kim at rank 4` next breaks the tie, and the normalized line becomes `1>2>3>4`.

## What to type
A ranking has `>` between ranks and `=` between tied candidates. Nothing, or `0`, skips a rank. A
candidate is a ballot number, or the start of any word of the name, in any case and with or without
accents. If an entry fits two candidates or none, you're asked who you mean, and can answer with just
a number or a name.

Corrections take names or ballot numbers too:

- `add lee` adds a last choice.
- `remove lee` removes a candidate, and `remove rank 2` removes a rank, even a skipped one.
- `put lee at rank 1` moves or inserts a candidate.
- `swap lee and kim` swaps two candidates.
- `change lee to kim` replaces a candidate, and `change rank 2 to lee=kim` replaces a rank.

The other commands are `undo`, `read` (the ranking again), `list` (the candidates), `rules`, `help`,
and `done` or `quit`.

The normalized line has only what counts, by ballot number. It's `0` if nothing does. It's also the
last thing printed, so a script can write:

    echo 'mar>>ben>mar' | out/readback examples/willow-creek.txt | tail -n 1

The exit code is 1 if a question was left unanswered, 2 for a wrong command line or contest file, and
3 if input or output failed.

## The contest file
Each line is a setting, a colon and a value, and `#` begins a comment line. See
[examples/willow-creek.txt](examples/willow-creek.txt). Only `ranks` may be left out.

- `contest` is the title.
- `ties` is `allow` (they share a choice), `ignore` (that rank is passed over) or `stop`.
- `skipped ranks` is `ignore`, `stop`, or `stop at two` for two in a row.
- `repeats` is `ignore` (the candidate counts once) or `stop`.
- `ranks` is how many ranks the ballot has. Without it, there's no limit.
- `candidate` is a name, with one line for each. The first has ballot number 1.

With `stop`, nothing counts at that rank or after it.

## What's proved and what's tested
Proved, for every contest:

- A fragment is taken for a candidate exactly when it fits that candidate and no other, and a ranking
  is read only if every entry is understood. What "fits" means, with case and accents, is only tested.
- Every mark either counts, or gets a reason that is true of the ballot and the rules. The readback
  has a sentence for each of those, and for each skipped rank. Their wording is only tested.
- The effective ranking has only candidates who were ranked, each once and in the voter's order, with
  no forbidden tie and no more ranks than the contest has.
- For any ballot of the contest's candidates, the normalized line's text is read as a ranking without
  a question, and counts as the same effective ranking.

Only tested: that counting stops wherever the rules say it must (against a plain model, on every
combination of rules), the sentences that name the counted choices, the contest file, corrections,
and the conversation, including telling a ranking from a command or an answer. A script runs 1,000
candidates and a line of 100,000 entries through the built program. It hasn't been tried with a real
screen reader.
