#!/bin/sh
# Runs the built program, $PROGRAM, on a contest and a ranking far larger than real ones.
set -eu

expect_equal() {
  [ "$2" = "$3" ] || { echo "$1: expected '$3', but got '$2'"; exit 1; }
}

{
  printf 'contest: Large\nties: allow\nskipped ranks: ignore\nrepeats: ignore\n'
  seq 1000 | sed 's/.*/candidate: Person n&x/'
} > contest

# Everyone is ranked by name, last to first, and then repeated 99 times by number.
{
  seq 1000 -1 1 | sed 's/.*/n&x/'
  for _ in $(seq 99); do seq 1000; done
} | paste -s -d '>' - > ranking

"$PROGRAM" contest < ranking > out
line=$(seq 1000 -1 1 | paste -s -d '>' -)
expect_equal "the last line" "$(tail -n 1 out)" "Normalized line: $line"
expect_equal "choices" "$(grep -c '^Your .* choice is' out)" 1000
expect_equal "reasons" "$(grep -c 'would not count, because' out)" 99000

echo "$line" | "$PROGRAM" contest > again
expect_equal "the line read back" "$(tail -n 1 again)" "Normalized line: $line"
expect_equal "its summary" "$(grep -c '^Everything you ranked would count' again)" 1

code=0
echo person | "$PROGRAM" contest > out || code=$?
expect_equal "the exit code after an unanswered question" "$code" 1
expect_equal "the question" "$(grep -c 'fits 1000 candidates' out)" 1

# A ballot of 200 such contests. Each is ranked in turn, and the last has the long ranking.
set -- $(yes contest | head -n 200)
{
  for position in $(seq 199); do printf '%s\nnext\n' "$position"; done
  cat ranking
  printf 'review\ncontest large\ncontest 7\n'
} | "$PROGRAM" "$@" > out
expect_equal "the review's summary" "$(grep '^Contest [0-9]*, ' out)" \
  "Contest 200, Large, would not count in full."
expect_equal "reasons, with the review's" "$(grep -c 'would not count, because' out)" 198000
expect_equal "the farewell's lines" "$(tail -n 400 out | sed -n 's/^Normalized line: //p')" \
  "$(seq 199; echo "$line")"

printf 'contest: Small\nties: stop\nskipped ranks: stop\nrepeats: stop\ncandidate: Ann\n' > small
printf 'n1000x\nundo\n' | "$PROGRAM" small "$@" > out
expect_equal "hints" "$(grep -c '^That fits a candidate in contest' out)" 200

# A line of 100,000 digits from a number pad gets the reply that it would with greater-than signs.
yes 1023456789 | head -n 10000 | tr -d '\n' > digits
"$PROGRAM" contest < digits > out
sed 's/./&>/g' digits | "$PROGRAM" contest > again
cmp out again
expect_equal "the digits' line" "$(tail -n 1 out)" "Normalized line: 1>2>3>4>5>6>7>8>9"

# A line of 100,000 names of two words gets the same reply with a tab in each as with a space.
for _ in $(seq 100); do seq 1000; done | sed 's/.*/person n&x/' | paste -s -d '>' - > spaced
"$PROGRAM" contest < spaced > out
tr ' ' '\t' < spaced | "$PROGRAM" contest > again
cmp out again
expect_equal "the names' line" "$(tail -n 1 out)" "Normalized line: $(seq 1000 | paste -s -d '>' -)"

# This fragment can be divided in more ways than could ever be tried, and none of them fits.
{
  printf 'contest: Long\nties: stop\nskipped ranks: stop\nrepeats: stop\n'
  echo "candidate: b $(yes a | head -n 1000 | paste -s -d ' ' -)"
} > long
printf '%s b\nundo\n' "$(yes a | head -n 500 | paste -s -d ' ' -)" | "$PROGRAM" long > out
expect_equal "questions about the long fragment" "$(grep -c 'does not start any' out)" 1

# The last of 100,000 skipped ranks is filled, and the rank after it stays where it was.
printf '1%s>2\nput 3 at rank 100001\n' "$(yes '>' | head -n 100000 | tr -d '\n')" |
  "$PROGRAM" contest > out
expect_equal "the choice after the filled rank" "$(grep '^Your third choice' out)" \
  "Your third choice is Person n2x, number 2, moved up from rank 100002."
