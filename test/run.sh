#!/bin/sh
# Runs the built program, $PROGRAM, on a contest and a ranking far larger than real ones.
set -eu

expect_equal() {
  [ "$2" = "$3" ] || { echo "$1: expected '$3', but got '$2'"; exit 1; }
}

{
  printf 'contest: Large\nties: allow\nskipped ranks: ignore\nrepeats: ignore\n'
  seq 1000 | sed 's/.*/candidate: Person n&x/'
} > contest

# Everyone is ranked by name, last to first, and then repeated 99 times by number.
{
  seq 1000 -1 1 | sed 's/.*/n&x/'
  for _ in $(seq 99); do seq 1000; done
} | paste -s -d '>' - > ranking

"$PROGRAM" contest < ranking > out
line=$(seq 1000 -1 1 | paste -s -d '>' -)
expect_equal "the last line" "$(tail -n 1 out)" "Normalized line: $line"
expect_equal "choices" "$(grep -c '^Your .* choice is' out)" 1000
expect_equal "reasons" "$(grep -c 'would not count, because' out)" 99000

echo "$line" | "$PROGRAM" contest > again
expect_equal "the line read back" "$(tail -n 1 again)" "Normalized line: $line"
expect_equal "its summary" "$(grep -c '^Everything you ranked would count' again)" 1

code=0
echo person | "$PROGRAM" contest > out || code=$?
expect_equal "the exit code after an unanswered question" "$code" 1
expect_equal "the question" "$(grep -c 'fits 1000 candidates' out)" 1
