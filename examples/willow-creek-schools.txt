# A second made-up contest, with different rules, to practice a whole ballot on.
contest: School Board
ties: allow
skipped ranks: stop at two
repeats: ignore
ranks: 2

candidate: Linh To
candidate: Omar Ruiz
candidate: Eve Park
