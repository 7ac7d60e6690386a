# A made-up contest to practice on. Ballot numbers follow the order of the candidates.
contest: Mayor of Willow Creek
ties: stop
skipped ranks: stop at two
repeats: ignore
ranks: 5

candidate: Maria Okafor
candidate: Ben Tran
candidate: Lee Novak
candidate: Dana Kim
candidate: Daniel Ruiz
candidate: Zoë O'Brien
