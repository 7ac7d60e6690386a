# Ranked Ballot Readback

Reads a short typed ranking, and says in plain sentences how it would be counted.
