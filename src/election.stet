// The contests that a voter is practicing.
import ./contest { Contest }

// They're in ballot order. There's one for each file on the command line, even if that's just one.
pub data Election { contests: List<Contest> }

// Only then are there headings, hints about the wrong contest, and commands for the whole ballot.
pub fn Election.has_several_contests(self) -> Bool { @contests.size > 1 }
