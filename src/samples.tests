// Contests that several modules' tests share.
import ./contest { Contest }
import ./counting { Rules }
import ./names { Name }

pub const lenient = Rules { ties: :allow, gaps: :ignore, repeats: :ignore }

// "dan" fits both 4 and 5.
pub fn mayor(rules: Rules = lenient) -> Contest {
  people = ["Maria Okafor", "Ben Tran", "Lee Novak", "Dana Kim", "Daniel Ruiz"]
  Contest { title: "Mayor", rules, candidates: people.map(name => Name(name)) }
}
