// Reads a contest file, which has one `setting: value` on each line.
import unicode
import ./counting { Candidate, GapRule, RankLimit, RepeatRule, Rules, TieRule }
import ./names { Name }

// The first candidate has ballot number 1.
pub data Contest { title: Text, rules: Rules, candidates: List<Name> }

pub fn Contest.name(self, candidate: Candidate) -> Str { @candidates[candidate - 1].text }

pub table Setting | label: Str      | expects: Str {
  contest         | "contest"       | "a title"
  ties            | "ties"          | "allow, ignore or stop"
  skipped_ranks   | "skipped ranks" | "ignore, stop or stop at two"
  repeats         | "repeats"       | "ignore or stop"
  ranks           | "ranks"         | "a whole number from 1 up"
  candidate       | "candidate"     | "a name"
}

pub type Problem =
  | not_a_setting(line: Int)
  | control_character(line: Int)
  | bad_value(line: Int, setting: Setting)
  | given_twice(line: Int, setting: Setting)
  | missing(Setting)

pub fn Problem.message(self) -> Text {
  match self {
    :not_a_setting(line) => {
      labels = Setting.all.map(setting => setting.label).join(", ")
      "line {line} must have a setting, a colon and a value. The settings are {labels}"
    }
    :control_character(line) => "line {line} has a control character in its value"
    :bad_value(line, setting) => "on line {line}, {setting.label} must be {setting.expects}"
    :given_twice(line, setting) => "line {line} sets {setting.label} a second time"
    :missing(setting) => "there is no line for {setting.label}, which must be {setting.expects}"
  }
}

data Entry { line: Int, setting: Setting, value: Text }

fn parse_entry(line: Int, text: Str) -> Entry {
  (label, some(rest)) = text.cut(':') else fail Problem.not_a_setting(line)
  setting = Setting.all.first_where(known => label.trim().equals_no_case_ascii(known.label))
    else fail Problem.not_a_setting(line)
  value = unicode.trim(rest)
  if value.is_empty() { fail Problem.bad_value(line, setting) }
  if value.char_list().any(c => c.is_unsafe_to_print()) { fail Problem.control_character(line) }
  Entry { line, setting, value }
}

fn optional_entry(entries: [Entry], setting: Setting) -> Entry? {
  found = entries.filter(entry => entry.setting == setting)
  if found.get(1) is some(second) { fail Problem.given_twice(second.line, setting) }
  found.first()
}

fn required_entry(entries: [Entry], setting: Setting) -> Entry {
  optional_entry(entries, setting) else fail Problem.missing(setting)
}

// Reads a rule whose value is the name of a case, with spaces in place of underscores.
fn Entry.read_as<T: Owned>(self, read: fn(Str) -> T?) -> T {
  read(@value.lower_ascii().replace(" ", "_")) else fail Problem.bad_value(@line, @setting)
}

// The rules for ties, gaps and repeats have no defaults, or a voter could practice the wrong ones.
fn read_rules(entries: [Entry]) -> Rules {
  var rules = Rules {
    ties: required_entry(entries, :ties).read_as(value => TieRule.from_name(value)),
    gaps: required_entry(entries, :skipped_ranks).read_as(value => GapRule.from_name(value)),
    repeats: required_entry(entries, :repeats).read_as(value => RepeatRule.from_name(value)),
  }

  if optional_entry(entries, :ranks) is some(entry) {
    rules.rank_limit = entry.read_as(value => RankLimit.of(try value.parse_digits(10)))
  }

  rules
}

pub fn parse(text: Str) -> Contest {
  var entries = List<Entry>()
  for index, line in text.trim_prefix("\u{feff}").lines() {
    content = unicode.trim(line)
    if content.is_empty() or content.starts_with("#") { continue }
    entries.push(parse_entry(index + 1, content))
  }

  title = required_entry(entries, :contest).value
  rules = read_rules(entries)
  candidates = entries.filter(entry => entry.setting == :candidate).map(entry => Name(entry.value))
  if candidates.is_empty() { fail Problem.missing(:candidate) }
  Contest { title, rules, candidates }
}
