const example_file: [u8] = embed "../examples/willow-creek.txt"

const smallest =
  "contest: Chair\nties: allow\nskipped ranks: ignore\nrepeats: stop\ncandidate: Ann\n"

test "reads the example contest" {
  contest = parse(example_file.utf8_lossy())
  expect contest.title == "Mayor of Willow Creek"
  expect contest.rules == Rules { ties: :stop, gaps: :stop_at_two, repeats: :ignore, rank_limit: 5 }
  expect contest.candidates.size == 6
  expect contest.name(1) == "Maria Okafor" and contest.name(6) == "Zoë O'Brien"
}

test "the number of ranks is optional" {
  expect parse(smallest).rules == Rules { ties: :allow, gaps: :ignore, repeats: :stop }
}

test "reads a file from a Windows editor, with capitals and stray spaces" {
  text = "\u{feff}" + smallest.replace("\n", " \r\n").replace("ties: allow", " Ties :Allow")
  expect parse(text) == parse(smallest)
}

test "no rule has a default" {
  setting = each(Setting.all)
  if setting == :ranks { return }
  expect parse(smallest.replace("{setting.label}:", "#")) fails :missing(absent)
    and absent == setting
}

test "a mistake is refused with its line" {
  expect parse(smallest + "Bob") fails :not_a_setting(6)
  expect parse(smallest + "\ntie: stop") fails :not_a_setting(7)
  expect parse(smallest + "ties: stop") fails :given_twice(6, :ties)
  expect parse(smallest + "candidate: ") fails :bad_value(6, :candidate)
  expect parse(smallest + "candidate: \u{1b}[2JBob") fails :control_character(6)
  expect parse(smallest.replace("allow", "maybe")) fails :bad_value(2, :ties)
  expect parse(
    smallest + "ranks: " + each("0", "-1", "two", "99999999999999999999")
  ) fails :bad_value(6, :ranks)
}

test "a problem says what to write" {
  expect Problem.bad_value(2, :ties).message() == "on line 2, ties must be allow, ignore or stop"
  expect Problem.missing(:repeats).message()
    == "there is no line for repeats, which must be ignore or stop"
}
