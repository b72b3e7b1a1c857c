// These tests run the real main, and the real Python module, on a simulated machine.
import system { FakeDisk, FakeEnv, FakeLog, FakeStdout }
import ./python { Python }
import ./random_days { Drawn, breaking_night, random_day }
import ./checks/totals

const readme: Str = embed "../README.md"
const readme_day: Str = embed "../days/two-stories.txt"
const short_day: [u8] = embed "../test/short-day.txt"
const short_report: [u8] = embed "../test/short-day.out"

// Each of these folders has days, as NAME.txt, and their reports, as NAME.out.
const breaking_days: [(Str, [u8])] = embed "../test/breaking/"
const corner_days: [(Str, [u8])] = embed "../test/corners/"
const lead_days: [(Str, [u8])] = embed "../test/lead/"
const overtaking_days: [(Str, [u8])] = embed "../test/overtaking/"
const stale_days: [(Str, [u8])] = embed "../test/stale/"

fn days() -> FakeDisk {
  var disk = FakeDisk.new()
  disk.files["short"] = copy short_day
  disk.files["welsh"] =
    concat(["23:40 publish a wales world 1 A\n23:45 publish b wales sport 5 B\n"])
  disk.files["rivals"] = concat(["23:40 publish a ni sport 1 A\n23:45 publish b ni sport 5 B\n"])
  disk.files["unpinned"] = concat([
    "23:00 publish w wales sport 3 W\n23:00 pin w uk-1\n",
    "23:10 publish fire uk crime 3 F\n23:10 breaking fire\n23:10 unpin w\n",
  ])
  disk.files["empty"] = []
  disk.files["typo"] = concat(["06:00 publish a uk world 3 A\n06:10 withdraw b\n"])
  disk.files["wrong-nation"] = concat([
    "# Late shift\n23:00 publish ferry scotland weather 2 Ferries cancelled\n",
    "\n23:10 pin ferry wales-1\n",
  ])
  disk.files["latin-1"] = concat(["06:00 publish a uk world 3 ", [0xa3], "5\n"])
  disk
}

with Env = FakeEnv.new(), Fs, Disk = days(), Log = FakeLog.new(), Stdout, Console = FakeStdout.new()

fn shadow(arguments: Str) -> u8 {
  Env.arguments = arguments.words().map(word => "{word}")
  main()
}

// The output's lines, without the blank ones, and with each run of spaces made one.
fn printed() -> List<Text> {
  Stdout.out.utf8_lossy()
    .lines()
    .map(line => line.words().list().join(" "))
    .filter(line => line != "")
}

fn has_printed(expected: [Str]) -> Bool {
  lines = printed()
  expected.all(wanted => lines.any(line => line == wanted))
}

fn saved_file(folder: [(Str, [u8])], name: Str) -> List<u8> {
  copy (folder.first_where(file => file.0 == name) else panic("there's no such file")).1
}

// Replays a saved day, and compares the whole report with the saved one.
fn check_report(folder: [(Str, [u8])], name: Str, options: Str) {
  Fs.files["day"] = saved_file(folder, "{name}.txt")
  expect shadow("day {options}") == 0 and Stdout.out == saved_file(folder, "{name}.out")
}

test "a short day's whole report" { expect shadow("short") == 0 and Stdout.out == short_report }

test "README.md's example runs as it's shown" {
  Fs.files["day"] = copy readme_day.bytes
  expect shadow("day --edition wales") == 0
  unindented = readme.replace("\n    ", "\n")
  expect unindented.contains(readme_day) and unindented.contains(Stdout.out.utf8_lossy())
}

test "the invented day is replayed if no other is named" {
  expect shadow("") == 0
  expect has_printed(["Moves 470 169", "Needless moves 329 7", "stays cut short 187 0"])
  expect has_printed(["new: fraud-trial uk-2 -> off withdrawn"])
}

test "--summary shows only the totals" {
  expect shadow("short --summary") == 0
  expect Stdout.out.starts_with("The day") and short_report.ends_with(Stdout.out)
}

fn check_totals(text: Str, policy: Policy, edition: Edition?) {
  Fs.files["day"] = copy text.bytes
  only = if edition is some(chosen) { "--edition {chosen.name}" } else { "" }
  overtake = if policy.overtake is some(percent) { "--overtake {percent}" } else { "" }
  max_age = if policy.max_age is some(minutes) { "--max-age {minutes}" } else { "" }
  settings = "--stay {policy.stay} --margin {policy.margin} {overtake} {max_age}"
  expect shadow("day --summary {settings} {only}") == 0
  expect printed() == totals.summary(text, policy, edition)
}

test "a random day's totals agree with a count of its pages" (
  seed: u64,
  drawn: Drawn,
  edition: Edition?,
) {
  set_time_limit(240s)
  check_totals(random_day(seed), drawn.plain(), edition)
}

test "a random day's totals with overtaking agree with a count of its pages" (
  seed: u64,
  drawn: Drawn,
  edition: Edition?,
) {
  set_time_limit(240s)
  check_totals(random_day(seed), drawn.with_overtaking(), edition)
}

test "a random day's totals with a maximum age agree with a count of its pages" (
  seed: u64,
  drawn: Drawn,
  edition: Edition?,
) {
  set_time_limit(240s)
  check_totals(random_day(seed), drawn.with_max_age(), edition)
}

test "the totals of a night of breaking news agree with a count of its pages" (seed: u64) {
  set_time_limit(240s)
  check_totals(breaking_night(seed), Policy {}, none)
}

test "the invented day's totals agree with a count of its pages" {
  check_totals(invented_day, Policy {}, each(none, :england, :scotland, :wales, :ni))
}

test "a difference in a nation's slots shows only that edition" {
  expect shadow("welsh") == 0
  expect has_printed(["23:45 the pages differ in Wales", "* wales-1 b 500 0 min a 98 5 min"])
  expect has_printed(["Wales 1 15 min", "Scotland 0 0 min"])
  expect not Stdout.out.contains("scotland-1")
}

test "--edition leaves out other nations' moves" {
  expect shadow("welsh --edition scotland") == 0
  expect has_printed(["23:45 the pages agree", "Moves 0 0"])
  expect not Stdout.out.contains("wales-1") and not Stdout.out.contains("Wales")
}

test "--edition doesn't change how a move is judged" {
  Fs.files["day"] = concat([
    "23:00 publish a wales sport 1 A\n23:05 publish b wales sport 5 B\n",
    "23:10 pin a uk-1\n23:15 withdraw b\n23:20 unpin a\n",
  ])

  // It goes back to wales-1, which it left in a move that Scotland's edition doesn't show.
  expect shadow("day --stay 1 --edition scotland") == 0
    and has_printed(["Moves 2 2", "bounces 1 1"])
}

test "breaking news about a withdrawn story is reported, and has no effect" {
  Fs.files["day"] = concat(["23:00 publish a uk world 3 A\n23:01 withdraw a\n23:02 breaking a\n"])
  expect shadow("day") == 0
  expect has_printed(["desk: a is breaking news, but it has been withdrawn", "Moves 2 2"])
}

test "a pin that's followed by a withdrawal in the same minute isn't reported as too late" {
  Fs.files["day"] = concat([
    "23:00 publish a uk world 1 A\n23:00 publish b uk crime 5 B\n23:00 pin a uk-1\n",
    "23:10 pin b uk-1\n23:10 withdraw b\n23:10 pin b uk-2\n",
  ])
  expect shadow("day") == 0
  expect has_printed([
    "desk: b is pinned to uk-1",
    "desk: b is pinned to uk-2, but it has been withdrawn",
  ])
}

test "breaking news that takes an unpinned story's slot forces its move, on both sides" {
  expect shadow("unpinned") == 0 and has_printed(["Moves 3 3", "Needless moves 0 0"])
  expect Stdout.out.utf8()?.count("displaced by breaking news, fire") == 2
}

test "it's needless for two breaking stories to swap slots as their scores cross" {
  Fs.files["day"] = concat([
    "23:00 publish a uk world 3 A\n23:00 publish b uk crime 3 B\n",
    "23:00 breaking a\n23:00 breaking b\n",
  ])

  // The lead's score falls faster, so the old module swaps them at each of five refreshes.
  expect shadow("day") == 0 and has_printed(["Moves 12 2", "Needless moves 10 0"])
  expect not Stdout.out.contains("displaced by breaking news")
}

test "it's needless for breaking news to close a gap above it" {
  Fs.files["day"] = concat([
    "23:00 publish a uk world 3 A\n23:00 breaking a\n",
    "23:01 publish b uk crime 3 B\n23:01 breaking b\n23:05 withdraw b\n",
  ])
  expect shadow("day") == 0 and has_printed(["Moves 5 3", "Needless moves 1 0"])
}

test "a nation's third breaking story doesn't wait for another story's hour to end" {
  Fs.files["day"] = concat([
    "22:01 publish a ni world 3 A\n22:01 breaking a\n",
    "22:02 publish b ni crime 3 B\n22:02 breaking b\n",
    "22:09 publish c ni crime 1 C\n22:09 breaking c\n",
  ])
  expect shadow("day --story c") == 0
  expect printed().any(line => line.starts_with("new: ni-1 from 22:09"))
}

test "the whole report of a day on which newer breaking news replaces older" {
  (name, options) = each(
    ("crash", "--edition wales"),
    ("comes-back", "--edition ni"),
    ("same-minute", "--edition ni"),
    ("breaks-again", "--story b"),
    ("unpinned", "--story c"),
    ("loses-to-pin", "--edition scotland"),
    ("goes-home", "--story m4"),
  )
  check_report(breaking_days, name, options)
}

test "the old side blames breaking news, and not a score, when that has all of a section" {
  check_report(breaking_days, "no-score-enough", "--edition wales")
}

test "the old side names the highest story that moves as breaking news" {
  var text = "23:00 publish talks uk world 5 T\n23:00 pin talks uk-1\n"
  text += "23:00 publish vote uk politics 5 V\n23:00 pin vote uk-2\n"
  for n in 1..=6 {
    text += "23:0{n} publish n{n} uk crime 1 N\n23:0{n} breaking n{n}\n"
  }

  Fs.files["day"] = concat([text, "23:10 unpin talks\n23:10 unpin vote\n"])
  expect shadow("day") == 0
  expect has_printed([
    "old: n2 off -> uk-5 breaking news",
    "old: n1 off -> uk-6 breaking news",
    "old: talks uk-1 -> off displaced by breaking news, n2",
    "old: vote uk-2 -> off displaced by breaking news, n2",
  ])
}

test "the old side names the story that took the slot, if none moves as breaking news" {
  var text = "23:00 publish talks ni world 5 T\n23:00 pin talks ni-2\n"
  for story in ["x", "y", "z"] {
    text += "23:00 publish {story} ni crime 3 N\n23:00 breaking {story}\n"
  }

  Fs.files["day"] =
    concat([text, "23:05 readers y 9000\n23:05 readers z 5000\n23:05 unpin talks\n"])
  expect shadow("day") == 0
  expect has_printed(["old: talks ni-2 -> off displaced by breaking news, z"])

  // A better score would have kept x, which broke in the same minute as the others.
  expect printed().any(line => line.starts_with("old: x ni-1 -> off re-sorted, and its score"))
}

test "the old side blames a topic, and not a score, when a pin or breaking news has filled it" {
  event = each("pin darts wales-1", "breaking darts")
  Fs.files["day"] = concat([
    "23:00 publish steel wales business 5 S\n23:00 publish rugby wales sport 3 R\n",
    "23:50 publish darts wales sport 1 D\n23:50 {event}\n",
  ])
  expect shadow("day") == 0
  expect has_printed(["old: rugby wales-2 -> off its topic is over the limit"])
}

test "the whole report of a day on which the best story should take the lead" {
  (name, options) = each(
    ("gap", "--edition england"),
    ("past-other-news", "--edition ni"),
    ("bounce", "--edition scotland"),
    ("full-topic", "--edition england"),
    ("weaker-in-its-stay", "--edition wales"),
    ("within-margin", "--story resigns --margin 50"),
  )
  check_report(lead_days, name, options)
}

test "on the invented day, breaking news takes the lead once its stay is over" {
  expect shadow("--story strike-off") == 0
  expect printed().any(line => line.starts_with("new: uk-1 from 16:45"))
}

test "the whole report of a day on which a strong story is below a weak one" {
  (name, options) = each(
    ("newcomer", "--edition wales --overtake 15"),
    ("without", "--summary"),
    ("waits-for-stay", "--story rescue --overtake 15"),
    ("exactly-percent", "--story senedd --overtake 25"),
    ("past-a-pin", "--edition england --overtake 15"),
    ("displaced", "--edition scotland --overtake 25"),
  )
  check_report(overtaking_days, name, options)
}

test "the invented day's totals with overtaking" {
  expect shadow("--summary --overtake 15") == 0
  expect Stdout.out == saved_file(overtaking_days, "invented.out")
}

test "--overtake takes any percentage from 0 to 65535" {
  (percent, moves) = each((0, "3 3"), (65535, "3 2"))
  expect shadow("welsh --stay 5 --overtake {percent}") == 0
  expect has_printed([
    "The day, with a minimum stay of 5 min, a margin of 15% and overtaking at {percent}%",
    "Moves {moves}",
  ])
}

test "the whole report of a day on which stories go stale" {
  (name, options) = each(
    ("weaker-or-none", "--edition wales --max-age 60"),
    ("between-refreshes", "--edition ni --max-age 60"),
    ("unpinned", "--edition england --max-age 60"),
    ("breaks-late", "--story vote --max-age 45"),
    ("lead", "--edition scotland --max-age 80 --overtake 25"),
    ("after-a-pin", "--edition scotland --max-age 60"),
    ("finishes-its-stay", "--story talks --max-age 60"),
  )
  check_report(stale_days, name, options)
}

test "the invented day's totals with a maximum age" {
  expect shadow("--summary --max-age 480") == 0
  expect Stdout.out == saved_file(stale_days, "invented.out")
}

test "--max-age takes any number of minutes from 1 to 1440" {
  (age, moves) = each((1, "3 4"), (1440, "3 2"))
  expect shadow("welsh --stay 5 --max-age {age}") == 0
  expect has_printed([
    "The day, with a minimum stay of 5 min, a margin of 15% and a maximum age of {age} min",
    "Moves {moves}",
  ])
}

test "--max-age cuts no stay short" {
  Fs.files["day"] =
    concat(["22:00 publish a ni sport 5 A\n22:00 publish b ni sport 1 B\n22:50 withdraw a\n"])
  expect shadow("day --max-age 60") == 0
  expect has_printed(["new: b ni-1 -> off too old, at 80 min", "stays cut short 0 0"])
}

test "the time out of order is counted for each side, in the editions that are shown" {
  (options, minutes) = each(("", 15), ("--edition wales", 15), ("--edition scotland", 0))
  expect shadow("welsh {options}") == 0 and has_printed(["Time out of order 0 min {minutes} min"])
}

test "a page that's in order at a refresh counts as in order until the next" {
  Fs.files["day"] =
    concat(["22:32 publish a ni sport 1 A\n22:32 breaking a\n22:33 publish b ni crime 5 B\n"])

  // The weak story stops being breaking news at 23:32, and the next refresh is at 23:40.
  expect shadow("day") == 0 and has_printed(["Time out of order 0 min 20 min"])
}

test "--stay and --margin reach the placer" {
  (options, moves) = each(("", "3 1"), ("--stay 5", "3 3"), ("--stay 5 --margin 900", "3 1"))
  expect shadow("rivals {options}") == 0 and has_printed(["Moves {moves}"])
}

test "--story shows where a story has been, and for how long" {
  expect shadow("short --story cup") == 0
  expect Stdout.out.lines() == [
    "old:  uk-2  from 23:00   5 min",
    "old:  uk-3  from 23:05   7 min",
    "old:  uk-4  from 23:12   8 min",
    "old:  uk-3  from 23:20  40 min",
    "new:  uk-2  from 23:00  12 min",
    "new:  uk-4  from 23:12  48 min",
  ]
}

test "--story says if a side never showed the story" {
  expect shadow("rivals --story b") == 0
  expect has_printed(["old: ni-1 from 23:45 15 min", "new: never shown"])
}

test "the whole report of a day that meets a corner of the rules" {
  (name, options) = each(
    ("too-late", "--edition england"),
    ("lead-over-limit", "--edition ni"),
    ("topic-taken", "--edition wales"),
    ("late-shift", "--stay 10 --margin 0"),
    ("never-shown", "--story cup"),
    ("nothing-happened", "--overtake 0 --max-age 1440"),
  )
  check_report(corner_days, name, options)
}

test "an empty day has totals of nothing" {
  expect shadow("empty") == 0 and has_printed(["Moves 0 0", "Average age on show - -"])
  expect has_printed(["Time out of order 0 min 0 min"])
}

test "a bad day or option exits with 2, and prints no report" {
  (arguments, message) = each(
    ("typo", "line 2: no story with that name has been published yet"),
    ("wrong-nation", "line 4: a nation's slots take only that nation's stories"),
    ("missing", "no such file"),
    ("latin-1", "UTF-8"),
    ("short --stay 0", "--stay"),
    ("short --margin -1", "--margin"),
    ("short --overtake -1", "--overtake"),
    ("short --overtake 2.5", "--overtake"),
    ("--overtake 65536", "65535"),
    ("--max-age 0", "1440"),
    ("--max-age 1441", "1440"),
    ("short --max-age 1h", "--max-age"),
    ("short --edition france", "--edition"),
    ("short --story nope", "no story named nope"),
    ("short --story cup --summary", "--story can't go with"),
  )
  expect shadow(arguments) == 2 and Stdout.out == ""
  expect Log.lines.any(line => line.contains(message))
}

test "a wrong answer from Python exits with 1, and prints no report" {
  Python.scores.answer_next(Map())
  expect shadow("short") == 1 and Stdout.out == ""
  expect Log.lines == ["shadow: the Python module went wrong: at 23:00, budget has no score"]
}
