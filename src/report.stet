// Writes up a replay: each refresh at which something happened, and then the day's totals.
import unicode
import ./events { Minute, clock, day_minutes }
import ./layout { Edition, Slot, slot_name }
import ./movement { Judge, Totals }
import ./page { Move }
import ./placer { Policy }
import ./replay { Frame, Outcome, Trail }
import ./wording

type SideReport { label: Text, judge: Judge, totals: Totals = Totals {} }

// `differences` counts each pair of pages once, however many refreshes it lasts for.
type EditionReport { edition: Edition, differences: Int = 0, minutes_apart: Int = 0 }

pub type Report {
  policy: Policy,
  editions: List<EditionReport>,
  old_side: SideReport,
  new_side: SideReport,
  pub readonly timeline: Text = "",
}

pub fn Report.new(policy: Policy, editions: [Edition]) -> Report {
  Report {
    policy,
    editions: editions.map(edition => EditionReport { edition }),
    old_side: SideReport { label: "old", judge: Judge.new(policy.stay) },
    new_side: SideReport { label: "new", judge: Judge.new(policy.stay) },
  }
}

fn slots_of(editions: [Edition]) -> List<Slot> {
  layout.slots.filter(slot => editions.any(edition => edition.shows(slot)))
}

fn touches(move: Move, slots: [Slot]) -> Bool {
  slots.any(slot => move.left?.slot == slot or move.came?.slot == slot)
}

fn has_moved(outcome: Outcome, slots: [Slot]) -> Bool {
  outcome.moves.any(move => touches(move, slots))
}

fn indented(text: Str) -> Text { text.lines().map(line => "  {line}\n").join("") }

pub fn Report.add(edit self, frame: Frame) {
  slots = slots_of(@editions.map(entry => entry.edition))
  move_rows =
    @old_side.add(frame, frame.old_side, slots) + @new_side.add(frame, frame.new_side, slots)
  differing = @count_differences(frame)
  news = frame.events.filter(heard => heard.event is not :readers(_, _))
  if news.is_empty() and move_rows.is_empty() { return }

  @timeline += "{clock(frame.at)}  {heading(differing, not move_rows.is_empty())}\n"
  for heard in news {
    is_void = heard.was_ignored and heard.event is :pin(_, _) | :breaking(_)
    remark = if is_void { ", but it has been withdrawn" } else { "" }
    @timeline += "  desk: {wording.event(heard.event)}{remark}\n"
  }

  @timeline += indented(unicode.format_table(move_rows, []))
  if not differing.is_empty() and not move_rows.is_empty() {
    @timeline += "\n{indented(side_by_side(frame, slots_of(differing)))}"
  }

  @timeline += "\n"
}

// Adds the refresh to this side's totals, and returns a row for each move in `slots`.
fn SideReport.add(edit self, frame: Frame, outcome: Outcome, slots: [Slot]) -> List<List<Text>> {
  @totals.add_page(outcome.page, slots, frame.desk, frame.at, frame.minutes)
  if movement.is_out_of_order(outcome.page, slots, frame.desk, outcome.scores, frame.at) {
    @totals.minutes_out_of_order += frame.minutes
  }

  var rows = List<List<Text>>()
  for move in outcome.moves {
    verdict = @judge.judge(move, frame.at)
    if not touches(move, slots) { continue }
    @totals.add_move(move, verdict)
    var why = wording.reason(move, outcome.scores)
    if verdict is some(needless) { why += " [{wording.needless(needless)}]" }
    rows.push(["{@label}:", move.story, wording.route(move), why])
  }

  rows
}

// Returns the editions that differ.
fn Report.count_differences(edit self, frame: Frame) -> List<Edition> {
  var differing = List<Edition>()
  for edit entry in @editions {
    if not frame.differs_in(entry.edition) { continue }
    differing.push(entry.edition)
    entry.minutes_apart += frame.minutes
    slots = slots_of([entry.edition])
    if has_moved(frame.old_side, slots) or has_moved(frame.new_side, slots) {
      entry.differences += 1
    }
  }

  differing
}

fn heading(differing: [Edition], has_moves: Bool) -> Text {
  if differing.is_empty() { return "the pages agree" }
  if not has_moves { return "no moves, so the pages differ as before" }
  if differing.size == Edition.all.size { return "the pages differ in every edition" }
  "the pages differ in {differing.map(edition => edition.title).join(", ")}"
}

fn side_by_side(frame: Frame, slots: [Slot]) -> Text {
  var rows: List<List<Text>> = [["", "slot", "old", "score", "held", "new", "score", "held"]]
  for slot in slots {
    is_same = frame.old_side.page.story_in(slot) == frame.new_side.page.story_in(slot)
    var row: List<Text> = [if is_same { "" } else { "*" }, slot_name(slot)]
    row += cells(frame.old_side, slot, frame.at)
    row += cells(frame.new_side, slot, frame.at)
    rows.push(row)
  }

  unicode.format_table(rows, [:left, :left, :left, :right, :right, :left, :right, :right])
}

fn cells(outcome: Outcome, slot: Slot, now: Minute) -> List<Text> {
  occupant = outcome.page.occupants.get(slot) else return ["(empty)", "", ""]
  score = wording.score(occupant.story, outcome.scores)
  [occupant.story, "{score}", wording.minutes(now - occupant.since)]
}

fn Report.row(self, label: Str, figure: fn(Totals) -> Text) -> List<Text> {
  [label, figure(@old_side.totals), figure(@new_side.totals)]
}

pub fn Report.summary(self) -> Text {
  sides: List<List<Text>> = [
    ["", "old", "new"],
    @row("Moves", totals => "{totals.moves}"),
    @row("  from slot to slot", totals => "{totals.slot_changes}"),
    @row("Needless moves", totals => "{totals.needless()}"),
    @row("  stays cut short", totals => "{totals.cut_short}"),
    @row("  bounces", totals => "{totals.bounces}"),
    @row("  shuffles", totals => "{totals.shuffles}"),
    @row(
      "Average age on show",
      totals => totals.average_age().map(age => wording.minutes(age)) else "-",
    ),
    @row("Time out of order", totals => wording.minutes(totals.minutes_out_of_order)),
  ]
  var editions: List<List<Text>> = [["", "differing pages", "time apart"]]
  for entry in @editions {
    editions.push([
      entry.edition.title,
      "{entry.differences}",
      wording.minutes(entry.minutes_apart),
    ])
  }

  tables =
    [sides, editions].map(rows => indented(unicode.format_table(rows, [:left, :right, :right])))
  "The day, with {settings(@policy)}\n\n" + tables.join("\n")
}

fn settings(policy: Policy) -> Text {
  var parts: List<Text> = [
    "a minimum stay of {wording.minutes(policy.stay)}",
    "a margin of {policy.margin}%",
  ]
  if policy.overtake is some(percent) { parts.push("overtaking at {percent}%") }
  if policy.max_age is some(age) { parts.push("a maximum age of {wording.minutes(age)}") }
  last = parts.size - 1
  "{parts[..last].join(", ")} and {parts[last]}"
}

// A line for each slot that a story has had, on each side.
pub fn trail_table(trail: Trail) -> Text {
  var rows = List<List<Text>>()
  for (label, spells) in [("old:", trail.old_side[..]), ("new:", trail.new_side[..])] {
    if spells.is_empty() { rows.push([label, "never shown"]) }
    for spell in spells {
      length = wording.minutes((spell.end else day_minutes) - spell.start)
      rows.push([label, spell.slot, "from {clock(spell.start)}", length])
    }
  }

  unicode.format_table(rows, [:left, :left, :left, :right])
}
