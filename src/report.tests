import ./day { Day }
import ./random_days { random_day }
import ./checks/record { section_name }
import ./replay { Replay }

fn is_on(editions: [Edition], slot: Slot?) -> Bool {
  slot is some(known)
    and (section_name(known) == "uk"
      or editions.any(edition => edition.name == section_name(known)))
}

fn squeezed(text: Str) -> List<Text> { text.lines().map(line => line.words().list().join(" ")) }

// Checks that an entry lists just the moves on these editions, each with its route and its reason.
// Returns how many are marked as needless.
fn check_moves(entry: [Text], label: Str, outcome: Outcome, editions: [Edition]) -> Int {
  listed = entry.filter(line => line.starts_with(label))
  expected = outcome.moves
    .filter(move => is_on(editions, move.left?.slot) or is_on(editions, move.came?.slot))
    .map(move => {
      reason = wording.reason(move, outcome.scores)
      expect not reason.is_blank()
      "{label} {move.story} {wording.route(move)} {reason}"
    })

  expect listed.map(line => "{line.cut_text(" [needless: ").0}") == expected
  listed.count(line => line.contains(" [needless: "))
}

// The desk's lines for one minute. A pin or breaking news comes too late just if its story's
// withdrawal is further up the day's file.
fn desk_lines(news_day: Day, now: Minute) -> List<Text> {
  var lines = List<Text>()
  for index, timed in news_day.events {
    if timed.at != now or timed.event is :readers(_, _) { continue }
    is_late = timed.event is :pin(story, _) | :breaking(story)
      and news_day.events[..index].any(earlier => earlier.event == :withdraw(story))
    remark = if is_late { ", but it has been withdrawn" } else { "" }
    lines.push("desk: {wording.event(timed.event)}{remark}")
  }

  lines
}

fn column(outcome: Outcome, slot: Slot, now: Minute) -> Text {
  occupant = outcome.page.occupants.get(slot) else return "(empty)"
  score = outcome.scores.get(occupant.story) else panic("it's live")
  "{occupant.story} {score} {now - occupant.since} min"
}

// Both sides' stories in each slot of these editions.
fn pairs(frame: Frame, editions: [Edition]) -> List<(Text, Text)> {
  layout.slots
    .filter(slot => is_on(editions, slot))
    .map(
      slot => (
        "{frame.old_side.page.story_in(slot) else ""}",
        "{frame.new_side.page.story_in(slot) else ""}",
      )
    )
}

// Checks that an entry has a row for each slot of the editions that differ, and no other row.
fn check_pages(entry: [Text], frame: Frame, editions: [Edition]) {
  differing = editions.filter(edition => pairs(frame, [edition]).any(pair => pair.0 != pair.1))
  heading = match differing.size {
    0 => "the pages agree"
    4 => "the pages differ in every edition"
    else => "the pages differ in {differing.map(edition => edition.title).join(", ")}"
  }

  expect entry.first() == "{clock(frame.at)} {heading}"
  expected = layout.slots
    .filter(slot => not differing.is_empty() and is_on(differing, slot))
    .map(slot => {
      mark = if frame.old_side.page.story_in(slot) == frame.new_side.page.story_in(slot) {
        ""
      } else {
        "* "
      }

      "{mark}{slot_name(slot)} {column(frame.old_side, slot, frame.at)} {column(frame.new_side, slot, frame.at)}"
    })

  expect entry.filter(line => layout.slot_named(line.trim_prefix("* ").cut(' ').0) is not none)
    == expected
}

test "every differing page of a random day is shown, and every move has its reason" (
  seed: u64,
  only: Edition?,
) {
  set_time_limit(120s)
  editions = Edition.all.filter(edition => only is none or only == edition)
  var report = Report.new(Policy {}, editions), both_sides = Replay.new(Policy {})
  var last = List<(Text, Text)>(), old_needless = 0, new_needless = 0
  news_day = Day.parse(random_day(seed))
  both_sides.run(news_day, frame => {
    start = report.timeline.size
    report.add(frame)
    entry = squeezed(report.timeline[start..])
    old_needless += check_moves(entry, "old:", frame.old_side, editions)
    new_needless += check_moves(entry, "new:", frame.new_side, editions)
    expect entry.filter(line => line.starts_with("desk: ")) == desk_lines(news_day, frame.at)

    shown = pairs(frame, editions)
    if shown != last { check_pages(entry, frame, editions) }
    last = shown
  })

  // The moves that are marked add up to the summary's figures.
  expect squeezed(report.summary()).has("Needless moves {old_needless} {new_needless}")
}
