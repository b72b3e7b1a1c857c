import ./day { Day }
import ./random_days { random_day }
import ./replay { Replay }

fn name_in(outcome: Outcome, slot: Slot) -> Text { outcome.page.story_in(slot) else "(empty)" }

// Checks what one refresh added to the timeline. `last` has both sides' stories at the one before.
fn check_entry(entry: Str, frame: Frame, edit last: List<(Text, Text)>) {
  rows = entry.lines().map(line => line.words().list())
  for (label, moves) in [("old:", frame.old_side.moves[..]), ("new:", frame.new_side.moves[..])] {
    listed = rows.filter(row => row.first() == label)
    expect listed.map(row => "{row[1]}") == moves.map(move => move.story)

    // The label, the story and the route are five words, and the reason comes next.
    expect listed.all(row => row.size > 5 and row[5] != "[needless:")
  }

  pairs = layout.slots.map(slot => (name_in(frame.old_side, slot), name_in(frame.new_side, slot)))
  if pairs == last { return }
  last = pairs
  marked = rows.filter(row => row.first() == "*")
  expect marked.size == pairs.count(((was, becomes)) => was != becomes)
  for slot in layout.slots {
    (was, becomes) = pairs[slot]
    if was == becomes { continue }
    expect marked.any(row => row[1] == slot_name(slot) and row[2] == was and row[3..].has(becomes))
  }
}

test "every differing page of a random day is shown, and every move has a reason" (seed: u64) {
  set_time_limit(120s)
  var report = Report.new(Policy {}, Edition.all), both_sides = Replay.new(Policy {})
  var last = List<(Text, Text)>()
  both_sides.run(Day.parse(random_day(seed)), frame => {
    start = report.timeline.size
    report.add(frame)
    check_entry(report.timeline[start..], frame, edit last)
  })
}
