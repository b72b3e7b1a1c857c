fn each_frame(text: Str, visit: fn(Frame)) {
  var replay = Replay.new(Policy {})
  replay.run(Day.parse(text), visit)
}

test "the page is refreshed at each event and every ten minutes, until midnight" {
  var seen = List<(Text, Int, Int)>()
  each_frame(
    "23:27 publish a uk world 3 A\n23:27 breaking a\n23:44 withdraw a",
    frame => seen.push((events.clock(frame.at), frame.minutes, frame.events.size)),
  )
  expect seen
    == [("23:27", 3, 2), ("23:30", 10, 0), ("23:40", 4, 0), ("23:44", 6, 1), ("23:50", 10, 0)]
}

test "the end of a story's hour brings no refresh, even if breaking news has been waiting" {
  third = each("ni", "wales")
  var seen = List<Text>(), text = ""
  for (time, story, section) in [
    ("22:01", "a", "ni"),
    ("22:02", "b", "ni"),
    ("22:09", "c", third),
  ] {
    text.add("{time} publish {story} {section} world 3 Words\n{time} breaking {story}\n")
  }

  each_frame(text, frame => if frame.at >= 23 * 60 { seen.push(events.clock(frame.at)) })
  expect seen.first_items(3).join(" ") == "23:00 23:10 23:20"
}

test "an empty day has no refreshes" {
  var count = 0
  each_frame("# Nothing happened.", _ => count += 1)
  expect count == 0
}

test "only the editions that show a differing slot differ" {
  var differing = List<List<Edition>>()
  each_frame(
    "23:40 publish a wales world 1 A\n23:50 publish b wales sport 5 B",
    frame => differing.push(Edition.all.filter(edition => frame.differs_in(edition))),
  )
  expect differing == [[], [:wales]]
}

test "each side's scores follow its own pages" {
  var scores = List<(Score?, Score?)>()
  each_frame(
    "23:20 publish a uk world 4 A\n23:21 publish b uk world 5 B",
    frame => scores.push((frame.old_side.scores.get("b"), frame.new_side.scores.get("b"))),
  )

  // At 23:50, b has been the old side's lead for 29 minutes, and second on the new side.
  expect scores[1] == (500, 500) and scores.last() == (431, 451)
}
