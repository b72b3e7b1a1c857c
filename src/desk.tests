fn desk_after(lines: [Str]) -> Desk {
  var desk = Desk.new()
  for line in ["06:00 publish a uk world 3 A", "06:00 publish b wales sport 3 B"][..] + lines {
    timed = events.parse_line(line) else panic("each line has an event")
    desk.apply(timed.at, timed.event)
  }

  desk
}

test "a second pin moves a story, and replaces the pin that was there" {
  desk = desk_after(["06:01 pin a uk-1", "06:02 pin b uk-2", "06:03 pin b uk-1"])
  expect desk.pins == Map.of_pairs([(0, "b")])
}

test "a withdrawal takes the pin away, and a later pin is ignored" {
  desk = desk_after(["06:01 pin a uk-1", "06:02 withdraw a", "06:03 pin a uk-2"])
  expect desk.pins.is_empty() and desk.withdrawn.has("a")
}

test "a late pin of a withdrawn story doesn't cancel another story's" {
  desk = desk_after(["06:01 pin b uk-1", "06:02 withdraw a", "06:03 pin a uk-1"])
  expect desk.pins == Map.of_pairs([(0, "b")])
}

test "a story is breaking for an hour" {
  desk = desk_after(["07:00 breaking a"])
  expect desk.is_breaking("a", 7 * 60 + 59) and not desk.is_breaking("a", 8 * 60)
  expect not desk.is_breaking("b", 7 * 60)
}

test "a nation's story can be pinned to a UK slot, but nothing else can cross sections" {
  desk = desk_after([])
  expect desk.mistake_in(:pin("b", each(0, 10))) is none
  expect desk.mistake_in(:pin("b", 8)) == :wrong_nation
  expect desk.mistake_in(:pin("a", 10)) == :wrong_nation
}
