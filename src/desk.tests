import ./helpers { tell }

// Two stories are published at 06:00, and then the desk hears one of the lines in each minute.
fn desk_after(lines: [Str]) -> Desk {
  var desk = Desk.new()
  tell(edit desk, 6 * 60, "publish a uk world 3 A")
  tell(edit desk, 6 * 60, "publish b wales sport 3 B")
  for index, line in lines { tell(edit desk, 6 * 60 + 1 + index, line) }
  desk
}

test "a second pin moves a story, and replaces the pin that was there" {
  desk = desk_after(["pin a uk-1", "pin b uk-2", "pin b uk-1"])
  expect desk.pins == Map.of_pairs([(0, "b")])
}

test "a withdrawal takes the pin away, and a later pin is ignored" {
  desk = desk_after(["pin a uk-1", "withdraw a", "pin a uk-2"])
  expect desk.pins.is_empty() and desk.withdrawn.has("a")
}

test "a late pin of a withdrawn story doesn't cancel another story's" {
  desk = desk_after(["pin b uk-1", "withdraw a", "pin a uk-1"])
  expect desk.pins == Map.of_pairs([(0, "b")])
}

test "a story is breaking for an hour" {
  var desk = desk_after([])
  tell(edit desk, 7 * 60, "breaking a")
  expect desk.is_breaking("a", 7 * 60 + 59) and not desk.is_breaking("a", 8 * 60)
  expect not desk.is_breaking("b", 7 * 60)
}

test "a nation's story can be pinned to a UK slot, but nothing else can cross sections" {
  desk = desk_after([])
  expect desk.mistake_in(:pin("b", each(0, 10))) is none
  expect desk.mistake_in(:pin("b", 8)) == :wrong_nation
  expect desk.mistake_in(:pin("a", 10)) == :wrong_nation
}
