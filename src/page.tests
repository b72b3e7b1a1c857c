fn placing(stories: [(Slot, Str)]) -> Placement {
  var placement = Placement {}
  for (slot, story) in stories {
    if placement.slot_of(story) is none { placement.seat(slot, story, :filled_gap) }
  }

  placement
}

test "a stay goes on in the same slot, and starts again in another" {
  first = Page.empty().after(placing([(0, "a"), (1, "b")]), 10)
  expect first.after(placing([(0, "a"), (2, "b")]), 25).occupants == Map.of_pairs([
    (0, Occupant { story: "a", since: 10 }),
    (2, Occupant { story: "b", since: 25 }),
  ])
}

test "a change of slot is one move, with both reasons" {
  before = Page.empty().after(placing([(0, "gone"), (1, "still"), (2, "rises")]), 10)
  var next = placing([(2, "new"), (1, "still"), (0, "rises")])
  next.departures = Map.of_pairs([(0, Departure.withdrawn), (2, Departure.rose_to_lead)])
  expect before.moves_to(next) == [
    Move {
      story: "rises",
      left: Left { slot: 2, since: 10, reason: :rose_to_lead },
      came: Came { slot: 0, reason: :filled_gap },
    },
    Move { story: "new", left: none, came: Came { slot: 2, reason: :filled_gap } },
    Move { story: "gone", left: Left { slot: 0, since: 10, reason: :withdrawn }, came: none },
  ]
}
