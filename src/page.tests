fn placing(stories: [(Slot, Str)]) -> Placement {
  var placement = Placement {}
  for (slot, story) in stories {
    if placement.slot_of(story) is none { placement.seat(slot, story, :filled_gap) }
  }

  placement
}

test "a stay goes on in the same slot, and starts again in another" {
  first = Page.empty().after(placing([(0, "a"), (1, "b")]), 10)
  expect first.after(placing([(0, "a"), (2, "b")]), 25).occupants == Map.of_pairs([
    (0, Occupant { story: "a", since: 10 }),
    (2, Occupant { story: "b", since: 25 }),
  ])
}

test "a change of slot is one move, with both reasons" {
  before = Page.empty().after(placing([(0, "gone"), (1, "still"), (2, "rises")]), 10)
  var next = placing([(2, "new"), (1, "still"), (0, "rises")])
  next.departures = Map.of_pairs([(0, Departure.withdrawn), (2, Departure.rose_to_lead)])
  expect before.moves_to(next) == [
    Move {
      story: "rises",
      left: Left { slot: 2, since: 10, reason: :rose_to_lead },
      came: Came { slot: 0, reason: :filled_gap },
    },
    Move { story: "new", left: none, came: Came { slot: 2, reason: :filled_gap } },
    Move { story: "gone", left: Left { slot: 0, since: 10, reason: :withdrawn }, came: none },
  ]
}

test "swaps keep a story's earlier reasons, and one that ends where it began hasn't moved" {
  before = Page.empty().after(placing([(2, "a"), (3, "b")]), 10)
  var next = Placement.keeping(before)
  next.vacate(2, :over_topic_limit)
  next.seat(1, "a", :filled_gap)
  next.seat(2, "new", :filled_gap)
  next.swap(1, 2)
  expect before.moves_to(next).map(move => move.story) == ["new"]
  expect before.after(next, 50).occupants.get(2) == Occupant { story: "a", since: 10 }

  next.swap(2, 3)
  expect before.moves_to(next)[1..] == [
    Move {
      story: "b",
      left: Left { slot: 3, since: 10, reason: :swapped },
      came: Came { slot: 2, reason: :stayed, swaps: [:overtook("a")] },
    },
    Move {
      story: "a",
      left: Left { slot: 2, since: 10, reason: :over_topic_limit },
      came: Came {
        slot: 3,
        reason: :filled_gap,
        swaps: [:overtaken_by("new"), :overtaken_by("b")],
      },
    },
  ]
}
