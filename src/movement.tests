import ./page { Arrival, Came, Left, Placement }

fn leaves(slot: Slot, since: Minute, reason: Departure = :sorted) -> Move {
  Move { story: "a", left: Left { slot, since, reason }, came: none }
}

fn comes(slot: Slot, reason: Arrival = :sorted) -> Move {
  Move { story: "a", left: none, came: Came { slot, reason } }
}

fn changes(from: Slot, since: Minute, to: Slot, reason: Departure = :sorted) -> Move {
  Move {
    story: "a",
    left: Left { slot: from, since, reason },
    came: Came { slot: to, reason: :sorted },
  }
}

// The verdict on the last of some moves, with a minimum stay of 30 minutes.
fn verdict(moves: [(Minute, Move)]) -> Needless? {
  var judge = Judge.new(30), last: Needless? = none
  for (now, move) in moves { last = judge.judge(move, now) }
  last
}

test "leaving before the stay ends is needless" {
  expect verdict([(39, leaves(2, 10))]) == :cut_short(29)
  expect verdict([(40, leaves(2, 10))]) is none
}

test "a move that an editor or breaking news forced is never needless" {
  reason: Departure =
    each(:pinned_elsewhere, :lost_to_pin("b"), :lost_to_breaking("b"), :rose_as_breaking)
  expect verdict([(11, changes(3, 10, 2, reason))]) is none
  expect verdict([(11, leaves(3, 10, :withdrawn))]) is none
}

test "coming back within the hour is a bounce" {
  expect verdict([(40, leaves(2, 0)), (99, comes(4))]) == :bounce(59)
  expect verdict([(40, leaves(2, 0)), (100, comes(4))]) is none
  expect verdict([(40, changes(0, 0, 1)), (70, changes(1, 40, 0))]) == :bounce(30)
}

test "going back to the last slot is a bounce, even after a time off the page" {
  slot = each(0, 2)
  expect verdict([(40, leaves(slot, 0)), (50, comes(4)), (80, changes(4, 50, slot))]) == :bounce(40)
}

test "it isn't a bounce if the leaving or the return was forced" {
  expect verdict([(40, leaves(2, 0, :lost_to_pin("b"))), (50, comes(2))]) is none
  expect verdict([(40, leaves(2, 0)), (50, comes(2, each(:pinned, :breaking)))]) is none
}

test "changing slots is a shuffle, unless it's to or from the lead or another section" {
  expect verdict([(40, changes(2, 0, 3))]) == :shuffle
  expect verdict([(40, each(changes(2, 0, 0), changes(0, 0, 2), changes(2, 0, 10, :pin_ended)))])
    is none
}

test "a story's age is averaged over each minute that it's on show" {
  var desk = Desk.new(), placement = Placement.empty(), totals = Totals {}
  desk.apply(10, (try events.parse_line("00:10 publish a uk world 3 A")).event)
  placement.seat(3, "a", :filled_gap)
  page = Page.empty().after(placement, 20)
  totals.add_page(page, [0, 1], desk, 20, 5)
  expect totals.average_age() is none
  totals.add_page(page, layout.slots, desk, 20, 21)
  expect totals.average_age() == 20
}
