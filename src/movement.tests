import ./helpers { tell }
import ./page { Arrival, Came, Left, Placement }

fn leaves(slot: Slot, since: Minute, reason: Departure = :sorted) -> Move {
  Move { story: "a", left: Left { slot, since, reason }, came: none }
}

fn comes(slot: Slot, reason: Arrival = :sorted) -> Move {
  Move { story: "a", left: none, came: Came { slot, reason } }
}

fn changes(from: Slot, since: Minute, to: Slot, reason: Departure = :sorted) -> Move {
  Move {
    story: "a",
    left: Left { slot: from, since, reason },
    came: Came { slot: to, reason: :sorted },
  }
}

// The verdict on the last of some moves, with a minimum stay of 30 minutes.
fn verdict(moves: [(Minute, Move)]) -> Needless? {
  var judge = Judge.new(30), last: Needless? = none
  for (now, move) in moves { last = judge.judge(move, now) }
  last
}

test "leaving before the stay ends is needless" {
  expect verdict([(39, leaves(2, 10))]) == :cut_short(29)
  expect verdict([(40, leaves(2, 10))]) is none
}

test "a move that an editor or breaking news forced is never needless" {
  reason: Departure =
    each(:pinned_elsewhere, :lost_to_pin("b"), :lost_to_breaking("b"), :rose_as_breaking)
  expect verdict([(11, changes(3, 10, 2, reason))]) is none
  expect verdict([(11, leaves(3, 10, :withdrawn))]) is none
}

test "coming back within the hour is a bounce" {
  expect verdict([(40, leaves(2, 0)), (99, comes(4))]) == :bounce(59)
  expect verdict([(40, leaves(2, 0)), (100, comes(4))]) is none
  expect verdict([(40, changes(0, 0, 1)), (70, changes(1, 40, 0))]) == :bounce(30)
}

test "going back to the last slot is a bounce, even after a time off the page" {
  slot = each(0, 2)
  expect verdict([(40, leaves(slot, 0)), (50, comes(4)), (80, changes(4, 50, slot))]) == :bounce(40)
}

test "it isn't a bounce if the leaving or the return was forced" {
  expect verdict([(40, leaves(2, 0, :lost_to_pin("b"))), (50, comes(2))]) is none
  expect verdict([(40, leaves(2, 0)), (50, comes(2, each(:pinned, :breaking)))]) is none
}

test "changing slots is a shuffle, unless it's to or from the lead or another section" {
  expect verdict([(40, changes(2, 0, 3))]) == :shuffle
  expect verdict([(40, each(changes(2, 0, 0), changes(0, 0, 2), changes(2, 0, 10, :pin_ended)))])
    is none
}

test "a swap forces nothing" {
  expect verdict([(40, changes(2, 0, 3, :swapped))]) == :shuffle
  expect verdict([(40, changes(2, 0, 3, :swapped)), (70, changes(3, 40, 2, :swapped))])
    == :bounce(30)
}

test "a story's age forces nothing" {
  expect verdict([(39, leaves(2, 10, :too_old(39)))]) == :cut_short(29)
  expect verdict([(40, leaves(2, 0, :too_old(40))), (50, comes(2, each(:pinned, :breaking)))])
    is none
}

test "a story's age is averaged over each minute that it's on show" {
  var desk = Desk.new(), placement = Placement.empty(), totals = Totals {}
  tell(edit desk, 10, "publish a uk world 3 A")
  placement.seat(3, "a", :filled_gap)
  page = Page.empty().after(placement, 20)
  totals.add_page(page, [0, 1], desk, 20, 5)
  expect totals.average_age() is none
  totals.add_page(page, layout.slots, desk, 20, 21)
  expect totals.average_age() == 20
}

// Whether a page with these slots and scores is out of order at that minute. Each story is named
// for its slot, and the desk hears `news` at midnight.
fn is_disordered(seats: [(Str, Score)], news: [Str] = [], now: Minute = 0) -> Bool {
  var desk = Desk.new(), placement = Placement.empty(), scores = Map<Text, Score>()
  for (name, score) in seats {
    tell(edit desk, 0, "publish {name} wales world 3 Words")
    placement.seat(layout.slot_named(name) else panic("it's a slot"), name, :filled_gap)
    scores[name] = score
  }

  for line in news { tell(edit desk, 0, line) }
  is_out_of_order(Page.empty().after(placement, now), layout.slots, desk, scores, now)
}

test "a page is out of order if a story outscores any above it in its section by over 50%" {
  expect not is_disordered([("uk-1", 200), ("uk-2", 300), ("uk-3", 1)])
  expect is_disordered([("uk-1", 200), ("uk-2", 250), ("uk-6", 301)])
  expect is_disordered([("wales-1", 0), ("wales-2", 1)])
  expect not is_disordered([("uk-6", 1), ("wales-1", 900)])
}

test "pinned and breaking stories can't put a page out of order" {
  seats: List<(Str, Score)> = [("uk-2", 100), ("uk-3", 900)]
  story = each("uk-2", "uk-3")
  expect not is_disordered(seats, ["pin {story} {story}"])
  expect not is_disordered(seats, ["breaking {story}"], 59)
  expect is_disordered(seats, ["breaking {story}"], 60)
}
