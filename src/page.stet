// The homepage at one moment, and the moves that lead from one page to the next.
import ./events { Minute }
import ./layout { Slot, lead, section_of }

// Why a story came to a slot.
pub type Arrival =
  | pinned
  | breaking
  | filled_gap
  | outscored(rival: Text)
  | led_as_breaking     // It was breaking, but it moved only because its score won the lead.
  | stayed              // It kept the slot that it had, unless a swap then moved it.
  | sorted              // Only the old module sorts the page.
  | sorted_as_breaking  // It was breaking, but it moved only because of the sorting.

// Why a story left a slot.
pub type Departure =
  | withdrawn
  | pinned_elsewhere
  | lost_to_pin(rival: Text)
  | lost_to_breaking(rival: Text)
  | rose_as_breaking
  | rose_to_lead
  | outscored_by(rival: Text)
  | over_topic_limit
  | too_old(age: Int)
  | pin_ended  // A nation's story was in a UK slot only because of a pin.
  | swapped    // Nothing but overtaking moved it.
  | sorted

// One story's part in a swap.
pub type Swap = overtook(rival: Text) | overtaken_by(rival: Text)

// `arrival` is how the story got the slot that it had before its `swaps` in this refresh.
pub data Seat { story: Text, arrival: Arrival, swaps: List<Swap> = [] }

// What either side decides at a refresh. A reason is only read for a slot whose story has changed.
pub type Placement {
  pub readonly seats: Map<Slot, Seat> = Map(),
  pub departures: Map<Slot, Departure> = Map(),
}
  claim every a, first in @seats {
    every b, second in @seats { a == b or first.story != second.story }
  }

pub data Occupant { story: Text, since: Minute }

pub type Page { pub readonly occupants: Map<Slot, Occupant> = Map() }
  // No story is in two slots, so none appears twice on any edition.
  claim every a, first in @occupants {
    every b, second in @occupants { a == b or first.story != second.story }
  }

pub data Left { slot: Slot, since: Minute, reason: Departure }
pub data Came { slot: Slot, reason: Arrival, swaps: List<Swap> = [] }

// A story comes on to the page, goes off it, or does both to change slots.
pub data Move { story: Text, left: Left?, came: Came? } where left is not none or came is not none

pub fn Page.empty() -> Page { Page {} }

pub fn Page.story_in(self, slot: Slot) -> Str? { (try @occupants.get(slot)).story }

pub fn Placement.empty() -> Placement { Placement {} }

// The placement that would leave a page as it is.
pub fn Placement.keeping(page: Page) -> Placement {
  claim every slot: Slot { result.story_in(slot) == page.story_in(slot) }
  claim result.departures.is_empty() and every _, seat in result.seats { seat.arrival is :stayed }

  var seats = Map<Slot, Seat>()
  for slot, occupant in page.occupants {
    invariant every other: Slot {
      seats.get(other)?.story
        == if _rest.has(other) { none } else { page.occupants.get(other)?.story }
    }

    invariant every _, seat in seats { seat.arrival is :stayed }

    seats[slot] = Seat { story: occupant.story, arrival: :stayed }
  }

  Placement { seats }
}

pub fn Placement.story_in(self, slot: Slot) -> Str? { (try @seats.get(slot)).story }

pub fn Placement.slot_of(self, story: Str) -> Slot? {
  claim every slot: Slot { (@story_in(slot) == story) == (result == slot) }

  for slot, seat in @seats {
    if seat.story == story { return slot }
  }

  none
}

pub fn Placement.seat(edit self, slot: Slot, story: Str, arrival: Arrival) {
  proved require @slot_of(story) is none
  claim every other: Slot {
    @story_in(other) == if other == slot { story } else { (old self).story_in(other) }
  }

  claim every other: Slot {
    @seats.get(other)?.arrival
      == if other == slot { arrival } else { (old @seats).get(other)?.arrival }
  }

  @seats[slot] = Seat { story, arrival }
}

// Corrects the reason why a slot's story came to it.
pub fn Placement.set_arrival(edit self, slot: Slot, arrival: Arrival) {
  claim every other: Slot { @story_in(other) == (old self).story_in(other) }

  edit seat = @seats.get(slot) else panic("the slot has a story")
  seat.arrival = arrival
}

// Takes out whichever story is in the slot.
pub fn Placement.vacate(edit self, slot: Slot, reason: Departure) {
  claim every other: Slot {
    @story_in(other) == if other == slot { none } else { (old self).story_in(other) }
  }

  if @seats.swap_remove(slot) is not none { @departures[slot] = reason }
}

// The story in `lower` overtakes the one in `upper`. If a slot's story from the page before has
// left it already, that keeps its reason.
pub fn Placement.swap(edit self, upper: Slot, lower: Slot) {
  proved require upper != lower
  claim every other: Slot {
    @story_in(other) == (old self).story_in(swapped_with(other, upper, lower))
  }

  claim every other: Slot {
    @seats.get(other)?.arrival == (old @seats).get(swapped_with(other, upper, lower))?.arrival
  }

  var rising = @seats.get(lower) else panic("the slot has a story")
  var falling = @seats.get(upper) else panic("the slot has a story")
  rising.swaps.push(:overtook(falling.story))
  falling.swaps.push(:overtaken_by(rising.story))
  @seats[upper] = rising
  @seats[lower] = falling
  _ = @departures.get_or_insert(upper, :swapped)
  _ = @departures.get_or_insert(lower, :swapped)
}

// The slot that a story comes to `slot` from, when those in `a` and `b` swap.
pub spec fn swapped_with(slot: Slot, a: Slot, b: Slot) -> Slot {
  if slot == a { b } else if slot == b { a } else { slot }
}

// The story in `from` has taken the lead, and no other story has moved.
pub spec fn has_risen_to_lead(earlier: Placement, next: Placement, from: Slot) -> Bool {
  from != lead and section_of(from) == :uk and every slot: Slot {
    next.story_in(slot)
      == if slot == lead {
        earlier.story_in(from)
      } else if slot == from {
        none
      } else {
        earlier.story_in(slot)
      }
  }
}

// The page that a placement makes. A story's stay goes on for as long as it keeps its slot.
pub fn Page.after(self, placement: Placement, now: Minute) -> Page {
  claim every slot: Slot { result.story_in(slot) == placement.story_in(slot) }
  claim every slot, occupant in result.occupants {
    if @story_in(slot) == occupant.story {
      @occupants.get(slot) == occupant
    } else {
      occupant.since == now
    }
  }

  var occupants = Map<Slot, Occupant>()
  for slot, seat in placement.seats {
    invariant every other: Slot {
      occupants.has(other) == (placement.seats.has(other) and not _rest.has(other))
    }

    invariant every other, occupant in occupants {
      placement.story_in(other) == occupant.story
        and occupant.since == @stay_start(other, occupant.story, now)
    }

    occupants[slot] = Occupant { story: seat.story, since: @stay_start(slot, seat.story, now) }
  }

  Page { occupants }
}

fn Page.stay_start(self, slot: Slot, story: Str, now: Minute) -> Minute {
  if @occupants.get(slot) is some(occupant) and occupant.story == story {
    occupant.since
  } else {
    now
  }
}

// Lists the arrivals from the top of the page down, and then the stories that went off it.
pub fn Page.moves_to(self, placement: Placement) -> List<Move> {
  changed = layout.slots.filter(slot => @story_in(slot) != placement.story_in(slot))
  var moves = List<Move>()
  for slot in changed {
    seat = placement.seats.get(slot) else continue
    came = Came { slot, reason: seat.arrival, swaps: seat.swaps }
    moves.push(Move { story: seat.story, left: none, came })
  }

  for slot in changed {
    occupant = @occupants.get(slot) else continue
    reason = placement.departures.get(slot) else panic("no story leaves without a reason")
    left = Left { slot, since: occupant.since, reason }
    if moves.find_where(move => move.story == occupant.story) is some(index) {
      moves[index].left = left
    } else {
      moves.push(Move { story: occupant.story, left, came: none })
    }
  }

  moves
}
