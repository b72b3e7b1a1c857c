// The homepage at one moment, and the moves that lead from one page to the next.
import ./events { Minute }
import ./layout { Slot }

// Why a story came to a slot.
pub type Arrival =
  | pinned
  | breaking
  | filled_gap
  | outscored(rival: Text)
  | sorted  // Only the old module sorts the page.

// Why a story left a slot.
pub type Departure =
  | withdrawn
  | pinned_elsewhere
  | lost_to_pin(rival: Text)
  | lost_to_breaking(rival: Text)
  | rose_as_breaking
  | rose_to_lead
  | outscored_by(rival: Text)
  | over_topic_limit
  | pin_ended  // A nation's story was in a UK slot only because of a pin.
  | sorted

pub data Seat { story: Text, arrival: Arrival }

// What either side decides at a refresh. A reason is only read for a slot whose story has changed.
pub data Placement { seats: Map<Slot, Seat> = Map(), departures: Map<Slot, Departure> = Map() }

pub data Occupant { story: Text, since: Minute }

pub type Page { pub readonly occupants: Map<Slot, Occupant> = Map() }

pub data Left { slot: Slot, since: Minute, reason: Departure }
pub data Came { slot: Slot, reason: Arrival }

// A story comes on to the page, goes off it, or does both to change slots.
pub data Move { story: Text, left: Left?, came: Came? } where left is not none or came is not none

pub fn Page.empty() -> Page { Page {} }

pub fn Page.story_in(self, slot: Slot) -> Str? { (try @occupants.get(slot)).story }

pub fn Placement.story_in(self, slot: Slot) -> Str? { (try @seats.get(slot)).story }

pub fn Placement.slot_of(self, story: Str) -> Slot? {
  layout.slots.first_where(slot => @story_in(slot) == story)
}

// The page that a placement makes. A story's stay goes on for as long as it keeps its slot.
pub fn Page.after(self, placement: Placement, now: Minute) -> Page {
  var occupants = Map<Slot, Occupant>()
  for slot, seat in placement.seats {
    since = if @occupants.get(slot) is some(occupant) and occupant.story == seat.story {
      occupant.since
    } else {
      now
    }

    occupants[slot] = Occupant { story: seat.story, since }
  }

  Page { occupants }
}

// Lists the arrivals from the top of the page down, and then the stories that went off it.
pub fn Page.moves_to(self, placement: Placement) -> List<Move> {
  changed = layout.slots.filter(slot => @story_in(slot) != placement.story_in(slot))
  var moves = List<Move>()
  for slot in changed {
    seat = placement.seats.get(slot) else continue
    moves.push(Move { story: seat.story, left: none, came: Came { slot, reason: seat.arrival } })
  }

  for slot in changed {
    occupant = @occupants.get(slot) else continue
    reason = placement.departures.get(slot) else panic("no story leaves without a reason")
    left = Left { slot, since: occupant.since, reason }
    if moves.find_where(move => move.story == occupant.story) is some(index) {
      moves[index].left = left
    } else {
      moves.push(Move { story: occupant.story, left, came: none })
    }
  }

  moves
}
