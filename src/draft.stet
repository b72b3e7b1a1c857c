// The next page while it's being made up. A Draft keeps the editors' rules whatever is done to it,
// so the choice of stories in placer.stet can be changed without putting them at risk.
import ./desk { Desk }
import ./events { Minute }
import ./layout { Slot }
import ./page { Arrival, Departure, Page, Placement }

// A minimum stay, in minutes.
pub type Stay = Int where 1 <= it <= 24 * 60

// The facts that a refresh starts from.
pub data Refresh { before: read Page, desk: read Desk, now: Minute, stay: Stay }

pub type Draft { pub readonly refresh: Refresh, pub readonly placement: Placement }
  claim shows_nothing_withdrawn(@refresh, @placement)
  claim obeys_pins(@refresh, @placement)
  claim keeps_stays(@refresh, @placement)

pub spec fn shows_nothing_withdrawn(refresh: Refresh, next: Placement) -> Bool {
  every _, seat in next.seats { not refresh.desk.withdrawn.has(seat.story) }
}

pub spec fn obeys_pins(refresh: Refresh, next: Placement) -> Bool {
  every slot, story in refresh.desk.pins { next.story_in(slot) == story }
}

// Until its stay ends, a story keeps its slot, unless it's withdrawn, or an editor pins it or
// another story to take its slot.
pub spec fn keeps_stays(refresh: Refresh, next: Placement) -> Bool {
  every slot, occupant in refresh.before.occupants {
    refresh.now >= occupant.since + refresh.stay
      or next.story_in(slot) == occupant.story
      or refresh.desk.withdrawn.has(occupant.story)
      or refresh.desk.pins.has(slot)
      or refresh.desk.is_pinned(occupant.story)
  }
}

// Starts from the page before, and does what the editors have asked.
pub fn Draft.start(refresh: Refresh) -> Draft {
  claim identical(result.refresh, refresh)

  var placement = Placement.keeping(refresh.before)
  for slot, occupant in refresh.before.occupants {
    invariant every other: Slot {
      placement.story_in(other)
        == if _rest.has(other) {
          refresh.before.story_in(other)
        } else {
          left_alone(refresh, other)
        }
    }

    if editors_removal(refresh.desk, slot, occupant.story) is some(reason) {
      placement.vacate(slot, reason)
    }
  }

  for slot, story in refresh.desk.pins {
    invariant every other: Slot {
      placement.story_in(other)
        == if refresh.desk.pins.get(other) is some(pinned) and not _rest.has(other) {
          pinned[..]
        } else {
          left_alone(refresh, other)
        }
    }

    if placement.slot_of(story) is none { placement.seat(slot, story, :pinned) }
  }

  Draft { refresh, placement }
}

fn editors_removal(desk: Desk, slot: Slot, story: Str) -> Departure? {
  if desk.withdrawn.has(story) { return :withdrawn }
  if desk.pins.get(slot) == story { return none }
  if desk.is_pinned(story) { return :pinned_elsewhere }
  :lost_to_pin(try desk.pins.get(slot))
}

// The story that was in a slot, unless the editors have removed it.
spec fn left_alone(refresh: Refresh, slot: Slot) -> Str? {
  story = try refresh.before.story_in(slot)
  if editors_removal(refresh.desk, slot, story) is none { story } else { none }
}

// Whether scores may decide who has this slot. A story that has only just been given it is at the
// start of its stay.
pub fn Draft.is_open(self, slot: Slot) -> Bool {
  story = @placement.story_in(slot) else return true
  occupant = @refresh.before.occupants.get(slot) else return false
  occupant.story == story
    and @refresh.now >= occupant.since + @refresh.stay
    and not @refresh.desk.pins.has(slot)
}

pub fn Draft.is_waiting(self, story: Str) -> Bool {
  @refresh.desk.is_live(story) and @placement.slot_of(story) is none
}

// Gives a slot to a story for its score.
pub fn Draft.award(edit self, slot: Slot, story: Str) {
  proved require @is_open(slot) and @is_waiting(story)

  arrival: Arrival = match @placement.story_in(slot) {
    some(rival) => :outscored(rival)
    none => :filled_gap
  }

  @placement.vacate(slot, :outscored_by(story))
  @placement.seat(slot, story, arrival)
}
