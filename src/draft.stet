// The next page while it's being made up. A Draft keeps the editors' rules whatever is done to it,
// so the choice of stories in placer.stet can be changed without putting them at risk.
import ./desk { Desk }
import ./events { Minute, day_minutes }
import ./layout { Section, Slot, section_of }
import ./page { Arrival, Departure, Page, Placement }

// A minimum stay, in minutes.
pub type Stay = Int where 1 <= it <= day_minutes

// The facts that a refresh starts from.
pub data Refresh { before: read Page, desk: read Desk, now: Minute, stay: Stay }

pub type Draft { pub readonly refresh: Refresh, pub readonly placement: Placement }
  claim shows_nothing_withdrawn(@refresh, @placement)
  claim obeys_pins(@refresh, @placement)
  claim keeps_stays(@refresh, @placement)
  claim shows_breaking_news(@refresh, @placement)

pub spec fn shows_nothing_withdrawn(refresh: Refresh, next: Placement) -> Bool {
  every slot: Slot {
    if next.story_in(slot) is some(story) { not refresh.desk.withdrawn.has(story) }
  }
}

pub spec fn obeys_pins(refresh: Refresh, next: Placement) -> Bool {
  every slot, story in refresh.desk.pins { next.story_in(slot) == story }
}

// Until its stay ends, a story keeps its slot. The exceptions are that it's withdrawn, that an
// editor pins it elsewhere or pins another story there, that breaking news takes the slot, and that
// it rises as breaking news itself.
pub spec fn keeps_stays(refresh: Refresh, next: Placement) -> Bool {
  every slot, occupant in refresh.before.occupants {
    refresh.now >= occupant.since + refresh.stay
      or next.story_in(slot) == occupant.story
      or refresh.desk.withdrawn.has(occupant.story)
      or refresh.desk.pins.has(slot)
      or refresh.desk.is_pinned(occupant.story)
      or (next.story_in(slot) is some(rival) and refresh.desk.is_breaking(rival, refresh.now))
      or (refresh.desk.is_breaking(occupant.story, refresh.now)
        and next.slot_of(occupant.story) is some(higher)
        and higher < slot)
  }
}

pub spec fn shows_breaking_news(refresh: Refresh, next: Placement) -> Bool {
  every story, _ in refresh.desk.broke_at { is_shown_if_breaking(refresh, next, story) }
}

// A breaking story is on the page, unless pins and other breaking news have all of its section.
pub spec fn is_shown_if_breaking(refresh: Refresh, next: Placement, story: Str) -> Bool {
  if refresh.desk.is_breaking(story, refresh.now)
      and not refresh.desk.withdrawn.has(story)
      and refresh.desk.stories.get(story) is some(details)
      and next.slot_of(story) is none {
    every slot: Slot {
      section_of(slot) != details.section
        or refresh.desk.pins.has(slot)
        or (next.story_in(slot) is some(holder) and refresh.desk.is_breaking(holder, refresh.now))
    }
  } else {
    true
  }
}

// Whether a slot has a pin or breaking news in it.
pub fn Refresh.is_reserved(self, next: Placement, slot: Slot) -> Bool {
  @desk.pins.has(slot) or (next.story_in(slot) is some(story) and @desk.is_breaking(story, @now))
}

// Starts from the page before, and makes the moves that editors and breaking news demand.
pub fn Draft.start(refresh: Refresh) -> Draft {
  claim identical(result.refresh, refresh)

  var placement = edited(refresh)
  latest_first = refresh.desk.broke_at.keys()
    .sorted_by(story => -(refresh.desk.broke_at.get(story) else panic("it's a key")))
  for index, story in latest_first {
    invariant every done in latest_first[..index] { is_shown_if_breaking(refresh, placement, done) }

    break_in(refresh, edit placement, story)
  }

  Draft { refresh, placement }
}

spec fn keeps_editors_rules(refresh: Refresh, next: Placement) -> Bool {
  shows_nothing_withdrawn(refresh, next)
    and obeys_pins(refresh, next)
    and keeps_stays(refresh, next)
}

// The page before, with the withdrawals and pins carried out.
fn edited(refresh: Refresh) -> Placement {
  claim keeps_editors_rules(refresh, result)

  var placement = Placement.keeping(refresh.before)
  for slot, occupant in refresh.before.occupants {
    invariant every other: Slot {
      placement.story_in(other)
        == if _rest.has(other) {
          refresh.before.story_in(other)
        } else {
          left_alone(refresh, other)
        }
    }

    if editors_removal(refresh.desk, slot, occupant.story) is some(reason) {
      placement.vacate(slot, reason)
    }
  }

  for slot, story in refresh.desk.pins {
    invariant every other: Slot {
      placement.story_in(other)
        == if refresh.desk.pins.get(other) is some(pinned) and not _rest.has(other) {
          pinned[..]
        } else {
          left_alone(refresh, other)
        }
    }

    if placement.slot_of(story) is none { placement.seat(slot, story, :pinned) }
  }

  placement
}

fn editors_removal(desk: Desk, slot: Slot, story: Str) -> Departure? {
  if desk.withdrawn.has(story) { return :withdrawn }
  if desk.pins.get(slot) == story { return none }
  if desk.is_pinned(story) { return :pinned_elsewhere }
  :lost_to_pin(try desk.pins.get(slot))
}

// The story that was in a slot, unless the editors have removed it.
spec fn left_alone(refresh: Refresh, slot: Slot) -> Str? {
  story = try refresh.before.story_in(slot)
  if editors_removal(refresh.desk, slot, story) is none { story } else { none }
}

fn break_in(refresh: Refresh, edit next: Placement, story: Str) {
  proved require keeps_editors_rules(refresh, next)
  claim keeps_editors_rules(refresh, next)
  claim is_shown_if_breaking(refresh, next, story)
  claim every other, _ in refresh.desk.broke_at {
    if is_shown_if_breaking(refresh, old next, other) { is_shown_if_breaking(refresh, next, other) }
  }

  to = breaking_slot(refresh, next, story) else return
  if next.slot_of(story) is some(from) { next.vacate(from, :rose_as_breaking) }
  next.vacate(to, :lost_to_breaking(story))
  next.seat(to, story, :breaking)
}

// Where a breaking story should move to, which is the highest slot of its section that isn't
// reserved. One that's already on the page rises only in the minute when it breaks, so it doesn't
// creep up as other news cools.
fn breaking_slot(refresh: Refresh, next: Placement, story: Str) -> Slot? {
  claim if result is none { is_shown_if_breaking(refresh, next, story) }

  desk = refresh.desk
  if not desk.is_live(story) or not desk.is_breaking(story, refresh.now) { return none }
  section = desk.story(story).section
  to = try layout.slots.first_where(
    slot => section_of(slot) == section and not refresh.is_reserved(next, slot)
  )
  from = next.slot_of(story) else return to
  has_just_broken = desk.broke_at.get(story) == refresh.now
  is_unmoved = refresh.before.story_in(from) == story and not desk.pins.has(from)
  if has_just_broken and is_unmoved and section_of(from) == section and to < from {
    to
  } else {
    none
  }
}

// Whether scores may decide who has this slot. A story that has only just been given it is at the
// start of its stay.
pub fn Draft.is_open(self, slot: Slot) -> Bool {
  story = @placement.story_in(slot) else return true
  occupant = @refresh.before.occupants.get(slot) else return false
  occupant.story == story
    and @refresh.now >= occupant.since + @refresh.stay
    and not @refresh.is_reserved(@placement, slot)
}

pub fn Draft.is_waiting(self, story: Str) -> Bool {
  @refresh.desk.is_live(story) and @placement.slot_of(story) is none
}

pub fn Draft.release(edit self, slot: Slot, reason: Departure) {
  proved require @is_open(slot)

  @placement.vacate(slot, reason)
}

// Gives a slot to a story for its score.
pub fn Draft.award(edit self, slot: Slot, story: Str) {
  proved require @is_open(slot) and @is_waiting(story)

  arrival: Arrival = match @placement.story_in(slot) {
    some(rival) => :outscored(rival)
    none => :filled_gap
  }

  @placement.vacate(slot, :outscored_by(story))
  @placement.seat(slot, story, arrival)
}
