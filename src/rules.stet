// The rules that each new page has to keep, as claims state them. draft.stet keeps them.
import ./desk { Desk }
import ./events { Minute, day_minutes }
import ./layout { Slot, section_of }
import ./page { Page, Placement }

// A minimum stay, in minutes.
pub type Stay = Int where 1 <= it <= day_minutes

// The facts that a refresh starts from.
pub data Refresh { before: read Page, desk: read Desk, now: Minute, stay: Stay }

pub spec fn shows_nothing_withdrawn(refresh: Refresh, next: Placement) -> Bool {
  every slot: Slot {
    if next.story_in(slot) is some(story) { not refresh.desk.withdrawn.has(story) }
  }
}

pub spec fn obeys_pins(refresh: Refresh, next: Placement) -> Bool {
  every slot, story in refresh.desk.pins { next.story_in(slot) == story }
}

// Until its stay ends, a story keeps its slot. The exceptions are that it's withdrawn, that an
// editor pins it elsewhere or pins another story there, that breaking news takes the slot, and that
// it rises as breaking news itself.
pub spec fn keeps_stays(refresh: Refresh, next: Placement) -> Bool {
  every slot, occupant in refresh.before.occupants {
    refresh.now >= occupant.since + refresh.stay
      or next.story_in(slot) == occupant.story
      or refresh.desk.withdrawn.has(occupant.story)
      or refresh.desk.pins.has(slot)
      or refresh.desk.is_pinned(occupant.story)
      or (next.story_in(slot) is some(rival) and refresh.desk.is_breaking(rival, refresh.now))
      or (refresh.desk.is_breaking(occupant.story, refresh.now)
        and next.slot_of(occupant.story) is some(higher)
        and higher < slot)
  }
}

pub spec fn shows_breaking_news(refresh: Refresh, next: Placement) -> Bool {
  every story, _ in refresh.desk.broke_at { is_shown_if_breaking(refresh, next, story) }
}

// A breaking story is on the page, unless pins and other breaking news have all of its section.
pub spec fn is_shown_if_breaking(refresh: Refresh, next: Placement, story: Str) -> Bool {
  if refresh.desk.is_breaking(story, refresh.now)
      and not refresh.desk.withdrawn.has(story)
      and refresh.desk.stories.get(story) is some(details)
      and next.slot_of(story) is none {
    every slot: Slot {
      section_of(slot) != details.section
        or refresh.desk.pins.has(slot)
        or (next.story_in(slot) is some(holder) and refresh.desk.is_breaking(holder, refresh.now))
    }
  } else {
    true
  }
}

// Whether a slot has a pin or breaking news in it.
pub fn Refresh.is_reserved(self, next: Placement, slot: Slot) -> Bool {
  @desk.pins.has(slot) or (next.story_in(slot) is some(story) and @desk.is_breaking(story, @now))
}
