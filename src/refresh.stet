// What one refresh of the new page has to go on.
import ./desk { Desk }
import ./events { Minute, day_minutes }
import ./layout { Slot }
import ./page { Page, Placement }
import ./rules

// A minimum stay, in minutes.
pub type Stay = Int where 1 <= it <= day_minutes

// The age in minutes at which a story goes stale.
pub type MaxAge = Int where 1 <= it <= day_minutes

pub data Refresh {
  before: read Page,
  desk: read Desk,
  now: Minute,
  stay: Stay,
  has_overtaking: Bool,
  max_age: MaxAge?,
}

// Whether a slot has a pin or breaking news in it.
pub fn Refresh.is_reserved(self, next: Placement, slot: Slot) -> Bool {
  @desk.pins.has(slot) or (next.story_in(slot) is some(story) and @desk.is_breaking(story, @now))
}

// Whether a story has reached the maximum age, and is neither pinned nor breaking.
pub fn Refresh.is_stale(self, story: Str) -> Bool {
  claim result == rules.is_too_old(self, story)

  @max_age is some(limit)
    and @desk.age(story, @now) >= limit
    and not @desk.is_pinned(story)
    and not @desk.is_breaking(story, @now)
}
