// The moves that editors, breaking news and age demand. They come first in a refresh, and no score
// has a part in them.
part proofs/demands

import ./desk { Desk }
import ./layout { Slot, lead, section_of }
import ./page { Departure, Occupant, Placement }
import ./refresh { Refresh }
import ./rules

// Returns the page before, with all of those moves made.
pub fn carry_out(refresh: Refresh) -> Placement {
  proved require rules.keeps_nations_apart(refresh.before, refresh.desk)
  claim keeps_standing_rules(refresh, result), is_uncontested(refresh, result)
  claim rules.shows_breaking_news(refresh, result), rules.keeps_max_age(refresh, result)

  var placement = after_withdrawals_and_pins(refresh)

  // Breaking news replaces only older news, so a story that's replaced still has its turn to come.
  latest_first = refresh.desk.broke_at.keys().sorted_by(story => -break_time(refresh.desk, story))
  for index, story in latest_first {
    invariant every done in latest_first[..index] {
      rules.is_shown_if_breaking(refresh, placement, done)
    }

    invariant every waiting in latest_first[index..] {
      has_placed_no_older(refresh, placement, waiting)
    }

    break_in(refresh, edit placement, story)
  }

  drop_stale(refresh, edit placement)
  placement
}

// The rules that hold after each of the steps here. Those for showing breaking news and for the
// maximum age hold only once their own steps are done.
spec fn keeps_standing_rules(refresh: Refresh, next: Placement) -> Bool {
  rules.shows_nothing_withdrawn(refresh, next)
    and rules.obeys_pins(refresh, next)
    and rules.keeps_to_sections(refresh, next)
    and rules.keeps_stays(refresh, next)
    and rules.holds_breaking_news(refresh, next)
    and rules.puts_breaking_news_highest(refresh, next)
    and rules.explains_departures(refresh, next)
    and rules.explains_arrivals(refresh, next)
}

// No story has come to a slot for its score. This isn't a rule, and holds only until scores are
// looked at.
pub spec fn is_uncontested(refresh: Refresh, next: Placement) -> Bool {
  has_only_forced_arrivals(refresh, next) and has_no_lead_by_score(refresh, next)
}

spec fn has_only_forced_arrivals(refresh: Refresh, next: Placement) -> Bool {
  every slot: Slot {
    next.story_in(slot) is none
      or next.story_in(slot) == refresh.before.story_in(slot)
      or refresh.is_reserved(next, slot)
  }
}

spec fn has_no_lead_by_score(refresh: Refresh, next: Placement) -> Bool {
  not (next.story_in(lead) is some(story) and rules.is_new_lead_by_score(refresh, story))
}

// Returns the page before, with withdrawn stories gone and pinned ones in their slots.
fn after_withdrawals_and_pins(refresh: Refresh) -> Placement {
  claim keeps_standing_rules(refresh, result), is_uncontested(refresh, result)
  claim every slot: Slot {
    refresh.desk.pins.has(slot) or result.story_in(slot) == left_alone(refresh, slot)
  }

  var placement = Placement.keeping(refresh.before)
  for slot, occupant in refresh.before.occupants {
    invariant every other: Slot {
      placement.story_in(other)
        == if _rest.has(other) {
          refresh.before.story_in(other)
        } else {
          left_alone(refresh, other)
        }
    }

    invariant every other, was in refresh.before.occupants {
      _rest.has(other)
        or placement.departures.get(other) == editors_removal(refresh.desk, other, was.story)
    }

    invariant every other, _ in placement.departures { not _rest.has(other) }
    invariant rules.explains_arrivals(refresh, placement)

    if editors_removal(refresh.desk, slot, occupant.story) is some(reason) {
      placement.vacate(slot, reason)
    }
  }

  for slot, story in refresh.desk.pins {
    invariant every other: Slot {
      placement.story_in(other)
        == if refresh.desk.pins.get(other) is some(pinned) and not _rest.has(other) {
          pinned[..]
        } else {
          left_alone(refresh, other)
        }
    }

    invariant every other, was in refresh.before.occupants {
      placement.departures.get(other) == editors_removal(refresh.desk, other, was.story)
    }

    invariant rules.explains_arrivals(refresh, placement)

    if placement.slot_of(story) is none { placement.seat(slot, story, :pinned) }
  }

  placement
}

fn editors_removal(desk: Desk, slot: Slot, story: Str) -> Departure? {
  if desk.withdrawn.has(story) { return :withdrawn }
  if desk.pins.get(slot) == story { return none }
  if desk.is_pinned(story) { return :pinned_elsewhere }
  :lost_to_pin(try desk.pins.get(slot))
}

fn break_in(refresh: Refresh, edit next: Placement, story: Str) {
  proved require rules.keeps_nations_apart(refresh.before, refresh.desk)
  proved require keeps_standing_rules(refresh, next),
    is_uncontested(refresh, next),
    has_placed_no_older(refresh, next, story)
  claim keeps_standing_rules(refresh, next), is_uncontested(refresh, next)
  claim rules.is_shown_if_breaking(refresh, next, story)
  claim every other, _ in refresh.desk.broke_at {
    if rules.is_as_recent(refresh.desk, other, story)
        and rules.is_shown_if_breaking(refresh, old next, other) {
      rules.is_shown_if_breaking(refresh, next, other)
    }
  }

  claim has_placed_no_older(refresh, next, story)

  to = breaking_slot(refresh, next, story) else return
  spec earlier = next
  if next.slot_of(story) is some(from) { next.vacate(from, :rose_as_breaking) }
  next.vacate(to, :lost_to_breaking(story))
  next.seat(to, story, :breaking)
  proof breaking_in_keeps_rules(refresh, earlier, next, story, to)
}

// Where a breaking story should move to, which is the highest slot of its section that isn't
// reserved. If they all are, one that has no slot may replace older news. One that's already on the
// page rises only in the minute when it breaks, so it doesn't creep up as other news cools.
fn breaking_slot(refresh: Refresh, next: Placement, story: Str) -> Slot? {
  claim if result is none { rules.is_shown_if_breaking(refresh, next, story) }
  claim if result is some(to) { may_take(refresh, next, story, to) }

  desk = refresh.desk
  if not desk.is_live(story) or not desk.is_breaking(story, refresh.now) { return none }
  section = desk.story(story).section
  highest = layout.slots.first_where(
    slot => section_of(slot) == section and not refresh.is_reserved(next, slot)
  )
  from = next.slot_of(story) else return highest else slot_to_replace(desk, next, story)
  to = try highest
  has_just_broken = desk.broke_at.get(story) == refresh.now
  is_unmoved = refresh.before.story_in(from) == story and not desk.pins.has(from)
  if has_just_broken and is_unmoved and section_of(from) == section and to < from {
    to
  } else {
    none
  }
}

// The slot of the oldest unpinned news in a section that's all reserved, if the story is newer. Of
// two that broke in the same minute, the one lower on the page goes.
fn slot_to_replace(desk: Desk, next: Placement, story: Str) -> Slot? {
  proved require every slot: Slot {
    if desk.stories.get(story)?.section == section_of(slot) and not desk.pins.has(slot) {
      next.story_in(slot) is some(holder) and desk.broke_at.has(holder)
    }
  }

  claim if result is some(slot) {
    desk.stories.get(story)?.section == section_of(slot)
      and is_oldest_news(desk, next, slot)
      and next.story_in(slot) is some(oldest)
      and rules.is_newer(desk, story, oldest)
  } else {
    every slot: Slot {
      if desk.stories.get(story)?.section == section_of(slot) and not desk.pins.has(slot) {
        next.story_in(slot) is some(holder) and rules.is_as_recent(desk, holder, story)
      }
    }
  }

  unpinned = desk.story(story).section.slots().filter(slot => not desk.pins.has(slot))
  prove every slot: Slot {
    if desk.stories.get(story)?.section == section_of(slot) and not desk.pins.has(slot) {
      unpinned.has(slot)
    }
  }

  oldest = try unpinned.min_by(slot => (break_time_in(desk, next, slot), -slot))
  prove every slot in unpinned {
    break_time_in(desk, next, oldest) <= break_time_in(desk, next, slot)
  }

  prove every slot in unpinned {
    break_time_in(desk, next, oldest) < break_time_in(desk, next, slot) or slot <= oldest
  }

  if break_time_in(desk, next, oldest) < break_time(desk, story) { oldest } else { none }
}

fn break_time(desk: Desk, story: Str) -> Int {
  desk.broke_at.get(story) else panic("the story has broken")
}

fn break_time_in(desk: Desk, next: Placement, slot: Slot) -> Int {
  break_time(desk, next.story_in(slot) else panic("the slot has breaking news"))
}

// Only an editor or breaking news can cut a stay short, so a stale story finishes its stay first.
fn drop_stale(refresh: Refresh, edit next: Placement) {
  proved require keeps_standing_rules(refresh, next),
    is_uncontested(refresh, next),
    rules.shows_breaking_news(refresh, next)
  claim keeps_standing_rules(refresh, next),
    is_uncontested(refresh, next),
    rules.shows_breaking_news(refresh, next)
  claim rules.keeps_max_age(refresh, next)

  for slot, Occupant { story, since } in refresh.before.occupants {
    invariant keeps_standing_rules(refresh, next),
      is_uncontested(refresh, next),
      rules.shows_breaking_news(refresh, next)
    invariant every other, was in refresh.before.occupants {
      _rest.has(other)
        or next.story_in(other) != was.story
        or not rules.is_too_old(refresh, was.story)
        or refresh.now < was.since + refresh.stay
    }

    if next.story_in(slot) == story
        and refresh.now >= since + refresh.stay
        and refresh.is_stale(story) {
      next.vacate(slot, :too_old(refresh.desk.age(story, refresh.now)))
    }
  }
}
