// The rules that each new page has to keep, by subject. Claims are made of these, and none of them
// runs. In each, `next` is a placement that's being made up, and `shown` is a page that readers
// see.
//
// A Draft, in draft.stet, keeps most of them whatever is done to it. It's placer.stet that keeps
// the rules for gaps, for the lead and for order, since those depend on which stories it chooses.
part proofs/rules

import ./desk { Desk }
import ./events { Minute }
import ./layout { Section, Slot, lead, section_of }
import ./page { Departure, Occupant, Page, Placement, has_risen_to_lead, swapped_with }
import ./python { Score }
import ./refresh { Refresh }

// ---- A page that may go live ----

// Whether `shown` may be the page that goes live at this refresh.
pub spec fn may_go_live(refresh: Refresh, shown: Page) -> Bool {
  any next: Placement {
    keeps_all(refresh, next) and is_page_of(refresh, next, shown)
  }
}

// The rules for a placement. Those for the lead and for order need the scores too.
pub spec fn keeps_all(refresh: Refresh, next: Placement) -> Bool {
  opaque
  shows_nothing_withdrawn(refresh, next)
    and obeys_pins(refresh, next)
    and keeps_to_sections(refresh, next)
    and keeps_topic_limits(refresh, next)
    and fills_gaps(refresh, next)
    and keeps_stays(refresh, next)
    and keeps_max_age(refresh, next)
    and shows_breaking_news(refresh, next)
    and holds_breaking_news(refresh, next)
    and puts_breaking_news_highest(refresh, next)
    and explains_departures(refresh, next)
    and explains_arrivals(refresh, next)
}

// The page has the placement's stories, and a stay starts just when a story comes to a slot.
pub spec fn is_page_of(refresh: Refresh, next: Placement, shown: Page) -> Bool {
  (every slot: Slot { shown.story_in(slot) == next.story_in(slot) })
    and every slot, occupant in shown.occupants {
      if refresh.before.story_in(slot) == occupant.story {
        refresh.before.occupants.get(slot) == occupant
      } else {
        occupant.since == refresh.now
      }
    }
}

// ---- Withdrawals and pins ----

pub spec fn shows_nothing_withdrawn(refresh: Refresh, next: Placement) -> Bool {
  every slot: Slot {
    if next.story_in(slot) is some(story) { not refresh.desk.withdrawn.has(story) }
  }
}

pub spec fn obeys_pins(refresh: Refresh, next: Placement) -> Bool {
  every slot, story in refresh.desk.pins { next.story_in(slot) == story }
}

// ---- Minimum stays ----

// Until its stay ends, a story keeps its slot. The exceptions are that the editors remove it, that
// breaking news comes to the slot by right, and that it rises as breaking news itself.
pub spec fn keeps_stays(refresh: Refresh, next: Placement) -> Bool {
  every slot, occupant in refresh.before.occupants {
    refresh.now >= occupant.since + refresh.stay
      or is_kept_or_called_away(refresh, next, occupant.story, slot)
      or (next.story_in(slot) is some(rival) and may_break_in(refresh, next, rival, slot))
  }
}

// A story still has its slot, or is withdrawn, or is pinned elsewhere, or has another story's pin
// on its slot, or has risen as it breaks.
spec fn is_kept_or_called_away(refresh: Refresh, next: Placement, story: Str, slot: Slot) -> Bool {
  next.story_in(slot) == story
    or refresh.desk.withdrawn.has(story)
    or refresh.desk.is_pinned(story)
    or refresh.desk.pins.has(slot)
    or any to: Slot {
      next.story_in(to) == story and may_rise(refresh, story, slot, to)
    }
}

// A story rises only in the minute when it breaks, and only within its section.
pub spec fn may_rise(refresh: Refresh, story: Str, from: Slot, to: Slot) -> Bool {
  refresh.desk.broke_at.get(story) == refresh.now
    and to < from
    and section_of(to) == section_of(from)
}

// Breaking news may come to a slot of its own section. If it was on the page already, it has to
// have lost its slot, or else be rising as it breaks.
spec fn may_break_in(refresh: Refresh, next: Placement, story: Str, to: Slot) -> Bool {
  refresh.desk.is_breaking(story, refresh.now)
    and refresh.desk.stories.get(story)?.section == section_of(to)
    and every from, occupant in refresh.before.occupants {
      occupant.story != story
        or has_lost_slot(refresh, next, story, from, to)
        or may_rise(refresh, story, from, to)
    }
}

// A pin has a breaking story's slot, or newer news has its UK slot and it's going to its nation's.
pub spec fn has_lost_slot(
  refresh: Refresh,
  next: Placement,
  story: Str,
  from: Slot,
  to: Slot,
) -> Bool {
  refresh.desk.pins.has(from)
    or (section_of(from) == :uk
      and section_of(to) != :uk
      and next.story_in(from) is some(rival)
      and is_newer(refresh.desk, rival, story))
}

// Nothing is pinned, and any story that's breaking broke earlier and is on the page already. Then
// only a withdrawal can cut a stay short.
pub spec fn is_quiet(refresh: Refresh) -> Bool {
  refresh.desk.pins.is_empty() and every story, at in refresh.desk.broke_at {
    refresh.now - at >= 60
      or (at < refresh.now and any slot: Slot { refresh.before.story_in(slot) == story })
  }
}

// ---- Sections ----

// A story comes to a slot outside its own section only by a pin.
pub spec fn keeps_to_sections(refresh: Refresh, next: Placement) -> Bool {
  every slot: Slot {
    if next.story_in(slot) is some(story) {
      refresh.desk.stories.get(story)?.section == section_of(slot)
        or refresh.desk.pins.get(slot) == story
        or refresh.before.story_in(slot) == story
    }
  }
}

// Every story on the page has been published, and a nation's slots have only that nation's.
pub spec fn keeps_nations_apart(shown: Page, newsdesk: Desk) -> Bool {
  every slot, occupant in shown.occupants { desk.may_show(newsdesk.stories, occupant.story, slot) }
}

// ---- Topic limits ----

// A story that comes to a slot without a pin or breaking news leaves its topic within the limit.
// The exception is one that could have kept a slot in that section, and has risen to the lead or
// been moved by overtaking, since that adds nothing to its topic.
pub spec fn keeps_topic_limits(refresh: Refresh, next: Placement) -> Bool {
  every slot: Slot {
    if next.story_in(slot) is some(story) and refresh.before.story_in(slot) != story {
      has_pin_or_breaking_news(refresh, next, slot)
        or has_room(refresh.desk, next, story, slot)
        or ((slot == lead or refresh.has_overtaking)
          and could_have_stayed(refresh, next, story, slot))
    }
  }
}

spec fn could_have_stayed(refresh: Refresh, next: Placement, story: Str, to: Slot) -> Bool {
  any from: Slot {
    refresh.before.story_in(from) == story
      and from != lead
      and section_of(from) == section_of(to)
      and not has_pin_or_breaking_news(refresh, next, from)
  }
}

// Apart from this slot, at most one UK slot has the story's topic, or none of the nation's.
pub spec fn has_room(newsdesk: Desk, next: Placement, story: Str, slot: Slot) -> Bool {
  every first: Slot {
    if shares_topic(newsdesk, next, story, slot, first) {
      section_of(slot) == :uk and every second: Slot {
        second == first or not shares_topic(newsdesk, next, story, slot, second)
      }
    }
  }
}

// Whether `other` is another slot of this one's section, and has the story's topic in it.
pub spec fn shares_topic(
  newsdesk: Desk,
  next: Placement,
  story: Str,
  slot: Slot,
  other: Slot,
) -> Bool {
  other != slot
    and section_of(other) == section_of(slot)
    and next.story_in(other) is some(holder)
    and have_one_topic(newsdesk, holder, story)
}

spec fn have_one_topic(newsdesk: Desk, first: Str, second: Str) -> Bool {
  newsdesk.stories.get(first)?.topic == newsdesk.stories.get(second)?.topic
}

// No three UK slots have the same topic, and nor do both of a nation's.
pub spec fn is_varied(shown: Page, newsdesk: Desk) -> Bool {
  every a, first in shown.occupants {
    every b, second in shown.occupants {
      if a < b
          and section_of(a) == section_of(b)
          and have_one_topic(newsdesk, first.story, second.story) {
        section_of(a) == :uk and every c, third in shown.occupants {
          c == a
            or c == b
            or section_of(c) != :uk
            or not have_one_topic(newsdesk, first.story, third.story)
        }
      }
    }
  }
}

// Each pinned story is in its slot already, and nothing has broken for an hour. Then a page that's
// varied stays so.
pub spec fn has_no_new_demands(refresh: Refresh) -> Bool {
  (every slot, story in refresh.desk.pins { refresh.before.story_in(slot) == story })
    and every _, at in refresh.desk.broke_at { refresh.now - at >= 60 }
}

// ---- Gaps ----

// No slot is left empty while a story that could fill it waits.
pub spec fn fills_gaps(refresh: Refresh, next: Placement) -> Bool {
  every story, _ in refresh.desk.stories { has_no_gap_for(refresh, next, story) }
}

// If a story is waiting and isn't stale, its section has no empty slot, or its topic is full there.
pub spec fn has_no_gap_for(refresh: Refresh, next: Placement, story: Str) -> Bool {
  newsdesk = refresh.desk
  if newsdesk.is_live(story) and next.slot_of(story) is none and not is_too_old(refresh, story) {
    every slot: Slot {
      next.story_in(slot) is not none
        or newsdesk.stories.get(story)?.section != section_of(slot)
        or not has_room(newsdesk, next, story, slot)
    }
  } else {
    true
  }
}

// ---- Breaking news ----

pub spec fn shows_breaking_news(refresh: Refresh, next: Placement) -> Bool {
  every story, _ in refresh.desk.broke_at { is_shown_if_breaking(refresh, next, story) }
}

// A breaking story is on the page, unless each slot of its section has a pin, or a story that broke
// at least as recently.
pub spec fn is_shown_if_breaking(refresh: Refresh, next: Placement, story: Str) -> Bool {
  if refresh.desk.is_breaking(story, refresh.now)
      and not refresh.desk.withdrawn.has(story)
      and refresh.desk.stories.get(story) is some(details)
      and next.slot_of(story) is none {
    every slot: Slot {
      section_of(slot) != details.section
        or refresh.desk.pins.has(slot)
        or (next.story_in(slot) is some(holder) and is_as_recent(refresh.desk, holder, story))
    }
  } else {
    true
  }
}

// The same of a page that's live at any minute, which needn't be that of a refresh.
pub spec fn keeps_no_news_waiting(shown: Page, newsdesk: Desk, minute: Minute) -> Bool {
  every story, details in newsdesk.stories {
    if newsdesk.is_breaking(story, minute)
        and not newsdesk.withdrawn.has(story)
        and every slot: Slot { shown.story_in(slot) != story } {
      every slot: Slot {
        section_of(slot) != details.section
          or newsdesk.pins.has(slot)
          or (shown.story_in(slot) is some(holder) and is_as_recent(newsdesk, holder, story))
      }
    }
  }
}

// Breaking news comes to a slot only if pins and other breaking news have all those above it.
pub spec fn puts_breaking_news_highest(refresh: Refresh, next: Placement) -> Bool {
  every slot: Slot {
    if next.story_in(slot) is some(story)
        and refresh.desk.is_breaking(story, refresh.now)
        and refresh.before.story_in(slot) != story
        and not refresh.desk.pins.has(slot) {
      every higher: Slot {
        higher >= slot
          or section_of(higher) != section_of(slot)
          or has_pin_or_breaking_news(refresh, next, higher)
      }
    }
  }
}

// The rules say this apart from `Refresh.is_reserved`, so that one slip can't change both.
spec fn has_pin_or_breaking_news(refresh: Refresh, next: Placement, slot: Slot) -> Bool {
  refresh.desk.pins.has(slot)
    or (next.story_in(slot) is some(holder) and refresh.desk.is_breaking(holder, refresh.now))
}

// A breaking story keeps its slot even after its stay, unless it wins the lead, or newer news has
// to replace it.
pub spec fn holds_breaking_news(refresh: Refresh, next: Placement) -> Bool {
  every slot, occupant in refresh.before.occupants {
    not refresh.desk.is_breaking(occupant.story, refresh.now)
      or is_kept_or_called_away(refresh, next, occupant.story, slot)
      or (next.story_in(lead) == occupant.story and may_win_lead(refresh, occupant))
      or (next.story_in(slot) is some(rival)
        and may_replace(refresh, next, rival, occupant.story, slot))
  }
}

// It's a UK story that has finished its stay, and the lead isn't held by a pin, by breaking news or
// by a story in its stay.
spec fn may_win_lead(refresh: Refresh, occupant: Occupant) -> Bool {
  newsdesk = refresh.desk
  newsdesk.stories.get(occupant.story)?.section == :uk
    and refresh.now >= occupant.since + refresh.stay
    and not newsdesk.pins.has(lead)
    and match refresh.before.occupants.get(lead) {
      some(was) => newsdesk.withdrawn.has(was.story)
        or newsdesk.is_pinned(was.story)
        or (refresh.now >= was.since + refresh.stay
          and not newsdesk.is_breaking(was.story, refresh.now))
      none => true
    }
}

// The rival is newer than the story and has lost any slot that it had. Nor has it another choice.
pub spec fn may_replace(
  refresh: Refresh,
  next: Placement,
  rival: Str,
  story: Str,
  slot: Slot,
) -> Bool {
  is_newer(refresh.desk, rival, story)
    and refresh.desk.stories.get(rival)?.section == section_of(slot)
    and (every from, occupant in refresh.before.occupants {
      occupant.story != rival or has_lost_slot(refresh, next, rival, from, slot)
    })
    and every other: Slot {
      section_of(other) != section_of(slot)
        or refresh.desk.pins.has(other)
        or (next.story_in(other) is some(holder) and is_as_recent(refresh.desk, holder, rival))
        or outlasts(refresh, next, other, story, slot)
    }
}

// Whether `other` had breaking news that was to be replaced only after the story in `slot`, and
// still has that or newer news.
spec fn outlasts(refresh: Refresh, next: Placement, other: Slot, story: Str, slot: Slot) -> Bool {
  refresh.before.story_in(other) is some(was)
    and not refresh.desk.withdrawn.has(was)
    and not refresh.desk.is_pinned(was)
    and (is_newer(refresh.desk, was, story)
      or (is_as_recent(refresh.desk, was, story) and other < slot))
    and next.story_in(other) is some(holder)
    and is_as_recent(refresh.desk, holder, was)
}

// If a story that broke earlier leaves a slot during its hour, and not for a pin, a withdrawal or
// the lead, newer news is there, and each slot of the section has a pin or news that's no older.
pub spec fn drops_no_news_needlessly(refresh: Refresh, shown: Page) -> Bool {
  newsdesk = refresh.desk
  every slot, occupant in refresh.before.occupants {
    if newsdesk.broke_at.get(occupant.story) is some(at)
        and 0 < refresh.now - at < 60
        and shown.story_in(slot) != occupant.story
        and not newsdesk.withdrawn.has(occupant.story)
        and not newsdesk.is_pinned(occupant.story)
        and not newsdesk.pins.has(slot)
        and not (shown.story_in(lead) == occupant.story and may_win_lead(refresh, occupant)) {
      shown.story_in(slot) is some(rival)
        and is_newer(newsdesk, rival, occupant.story)
        and every other: Slot {
          section_of(other) != section_of(slot)
            or newsdesk.pins.has(other)
            or (shown.story_in(other) is some(holder)
              and is_as_recent(newsdesk, holder, occupant.story))
        }
    }
  }
}

// Whether both stories have broken, and the first did so in a later minute.
pub spec fn is_newer(newsdesk: Desk, first: Str, second: Str) -> Bool {
  newsdesk.broke_at.get(first) is some(a) and newsdesk.broke_at.get(second) is some(b) and a > b
}

// The same, or in the same minute.
pub spec fn is_as_recent(newsdesk: Desk, first: Str, second: Str) -> Bool {
  newsdesk.broke_at.get(first) is some(a) and newsdesk.broke_at.get(second) is some(b) and a >= b
}

// ---- The maximum age ----

// A stale story comes to no slot, and keeps the one that it has only until its stay ends.
pub spec fn keeps_max_age(refresh: Refresh, next: Placement) -> Bool {
  every slot: Slot {
    if next.story_in(slot) is some(story) and is_too_old(refresh, story) {
      refresh.before.occupants.get(slot) is some(occupant)
        and occupant.story == story
        and refresh.now < occupant.since + refresh.stay
    }
  }
}

// Whether a story is stale. The rules say this apart from `Refresh.is_stale`, so that one slip
// can't change both.
pub spec fn is_too_old(refresh: Refresh, story: Str) -> Bool {
  refresh.max_age is some(limit)
    and refresh.desk.published_at.get(story) is some(at)
    and at + limit <= refresh.now
    and not refresh.desk.is_pinned(story)
    and not refresh.desk.is_breaking(story, refresh.now)
}

// ---- The lead ----

// No story is made the lead for its score above a UK story that outscores it, unless that one is
// pinned or is in a stay that began earlier.
pub spec fn leads_with_the_best(refresh: Refresh, shown: Page, scores: Map<Text, Score>) -> Bool {
  opaque
  every slot, occupant in shown.occupants {
    if shown.story_in(lead) is some(leader)
        and is_new_lead_by_score(refresh, leader)
        and refresh.desk.stories.get(occupant.story)?.section == :uk
        and scores.get(leader) is some(a)
        and scores.get(occupant.story) is some(b)
        and b > a {
      is_held(refresh, slot, occupant.story)
    }
  }
}

// Whether only its score could have brought a story to the lead in this refresh. Breaking news
// needs no score if it has just broken, was off the page or has lost its slot to a pin.
pub spec fn is_new_lead_by_score(refresh: Refresh, story: Str) -> Bool {
  newsdesk = refresh.desk
  refresh.before.story_in(lead) != story
    and not newsdesk.pins.has(lead)
    and (not newsdesk.is_breaking(story, refresh.now)
      or (newsdesk.broke_at.get(story) != refresh.now and any from: Slot {
        refresh.before.story_in(from) == story and not newsdesk.pins.has(from)
      }))
}

// The story is pinned to the slot, or had it before this refresh and is still in its stay.
pub spec fn is_held(refresh: Refresh, slot: Slot, story: Str) -> Bool {
  refresh.desk.pins.get(slot) == story
    or (refresh.before.occupants.get(slot) is some(was)
      and was.story == story
      and refresh.now - was.since < refresh.stay)
}

// ---- Order, with overtaking ----

// No movable story is below one of its section that it outscores by more than the percentage.
pub spec fn is_in_order(
  refresh: Refresh,
  shown: Page,
  scores: Map<Text, Score>,
  percent: Int,
) -> Bool {
  every upper, above in shown.occupants {
    every lower, below in shown.occupants {
      if upper < lower
          and section_of(upper) == section_of(lower)
          and is_movable(refresh, upper, above.story)
          and is_movable(refresh, lower, below.story) {
        scores.get(above.story) is some(a)
          and scores.get(below.story) is some(b)
          and Int(b) * 100 <= Int(a) * (100 + percent)
      }
    }
  }
}

// Each edition has the same stories in both, and only movable stories have changed slots.
pub spec fn only_reorders(refresh: Refresh, earlier: Placement, next: Placement) -> Bool {
  (every slot: Slot {
    if earlier.story_in(slot) is some(story) and is_movable(refresh, slot, story) {
      next.story_in(slot) is some(other) and is_movable(refresh, slot, other)
    } else {
      next.story_in(slot) == earlier.story_in(slot)
    }
  }) and every story: Text { section_with(next, story) == section_with(earlier, story) }
}

// The story in a slot isn't the lead, pinned or breaking, and has finished its stay or has only
// come to that slot in this refresh.
pub spec fn is_movable(refresh: Refresh, slot: Slot, story: Str) -> Bool {
  slot != lead
    and not refresh.desk.is_pinned(story)
    and not refresh.desk.is_breaking(story, refresh.now)
    and match refresh.before.occupants.get(slot) {
      some(was) => was.story != story or refresh.now - was.since >= refresh.stay
      none => true
    }
}

// The section whose slots have a story, if it's on the page.
pub spec fn section_with(next: Placement, story: Str) -> Section? {
  section_of(try next.slot_of(story))
}

// ---- Reasons ----

// Each story that leaves a slot has a reason. If that blames an editor or breaking news, it's true.
// Any other is given only once the stay is over.
pub spec fn explains_departures(refresh: Refresh, next: Placement) -> Bool {
  every slot, occupant in refresh.before.occupants {
    match next.departures.get(slot) {
      some(reason) => fits_the_facts(refresh, next, slot, occupant, reason)
      none => next.story_in(slot) == occupant.story
    }
  }
}

spec fn fits_the_facts(
  refresh: Refresh,
  next: Placement,
  slot: Slot,
  occupant: Occupant,
  reason: Departure,
) -> Bool {
  story = occupant.story
  match reason {
    :withdrawn => refresh.desk.withdrawn.has(story)
    :pinned_elsewhere => refresh.desk.is_pinned(story)
    :lost_to_pin(rival) => refresh.desk.pins.get(slot) == rival
    :lost_to_breaking(rival) =>
      next.story_in(slot) == rival and refresh.desk.is_breaking(rival, refresh.now)
    :rose_as_breaking => any to: Slot {
      next.story_in(to) == story and may_rise(refresh, story, slot, to)
    }
    :rose_to_lead | :outscored_by(_) | :over_topic_limit | :pin_ended =>
      refresh.now >= occupant.since + refresh.stay
    :too_old(age) => is_too_old(refresh, story)
      and refresh.desk.published_at.get(story) == refresh.now - age
      and refresh.now >= occupant.since + refresh.stay
    :swapped => refresh.has_overtaking and refresh.now >= occupant.since + refresh.stay
    :sorted => false
  }
}

// A story's coming to a slot is put down to a pin or to breaking news just when that's true.
pub spec fn explains_arrivals(refresh: Refresh, next: Placement) -> Bool {
  every slot, seat in next.seats {
    match seat.arrival {
      :pinned => refresh.desk.pins.get(slot) == seat.story
      :breaking =>
        not refresh.desk.pins.has(slot) and refresh.desk.is_breaking(seat.story, refresh.now)
      :led_as_breaking => slot == lead
        and not refresh.desk.pins.has(slot)
        and refresh.desk.is_breaking(seat.story, refresh.now)
      :filled_gap | :outscored(_) => not has_pin_or_breaking_news(refresh, next, slot)
      :stayed => refresh.before.story_in(slot) == seat.story
        or (refresh.has_overtaking
          and not seat.swaps.is_empty()
          and not has_pin_or_breaking_news(refresh, next, slot))
      :sorted | :sorted_as_breaking => false
    }
  }
}
