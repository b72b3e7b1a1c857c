// Lemmas about the rules: that each kind of move keeps them, and what follows from them.
part of rules

pub proof fn newcomer_with_room_keeps_limits(
  refresh: Refresh,
  earlier: Placement,
  next: Placement,
  story: Str,
  slot: Slot,
) {
  require keeps_topic_limits(refresh, earlier), has_room(refresh.desk, earlier, story, slot)
  require not refresh.is_reserved(earlier, slot), not refresh.desk.is_breaking(story, refresh.now)
  require every other: Slot {
    next.story_in(other) == if other == slot { story } else { earlier.story_in(other) }
  }

  claim keeps_topic_limits(refresh, next)

  prove every other: Slot {
    if other != slot
        and earlier.story_in(other) is some(holder)
        and has_room(refresh.desk, earlier, holder, other) {
      has_room(refresh.desk, next, holder, other)
    }
  }
}

// A newcomer replaces a story only if it fits no gap. If there's a gap, the two then have one
// topic, so no story fits it that didn't before.
pub proof fn newcomer_opens_no_gap(
  refresh: Refresh,
  earlier: Placement,
  next: Placement,
  story: Str,
  slot: Slot,
) {
  require refresh.desk.is_live(story),
    earlier.slot_of(story) is none,
    not is_too_old(refresh, story)
  require refresh.desk.stories.get(story)?.section == section_of(slot)
  require has_room(refresh.desk, earlier, story, slot)
  require if earlier.story_in(slot) is some(holder) {
    refresh.desk.stories.get(holder)?.section == section_of(slot)
      and has_no_gap_for(refresh, earlier, story)
  }

  require every other: Slot {
    next.story_in(other) == if other == slot { story } else { earlier.story_in(other) }
  }

  claim every other: Text {
    if has_no_gap_for(refresh, earlier, other) { has_no_gap_for(refresh, next, other) }
  }

  prove every gap: Slot {
    if earlier.story_in(slot) is some(holder)
        and earlier.story_in(gap) is none
        and section_of(gap) == section_of(slot) {
      have_one_topic(refresh.desk, holder, story)
    }
  }

  prove every other: Text {
    every gap: Slot {
      every first: Slot {
        if next.story_in(gap) is none and shares_topic(refresh.desk, earlier, other, gap, first) {
          shares_topic(refresh.desk, next, other, gap, first)
        }
      }
    }
  }
}

pub proof fn rise_keeps_limits(refresh: Refresh, earlier: Placement, next: Placement, from: Slot) {
  require keeps_topic_limits(refresh, earlier), has_risen_to_lead(earlier, next, from)
  require earlier.story_in(from) == refresh.before.story_in(from), not refresh.desk.pins.has(from)
  claim keeps_topic_limits(refresh, next)

  prove every slot: Slot {
    if slot != lead
        and next.story_in(slot) is some(story)
        and has_room(refresh.desk, earlier, story, slot) {
      has_room(refresh.desk, next, story, slot)
    }
  }
}

pub proof fn rise_holds_breaking_news(
  refresh: Refresh,
  earlier: Placement,
  next: Placement,
  from: Slot,
) {
  require holds_breaking_news(refresh, earlier), has_risen_to_lead(earlier, next, from)
  require not refresh.is_reserved(earlier, lead)
  require refresh.before.occupants.get(from) is some(occupant)
    and earlier.story_in(from) == occupant.story
    and may_win_lead(refresh, occupant)
  claim holds_breaking_news(refresh, next)

  // Breaking news is replaced only in a full section, and the lead was free.
  prove every slot, occupant in refresh.before.occupants {
    if earlier.story_in(slot) is some(rival)
        and refresh.desk.is_breaking(occupant.story, refresh.now)
        and may_replace(refresh, earlier, rival, occupant.story, slot) {
      section_of(slot) != :uk and may_replace(refresh, next, rival, occupant.story, slot)
    }
  }
}

// After a swap within a section, each story is in the same section, and has the same room there.
pub proof fn swap_adds_no_topic(
  refresh: Refresh,
  earlier: Placement,
  next: Placement,
  a: Slot,
  b: Slot,
) {
  require section_of(a) == section_of(b)
  require earlier.story_in(a) is not none, earlier.story_in(b) is not none
  require every slot: Slot {
    next.story_in(slot) == earlier.story_in(swapped_with(slot, a, b))
  }

  claim every story: Text { section_with(next, story) == section_with(earlier, story) }
  claim every story: Text {
    every slot: Slot {
      has_room(refresh.desk, next, story, slot)
        == has_room(refresh.desk, earlier, story, swapped_with(slot, a, b))
    }
  }

  claim if fills_gaps(refresh, earlier) { fills_gaps(refresh, next) }

  prove every slot: Slot {
    earlier.story_in(slot) == next.story_in(swapped_with(slot, a, b))
  }

  prove every story: Text {
    every slot: Slot {
      every other: Slot {
        shares_topic(refresh.desk, next, story, slot, other) == shares_topic(
          refresh.desk,
          earlier,
          story,
          swapped_with(slot, a, b),
          swapped_with(other, a, b),
        )
      }
    }
  }
}

pub proof fn swap_keeps_limits(
  refresh: Refresh,
  earlier: Placement,
  next: Placement,
  a: Slot,
  b: Slot,
) {
  require refresh.has_overtaking,
    keeps_topic_limits(refresh, earlier),
    section_of(a) == section_of(b)
  require earlier.story_in(a) is not none, earlier.story_in(b) is not none
  require not refresh.is_reserved(earlier, a), not refresh.is_reserved(earlier, b)
  require a != lead, b != lead
  require every slot: Slot {
    next.story_in(slot) == earlier.story_in(swapped_with(slot, a, b))
  }

  claim keeps_topic_limits(refresh, next)

  swap_adds_no_topic(refresh, earlier, next, a, b)
  prove every slot: Slot {
    has_pin_or_breaking_news(refresh, next, slot)
      == has_pin_or_breaking_news(refresh, earlier, slot)
  }

  prove every slot: Slot {
    from = swapped_with(slot, a, b)
    if next.story_in(slot) is some(story)
        and slot != lead
        and not has_pin_or_breaking_news(refresh, earlier, from)
        and refresh.before.story_in(from) == story {
      could_have_stayed(refresh, next, story, slot)
    }
  }

  prove every slot: Slot {
    if next.story_in(slot) is some(story)
        and could_have_stayed(refresh, earlier, story, swapped_with(slot, a, b)) {
      could_have_stayed(refresh, next, story, slot)
    }
  }
}

pub proof fn swap_holds_breaking_news(
  refresh: Refresh,
  earlier: Placement,
  next: Placement,
  a: Slot,
  b: Slot,
) {
  require holds_breaking_news(refresh, earlier), section_of(a) == section_of(b)
  require not refresh.is_reserved(earlier, a), not refresh.is_reserved(earlier, b)
  require every slot: Slot {
    next.story_in(slot) == earlier.story_in(swapped_with(slot, a, b))
  }

  claim holds_breaking_news(refresh, next)

  // Breaking news is replaced only in a full section, and this one isn't.
  prove every slot, occupant in refresh.before.occupants {
    if earlier.story_in(slot) is some(rival)
        and refresh.desk.is_breaking(occupant.story, refresh.now)
        and may_replace(refresh, earlier, rival, occupant.story, slot) {
      section_of(slot) != section_of(a) and may_replace(refresh, next, rival, occupant.story, slot)
    }
  }
}

pub proof fn quiet_refresh_keeps_stays(refresh: Refresh, next: Placement) {
  require keeps_stays(refresh, next), holds_breaking_news(refresh, next), is_quiet(refresh)
  require shows_nothing_withdrawn(refresh, next)
  claim every slot, occupant in refresh.before.occupants {
    if refresh.now - occupant.since < refresh.stay
        and not refresh.desk.withdrawn.has(occupant.story) {
      next.story_in(slot) == occupant.story
    }
  }

  // Breaking news is on the page already, and has no cause to break in anywhere.
  prove every slot: Slot {
    if next.story_in(slot) is some(rival) and may_break_in(refresh, next, rival, slot) {
      any from: Slot {
        refresh.before.story_in(from) == rival and has_lost_slot(refresh, next, rival, from, slot)
      }
    }
  }
}

pub proof fn scores_keep_a_page_varied(refresh: Refresh, next: Placement, after: Page) {
  require keeps_nations_apart(refresh.before, refresh.desk), keeps_to_sections(refresh, next)
  require obeys_pins(refresh, next), keeps_topic_limits(refresh, next)
  require has_no_new_demands(refresh), is_varied(refresh.before, refresh.desk)
  require every slot: Slot { after.story_in(slot) == next.story_in(slot) }
  claim is_varied(after, refresh.desk)

  // A story that has no room for its topic was in that section already.
  prove every slot, occupant in after.occupants {
    has_room(refresh.desk, next, occupant.story, slot)
      or was_in(refresh.before, occupant.story, section_of(slot))
  }

  prove every a: Slot {
    every b: Slot {
      if after.story_in(a) is some(first)
          and after.story_in(b) is some(second)
          and a != b
          and section_of(a) == section_of(b)
          and have_one_topic(refresh.desk, first, second) {
        shares_topic(refresh.desk, next, first, a, b)
      }
    }
  }
}

spec fn was_in(shown: Page, story: Str, section: Section) -> Bool {
  any slot: Slot {
    shown.story_in(slot) == story and section_of(slot) == section
  }
}

// No story begins to break between refreshes, so none comes to need a slot then.
pub proof fn no_news_waits_later(refresh: Refresh, next: Placement, shown: Page) {
  require shows_breaking_news(refresh, next), is_page_of(refresh, next, shown)
  claim every minute: Minute {
    if minute >= refresh.now { keeps_no_news_waiting(shown, refresh.desk, minute) }
  }
}

pub proof fn dropped_news_has_cause(refresh: Refresh, next: Placement, shown: Page) {
  require holds_breaking_news(refresh, next), is_page_of(refresh, next, shown)
  claim drops_no_news_needlessly(refresh, shown)
}

pub proof fn old_story_has_cause(refresh: Refresh, next: Placement, shown: Page) {
  require keeps_max_age(refresh, next), obeys_pins(refresh, next), is_page_of(refresh, next, shown)
  require keeps_nations_apart(shown, refresh.desk)
  claim every slot, occupant in shown.occupants {
    if refresh.max_age is some(limit) {
      (refresh.desk.published_at.get(occupant.story) is some(at) and refresh.now - at < limit)
        or refresh.desk.is_breaking(occupant.story, refresh.now)
        or refresh.desk.pins.get(slot) == occupant.story
        or (refresh.before.occupants.get(slot) == occupant
          and refresh.now - occupant.since < refresh.stay)
    }
  }
}
