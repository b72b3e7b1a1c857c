// Why carrying out the demands keeps the rules.
part of demands

// The story that was in a slot, unless the editors have removed it.
spec fn left_alone(refresh: Refresh, slot: Slot) -> Str? {
  story = try refresh.before.story_in(slot)
  if editors_removal(refresh.desk, slot, story) is none { story } else { none }
}

// All the breaking news that has been placed so far is at least as recent as this story.
spec fn has_placed_no_older(refresh: Refresh, next: Placement, story: Str) -> Bool {
  every slot: Slot {
    if next.story_in(slot) is some(holder) and refresh.before.story_in(slot) != holder {
      refresh.desk.pins.has(slot) or rules.is_as_recent(refresh.desk, holder, story)
    }
  }
}

// The story may take `to`. Either that isn't reserved, or it has the oldest news in a full section.
spec fn may_take(refresh: Refresh, next: Placement, story: Str, to: Slot) -> Bool {
  desk = refresh.desk
  desk.is_live(story)
    and desk.is_breaking(story, refresh.now)
    and desk.stories.get(story)?.section == section_of(to)
    and (if next.slot_of(story) is some(from) {
      refresh.before.story_in(from) == story and rules.may_rise(refresh, story, from, to)
    } else {
      true
    })
    and (not refresh.is_reserved(next, to)
      or (next.slot_of(story) is none
        and is_oldest_news(desk, next, to)
        and next.story_in(to) is some(oldest)
        and rules.is_newer(desk, story, oldest)))
}

// The slot has no pin, and each other of its section has a pin, or news that's to go after its own.
spec fn is_oldest_news(desk: Desk, next: Placement, slot: Slot) -> Bool {
  not desk.pins.has(slot) and next.story_in(slot) is some(oldest) and every other: Slot {
    section_of(other) != section_of(slot)
      or desk.pins.has(other)
      or (next.story_in(other) is some(holder)
        and (rules.is_newer(desk, holder, oldest)
          or (rules.is_as_recent(desk, holder, oldest) and other <= slot)))
  }
}

proof fn breaking_in_keeps_rules(
  refresh: Refresh,
  earlier: Placement,
  next: Placement,
  story: Str,
  to: Slot,
) {
  require rules.keeps_nations_apart(refresh.before, refresh.desk)
  require rules.shows_nothing_withdrawn(refresh, earlier), rules.obeys_pins(refresh, earlier)
  require rules.keeps_stays(refresh, earlier), rules.holds_breaking_news(refresh, earlier)
  require has_placed_no_older(refresh, earlier, story), may_take(refresh, earlier, story, to)
  require every slot: Slot {
    next.story_in(slot)
      == if slot == to {
        story
      } else if earlier.story_in(slot) == story {
        none
      } else {
        earlier.story_in(slot)
      }
  }

  claim rules.keeps_stays(refresh, next), rules.holds_breaking_news(refresh, next)
  claim if has_no_lead_by_score(refresh, earlier) { has_no_lead_by_score(refresh, next) }

  // If the story has no slot, it has lost any that it had.
  prove every slot: Slot {
    if refresh.before.story_in(slot) == story and earlier.slot_of(story) is none {
      rules.has_lost_slot(refresh, earlier, story, slot, to)
    }
  }

  // A story that it replaces had that slot before this refresh, since none that has come is older.
  prove if refresh.is_reserved(earlier, to) {
    earlier.story_in(to) is some(oldest)
      and refresh.before.story_in(to) == oldest
      and rules.may_replace(refresh, next, story, oldest, to)
  }

  // The earlier replacements are still allowed.
  prove every slot, occupant in refresh.before.occupants {
    if earlier.story_in(slot) is some(rival)
        and refresh.desk.is_breaking(occupant.story, refresh.now)
        and rules.may_replace(refresh, earlier, rival, occupant.story, slot) {
      next.story_in(slot) == rival and rules.may_replace(refresh, next, rival, occupant.story, slot)
    }
  }
}
