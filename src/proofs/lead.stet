// Why no story is made the lead above a better one. A better story that's on the page was free to
// lead unless it's held in its slot. One that's waiting has a full topic, and is offered a slot
// before any weaker story can change that.
part of placer

spec fn points(contest: Contest, story: Str) -> Int { Int(contest.scores.get(story) else 0) }

spec fn is_ranked(contest: Contest, stories: [Text]) -> Bool {
  every i in 0..stories.size {
    every j in i..stories.size { points(contest, stories[i]) >= points(contest, stories[j]) }
  }
}

spec fn is_uk(next: Draft, story: Str) -> Bool {
  next.refresh.desk.stories.get(story)?.section == :uk
}

// The story is off the page, and is neither withdrawn nor stale.
spec fn is_waiting(next: Draft, story: Str) -> Bool {
  next.refresh.desk.is_live(story)
    and next.placement.slot_of(story) is none
    and not rules.is_too_old(next.refresh, story)
}

// The story's score would win it this slot, if its topic allowed.
spec fn could_win(next: Draft, contest: Contest, story: Str, slot: Slot) -> Bool {
  next.is_open(slot) and match next.placement.story_in(slot) {
    some(rival) => points(contest, story) * 100 > points(contest, rival) * (100 + contest.margin)
    none => true
  }
}

// Whether a UK slot below the lead has the story's topic in it.
spec fn has_topic_below_lead(next: Draft, story: Str, slot: Slot) -> Bool {
  rules.shares_topic(next.refresh.desk, next.placement, story, lead, slot)
}

// Two UK slots have the story's topic, apart from the lead and this one.
spec fn is_full_without(next: Draft, story: Str, slot: Slot) -> Bool {
  any a: Slot {
    any b: Slot {
      a != b
        and a != slot
        and b != slot
        and has_topic_below_lead(next, story, a)
        and has_topic_below_lead(next, story, b)
    }
  }
}

// The story's topic keeps it from the lead, and from each UK slot that its score would win.
spec fn is_barred(next: Draft, contest: Contest, story: Str) -> Bool {
  is_full_without(next, story, lead) and every slot: Slot {
    if has_topic_below_lead(next, story, slot) and could_win(next, contest, story, slot) {
      is_full_without(next, story, slot)
    }
  }
}

// The story outscores a lead that has just been won, or would win the lead that's there.
spec fn rivals_the_lead(next: Draft, contest: Contest, story: Str) -> Bool {
  could_win(next, contest, story, lead)
    or (next.placement.story_in(lead) is some(leader)
      and rules.is_new_lead_by_score(next.refresh, leader)
      and points(contest, story) > points(contest, leader))
}

// If the story is a waiting rival of the lead, there's no slot that it can have.
spec fn is_no_threat(next: Draft, contest: Contest, story: Str) -> Bool {
  if is_uk(next, story) and is_waiting(next, story) and rivals_the_lead(next, contest, story) {
    every slot: Slot {
      if section_of(slot) == :uk and could_win(next, contest, story, slot) {
        not rules.has_room(next.refresh.desk, next.placement, story, slot)
      }
    }
  } else {
    true
  }
}

spec fn has_best_lead(next: Draft, contest: Contest) -> Bool {
  if next.placement.story_in(lead) is some(leader)
      and rules.is_new_lead_by_score(next.refresh, leader) {
    every slot: Slot {
      if next.placement.story_in(slot) is some(story)
          and is_uk(next, story)
          and points(contest, story) > points(contest, leader) {
        rules.is_held(next.refresh, slot, story)
      }
    }
  } else {
    true
  }
}

// What's known of a story that isn't free to lead.
spec fn cannot_lead(next: Draft, contest: Contest, story: Str) -> Bool {
  not is_uk(next, story) or match next.placement.slot_of(story) {
    some(slot) => not next.is_free_to_rise(slot)
    none => not is_waiting(next, story) or is_barred(next, contest, story)
  }
}

// `taken` is the slots below the lead that have the story's topic.
proof fn third_slot_bars(next: Draft, contest: Contest, story: Str, taken: [Slot]) {
  require every slot in taken { has_topic_below_lead(next, story, slot) }
  require taken.size < 2 or taken[0] < taken[1], taken.size < 3 or taken[1] < taken[2]
  claim taken.size < 2 or is_full_without(next, story, lead)
  claim taken.size < 3 or is_barred(next, contest, story)
}

proof fn barred_story_is_no_threat(next: Draft, contest: Contest, story: Str) {
  claim if cannot_lead(next, contest, story) { is_no_threat(next, contest, story) }
}

// `best` has won the lead. If it or another of its topic left a slot for that, it's `freed`.
proof fn winner_is_best(earlier: Draft, next: Draft, contest: Contest, best: Str, freed: Slot?) {
  require identical(next.refresh, earlier.refresh),
    demands.is_uncontested(earlier.refresh, earlier.placement)
  require could_win(earlier, contest, best, lead)
  require earlier.refresh.before.story_in(lead) != best
    or rules.has_room(next.refresh.desk, next.placement, best, lead)
  require if freed is some(slot) {
    has_topic_below_lead(earlier, best, slot)
      and (earlier.placement.story_in(slot) == best or could_win(earlier, contest, best, slot))
  }

  require every slot: Slot {
    next.placement.story_in(slot)
      == if slot == lead {
        best
      } else if freed == slot {
        none
      } else {
        earlier.placement.story_in(slot)
      }
  }

  require every story: Text {
    if earlier.refresh.desk.is_live(story) and points(contest, story) > points(contest, best) {
      cannot_lead(earlier, contest, story)
    }
  }

  claim has_best_lead(next, contest)
  claim every story: Text { is_no_threat(next, contest, story) }

  prove every story: Text {
    if is_uk(next, story) and is_waiting(next, story) and rivals_the_lead(next, contest, story) {
      is_barred(earlier, contest, story)
    }
  }

  // The lead now counts towards the topic in place of the slot that was freed.
  prove every story: Text {
    every slot: Slot {
      if section_of(slot) == :uk and slot != lead and is_full_without(earlier, story, slot) {
        not rules.has_room(next.refresh.desk, next.placement, story, slot)
      }
    }
  }
}

// A story that's no threat has won a slot. So it's no rival of the lead, and nor is a weaker one.
proof fn newcomer_is_no_rival(
  earlier: Draft,
  next: Draft,
  contest: Contest,
  story: Str,
  slot: Slot,
) {
  require identical(next.refresh, earlier.refresh), is_waiting(earlier, story)
  require earlier.refresh.desk.stories.get(story)?.section == section_of(slot),
    earlier.is_at_home(slot)
  require could_win(earlier, contest, story, slot),
    rules.has_room(earlier.refresh.desk, earlier.placement, story, slot)
  require every other: Slot {
    next.placement.story_in(other)
      == if other == slot { story } else { earlier.placement.story_in(other) }
  }

  claim keeps_best_lead(earlier, next, contest, story)
}

// What offering a slot to a story does to the lead, and to the stories that are still to come.
spec fn keeps_best_lead(earlier: Draft, next: Draft, contest: Contest, story: Str) -> Bool {
  if has_best_lead(earlier, contest) and is_no_threat(earlier, contest, story) {
    has_best_lead(next, contest) and every other: Text {
      if points(contest, other) <= points(contest, story)
          and is_no_threat(earlier, contest, other) {
        is_no_threat(next, contest, other)
      }
    }
  } else {
    true
  }
}

// Overtaking moves neither the lead nor a story that's held in its slot.
proof fn best_lead_goes_live(placed: Draft, finished: Placement, shown: Page, contest: Contest) {
  require has_best_lead(placed, contest)
  require identical(finished, placed.placement)
    or rules.only_reorders(placed.refresh, placed.placement, finished)
  require every slot: Slot { shown.story_in(slot) == finished.story_in(slot) }
  claim rules.leads_with_the_best(placed.refresh, shown, contest.scores)

  prove every slot: Slot {
    if finished.story_in(slot) is some(story) {
      rules.section_with(finished, story) is not none
        and placed.placement.slot_of(story) is not none
    }
  }
}
