// Step 7: giving the other open slots to the stories that are waiting.
part of placer

// Offers a slot to each story in turn, from the best down.
fn fill_slots(edit next: Draft, contest: Contest, ranked: [Text]) {
  proved require is_ranked(contest, ranked)
  proved require every story, _ in next.refresh.desk.stories {
    next.refresh.desk.withdrawn.has(story) or ranked.has(story)
  }

  proved require every slot: Slot { is_at_home_if_open(next, slot) }
  proved require has_best_lead(next, contest),
    every story in ranked { is_no_threat(next, contest, story) }
  claim identical(next.refresh, old next.refresh)
  claim every slot: Slot { is_at_home_if_open(next, slot) }
  claim has_best_lead(next, contest)
  claim rules.fills_gaps(next.refresh, next.placement)

  for index, story in ranked {
    invariant every slot: Slot { is_at_home_if_open(next, slot) }
    invariant every done in ranked[..index] {
      rules.has_no_gap_for(next.refresh, next.placement, done)
    }

    invariant has_best_lead(next, contest)
    invariant every later in index..ranked.size { is_no_threat(next, contest, ranked[later]) }

    offer_a_slot(edit next, contest, story)
  }
}

// A waiting story takes the weakest slot that it may have, so that no other story has to move.
fn offer_a_slot(edit next: Draft, contest: Contest, story: Str) {
  proved require every slot: Slot { is_at_home_if_open(next, slot) }
  claim identical(next.refresh, old next.refresh)
  claim every slot: Slot { is_at_home_if_open(next, slot) }
  claim keeps_best_lead(old next, next, contest, story)
  claim rules.has_no_gap_for(next.refresh, next.placement, story)
  claim every other: Text {
    if rules.has_no_gap_for(next.refresh, old next.placement, other) {
      rules.has_no_gap_for(next.refresh, next.placement, other)
    }
  }

  if not next.is_waiting(story) { return }
  section = next.refresh.desk.story(story).section
  choices =
    section.slots().filter(slot => next.is_open(slot) and next.fits_topic_limit(story, slot))
  prove every slot: Slot {
    if section_of(slot) == section
        and next.placement.story_in(slot) is none
        and rules.has_room(next.refresh.desk, next.placement, story, slot) {
      choices.has(slot)
    }
  }

  weakest = choices.min_by(slot => contest.cost(next.placement, slot)) else return
  prove if next.placement.story_in(weakest) is not none {
    every slot in choices { next.placement.story_in(slot) is not none }
  }

  if not contest.beats(story, next.placement.story_in(weakest)) { return }
  spec earlier = next
  next.award(weakest, story)
  proof rules.newcomer_opens_no_gap(next.refresh, earlier.placement, next.placement, story, weakest)
  proof newcomer_is_no_rival(earlier, next, contest, story, weakest)
}
