// Step 6: choosing the lead.
part of placer

// Overtaking aside, the lead is the one slot that a story may move to for its score.
fn choose_lead(edit next: Draft, contest: Contest, ranked: [Text]) {
  proved require demands.is_uncontested(next.refresh, next.placement), is_ranked(contest, ranked)
  proved require every story, _ in next.refresh.desk.stories {
    next.refresh.desk.withdrawn.has(story) or ranked.has(story)
  }

  proved require every slot: Slot { is_at_home_if_open(next, slot) }
  claim identical(next.refresh, old next.refresh)
  claim every slot: Slot { is_at_home_if_open(next, slot) }
  claim has_best_lead(next, contest), every story in ranked { is_no_threat(next, contest, story) }

  if not next.is_open(lead) { return }
  prove every story in ranked {
    if cannot_lead(next, contest, story) { is_no_threat(next, contest, story) }
  } by {
    barred_story_is_no_threat(next, contest, story)
  }

  best = ranked.first_where(story => could_lead(next, contest, story)) else return
  prove every story in ranked {
    points(contest, story) <= points(contest, best) or cannot_lead(next, contest, story)
  }

  if not contest.beats(best, next.placement.story_in(lead)) { return }
  spec earlier = next
  match next.placement.slot_of(best) {
    some(slot) => {
      next.promote(slot)
      proof winner_is_best(earlier, next, contest, best, slot)
    }
    none => {
      given_up = slot_to_give_up(next, contest, best)
      if given_up is some(slot) { next.release(slot, :outscored_by(best)) }
      next.award(lead, best)
      proof winner_is_best(earlier, next, contest, best, given_up)
    }
  }
}

fn could_lead(next: Draft, contest: Contest, story: Str) -> Bool {
  claim if result {
    is_uk(next, story) and match next.placement.slot_of(story) {
      some(slot) => next.is_free_to_rise(slot)
      none => is_waiting(next, story)
    }
  } else {
    cannot_lead(next, contest, story)
  }

  if next.refresh.desk.story(story).section != :uk { return false }
  match next.placement.slot_of(story) {
    some(slot) => next.is_free_to_rise(slot)
    none => next.is_waiting(story)
      and (next.fits_topic_limit(story, lead) or slot_to_give_up(next, contest, story) is not none)
  }
}

// The slot that a waiting story's topic would give up for it to lead. There's one only if the topic
// is just at its limit below the lead, and the story beats one that scores may displace.
fn slot_to_give_up(next: Draft, contest: Contest, story: Str) -> Slot? {
  claim if result is some(slot) {
    has_topic_below_lead(next, story, slot)
      and could_win(next, contest, story, slot)
      and every a: Slot {
        every b: Slot {
          if has_topic_below_lead(next, story, a) and has_topic_below_lead(next, story, b) {
            a == b or a == slot or b == slot
          }
        }
      }
  } else {
    rules.has_room(next.refresh.desk, next.placement, story, lead)
      or is_barred(next, contest, story)
  }

  taken = next.topic_slots(story, lead)
  proof third_slot_bars(next, contest, story, taken)
  if taken.size != section_of(lead).topic_limit { return none }
  beaten =
    taken.filter(slot => next.is_open(slot) and contest.beats(story, next.placement.story_in(slot)))
  prove every slot in taken { beaten.has(slot) == could_win(next, contest, story, slot) }
  prove every slot: Slot {
    if has_topic_below_lead(next, story, slot) and could_win(next, contest, story, slot) {
      beaten.has(slot)
    }
  }

  beaten.min_by(slot => contest.cost(next.placement, slot))
}
