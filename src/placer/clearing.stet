// Steps 4 and 5: clearing out the stories that only a stay has kept in their slots.
part of placer

// A nation's story has a UK slot only for as long as its pin and its stay last.
fn clear_ended_pins(edit next: Draft) {
  proved require demands.is_uncontested(next.refresh, next.placement)
  claim identical(next.refresh, old next.refresh)
  claim demands.is_uncontested(next.refresh, next.placement)
  claim every slot: Slot { is_at_home_if_open(next, slot) }

  for index, slot in layout.slots {
    invariant every done in layout.slots[..index] { is_at_home_if_open(next, done) }
    invariant demands.is_uncontested(next.refresh, next.placement)

    drop_if_in_wrong_section(edit next, slot)
  }
}

fn drop_if_in_wrong_section(edit next: Draft, slot: Slot) {
  story = next.placement.story_in(slot) else return
  if next.is_open(slot) and section_of(slot) != next.refresh.desk.story(story).section {
    next.release(slot, :pin_ended)
  }
}

// A story that scores could displace is in its own section, so that's where it would wait.
spec fn is_at_home_if_open(next: Draft, slot: Slot) -> Bool {
  not next.is_open(slot) or next.is_at_home(slot)
}

// Pins and breaking news can put a topic over its limit. That's put right as stays end, from the
// weakest story up.
fn trim_topics(edit next: Draft, contest: Contest, ranked: [Text]) {
  proved require demands.is_uncontested(next.refresh, next.placement)
  proved require every slot: Slot { is_at_home_if_open(next, slot) }
  claim identical(next.refresh, old next.refresh)
  claim demands.is_uncontested(next.refresh, next.placement)
  claim every slot: Slot { is_at_home_if_open(next, slot) }

  for story in reverse ranked {
    invariant every slot: Slot { is_at_home_if_open(next, slot) }
    invariant demands.is_uncontested(next.refresh, next.placement)

    drop_if_surplus(edit next, contest, story)
  }
}

fn drop_if_surplus(edit next: Draft, contest: Contest, story: Str) {
  slot = next.placement.slot_of(story) else return
  if next.is_open(slot) and is_surplus(next, contest, story, slot) {
    next.release(slot, :over_topic_limit)
  }
}

// Whether pins, breaking news and stories that score as well use up the topic's limit. A weaker
// story doesn't count, even during its stay, or the lead might go to make room for it.
fn is_surplus(next: Draft, contest: Contest, story: Str, slot: Slot) -> Bool {
  ahead = next.topic_slots(story, slot).count(
    other => next.refresh.is_reserved(next.placement, other)
      or (next.placement.story_in(other) is some(holder)
        and contest.score(holder) >= contest.score(story))
  )
  ahead >= section_of(slot).topic_limit
}
