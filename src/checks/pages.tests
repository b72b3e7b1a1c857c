// Checks a page against the rules in README.md and NOTES.md, given the page before and the desk.
// whole_days.tests runs these.
import ./record {
  Change, Record, Showing, others_on_topic, section_name, slot_of, slots_in, story_in, topic_limit,
}

// The rules that both sides keep. The old side has no maximum age.
pub fn check_both(record: Record, shown: Showing, max_age: Int?) {
  for slot, (story, _) in shown {
    expect slot_of(shown, story) == slot
    expect not record.withdrawn.has(story)
    expect section_name(slot) == "uk" or section_name(slot) == record.section(story)
  }

  for story, slot in record.pinned_to { expect story_in(shown, slot) == story }
  for story, _ in record.stories {
    if record.withdrawn.has(story) or slot_of(shown, story) is not none { continue }
    for slot in slots_in(record.section(story)) {
      holder = story_in(shown, slot)
      if record.is_breaking(story) {
        expect holder is some(other)
          and (record.pinned_to.has(other) or record.break_time(other) >= record.break_time(story))
      }

      if holder is none and not record.is_stale(story, max_age) {
        expect others_on_topic(record, shown, story, slot) >= topic_limit(slot)
      }
    }
  }
}

// A story keeps its slot for its stay, and while it's breaking unless it wins the lead or newer
// news needs it. lead.check says whether it should have won.
pub fn check_stays(change: Change) {
  Change { record, before, shown, .. } = change
  for slot, (story, _) in before {
    if story_in(shown, slot) == story { continue }
    if story_in(shown, 0) == story and change.was_free_to_lead(slot) { continue }
    expect change.was_free(slot) or change.was_forced_out(slot)
    if record.is_breaking(story) and not record.has_pin_on(slot) {
      expect record.withdrawn.has(story)
        or record.pinned_to.has(story)
        or change.rose_as_it_broke(slot)
        or (story_in(shown, slot) is some(rival)
          and record.break_time(rival) > record.break_time(story)
          and had_nowhere_else(change, rival))
    }
  }
}

// Pins and breaking news hold all of the story's section, and it couldn't have kept a slot there.
fn had_nowhere_else(change: Change, story: Str) -> Bool {
  Change { record, before, shown, .. } = change
  slots_in(record.section(story)).all(
    slot => story_in(shown, slot) is some(holder)
      and record.is_pinned_or_breaking(holder)
      and (story_in(before, slot) != story or record.has_pin_on(slot))
  )
}

// Only a pin or breaking news adds to a topic that's at its limit, or brings a story to another
// section. Once a story is free to move, it can't stay where it is for either reason.
pub fn check_topics_and_sections(change: Change) {
  Change { record, before, shown, .. } = change
  for slot, (story, _) in shown {
    if record.is_pinned_or_breaking(story) { continue }
    if story_in(before, slot) == story and not change.was_free(slot) { continue }
    expect section_name(slot) == record.section(story)
    expect change.ahead_on_topic(shown, story, slot) < topic_limit(slot)

    has_risen = slot == 0 and slot_of(before, story) is some(from) and change.was_free(from)
    if story_in(before, slot) != story and not has_risen {
      expect others_on_topic(record, shown, story, slot) < topic_limit(slot)
    }
  }
}

// No waiting story beats, by the margin, one whose slot it could have had.
pub fn check_freshness(change: Change) {
  Change { record, shown, .. } = change
  for story, _ in change.outcome.scores {
    if slot_of(shown, story) is not none or change.is_stale(story) { continue }
    for slot in slots_in(record.section(story)) {
      (holder, since) = shown.get(slot) else continue
      if record.now - since < change.policy.stay or record.is_pinned_or_breaking(holder) {
        continue
      }

      if others_on_topic(record, shown, story, slot) >= topic_limit(slot) { continue }
      expect not change.beats(story, holder)
    }
  }
}

// No story is made the lead for its score above a UK story that outscores it, unless that one is
// pinned or is in a stay that began earlier. This doesn't ask who was free to lead.
pub fn check_nothing_better_below(change: Change) {
  Change { record, before, shown, .. } = change
  leader = story_in(shown, 0) else return
  if story_in(before, 0) == leader or record.has_pin_on(0) or change.was_broken_into(0) { return }
  for _, (story, since) in shown {
    if record.section(story) == "uk" and change.score(story) > change.score(leader) {
      expect record.pinned_to.has(story) or 0 < record.now - since < change.policy.stay
    }
  }
}

// A stale story is on the page only to finish a stay. If that's over, and no pin or breaking news
// has taken its slot, it leaves for its age and for no other reason.
pub fn check_ages(change: Change) {
  Change { record, before, shown, .. } = change
  for slot, (story, since) in shown {
    if change.is_stale(story) {
      expect story_in(before, slot) == story and record.now - since < change.policy.stay
    }
  }

  for move in change.outcome.moves {
    left = move.left else continue
    expect (left.reason is :too_old(_))
      == (change.is_stale(move.story) and change.was_free(left.slot))
  }
}
