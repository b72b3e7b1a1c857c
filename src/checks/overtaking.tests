// A plain model of overtaking, from README.md and NOTES.md. It starts from the page that the same
// refresh gives without overtaking. whole_days.tests runs it.
import ../layout { Section, Slot, slot_name }
import ./record { Change, section_name, slot_of, slots_in, story_in }
import ../replay { Outcome }
import ../wording

pub fn check(placed: Change, finished: Change, percent: Int) {
  check_model(placed, finished, percent)
  check_order(finished, percent)
  check_harmless(placed, finished)
}

fn is_movable(change: Change, slot: Slot) -> Bool {
  (story, since) = change.shown.get(slot) else return false
  now = change.record.now
  slot_name(slot) != "uk-1"
    and not change.record.is_pinned_or_breaking(story)
    and (now - since >= change.policy.stay or since == now)
}

fn story_at(change: Change, slot: Slot) -> Text {
  story_in(change.shown, slot) else panic("the slot has a story")
}

fn reason_for(story: Str, outcome: Outcome) -> Text? {
  wording.reason(try outcome.moves.first_where(move => move.story == story), outcome.scores)
}

// Each story ends in the model's slot, with the model's reason if it has moved.
fn check_model(placed: Change, finished: Change, percent: Int) {
  for section in Section.all {
    slots = slots_in(section.name).filter(slot => is_movable(placed, slot))
    var order = slots.map(slot => story_at(placed, slot)), clauses = Map<Text, List<Text>>()
    for story in order {
      clauses[story] = if reason_for(story, placed.outcome) is some(words) { [words] } else { [] }
    }

    for upper in 0..order.size {
      var best = upper
      for lower in upper + 1..order.size {
        if placed.score(order[lower]) > placed.score(order[best]) { best = lower }
      }

      (high, low) = (placed.score(order[best]), placed.score(order[upper]))
      if (high - low) * 100 <= low * percent { continue }
      clauses.get_or_insert(order[best], []).push("overtakes {order[upper]}, {high} to {low}")
      clauses.get_or_insert(order[upper], []).push("overtaken by {order[best]}, {high} to {low}")
      order.swap(upper, best)
    }

    expect slots.map(slot => story_at(finished, slot)) == order
    for move in finished.outcome.moves {
      words = clauses.get(move.story) else continue
      expect reason_for(move.story, finished.outcome) == words.join("; ")
    }
  }
}

// No movable story is left below one that it outscores by more than the percentage.
fn check_order(finished: Change, percent: Int) {
  movable = layout.slots.filter(slot => is_movable(finished, slot))
  for upper in movable {
    for lower in movable {
      if upper >= lower or section_name(upper) != section_name(lower) { continue }
      expect finished.score(story_at(finished, lower)) * 100
        <= finished.score(story_at(finished, upper)) * (100 + percent)
    }
  }
}

// Each section has the same stories, and those that aren't movable have the same slots and moves.
fn check_harmless(placed: Change, finished: Change) {
  for story, _ in placed.record.stories {
    (from, to) = (slot_of(placed.shown, story), slot_of(finished.shown, story))
    if from is some(slot) and is_movable(placed, slot) {
      expect to.map(other => section_name(other)) == section_name(slot)
    } else {
      expect to == from
      expect finished.outcome.moves.filter(move => move.story == story)
        == placed.outcome.moves.filter(move => move.story == story)
    }
  }
}
