// A plain model of which story wins the lead by its score, from README.md's words.
// whole_days.tests runs it.
import ../layout { Slot }
import ./record { Change, Showing, others_on_topic, slot_of, slots_in, story_in }

// `from` is the slot that the story rose from. If it was waiting, its topic may have given one up.
pub data Win { story: Text, from: Slot?, given_up: Slot? }

// The lead changes hands just as the model says, and so does any slot that's given up for it.
pub fn check(change: Change) {
  opening = before_the_contest(change)
  win = winner(change, opening)
  expect story_in(change.shown, 0)
    == if win is some(won) { won.story } else { story_in(opening, 0) }
  if win is some(won) and won.given_up is some(slot) {
    expect story_in(change.shown, slot) != story_in(opening, slot)
    expect change.outcome.moves.any(
      move => move.left is some(left)
        and left.slot == slot
        and left.reason == :outscored_by(won.story)
    )
  }
}

// The page once pins, breaking news, age and topic limits have had their way, but no score has won
// a slot.
pub fn before_the_contest(change: Change) -> Showing {
  var page = copy change.before
  for move in change.outcome.moves {
    if move.left is some(left) and left.reason is not :rose_to_lead | :outscored_by(_) {
      _ = page.swap_remove(left.slot)
    }
  }

  for slot, showing in change.shown {
    if change.record.has_pin_on(slot) or change.was_broken_into(slot) { page[slot] = showing }
  }

  page
}

// The best story that's free to lead wins if the lead is empty, or if that's open and it has the
// margin.
pub fn winner(change: Change, opening: Showing) -> Win? {
  story = try best_free_to_lead(change, opening)
  if story_in(opening, 0) is some(holder)
      and not (change.was_free(0) and change.beats(story, holder)) {
    return none
  }

  from = slot_of(opening, story)
  given_up = if from is none { outscored_on_topic(change, opening, story) } else { none }
  Win { story, from, given_up }
}

// Of two that tie, the one published first is the best.
fn best_free_to_lead(change: Change, opening: Showing) -> Text? {
  var best: Text? = none
  for story, _ in change.record.stories {
    if is_free_to_lead(change, opening, story)
        and not (best is some(rival) and change.score(rival) >= change.score(story)) {
      best = story
    }
  }

  best
}

fn is_free_to_lead(change: Change, opening: Showing, story: Str) -> Bool {
  record = change.record
  if record.withdrawn.has(story) or record.section(story) != "uk" or change.is_stale(story) {
    return false
  }

  match slot_of(opening, story) {
    some(slot) => story_in(change.before, slot) == story and change.was_free_to_lead(slot)
    none => others_on_topic(record, opening, story, 0) < 2
      or outscored_on_topic(change, opening, story) is not none
  }
}

// If a story's topic has exactly two UK slots below the lead, the one whose story it outscores by
// the margin, and isn't pinned, breaking or in its stay. Of two, it's the weaker or else the lower.
fn outscored_on_topic(change: Change, opening: Showing, story: Str) -> Slot? {
  if others_on_topic(change.record, opening, story, 0) != 2 { return none }
  var weakest: (Slot, Int)? = none
  for slot in slots_in("uk")[1..] {
    rival = story_in(opening, slot) else continue
    if change.record.topic(rival) == change.record.topic(story)
        and change.was_free(slot)
        and change.beats(story, rival)
        and not (weakest is some((_, score)) and score < change.score(rival)) {
      weakest = (slot, change.score(rival))
    }
  }

  (try weakest).0
}
