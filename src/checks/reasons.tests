// Checks that a refresh's moves turn the page before into this one, and that each reason is true.
// whole_days.tests runs these.
import ../layout { Slot }
import ../page { Came, Left, Move }
import ./lead
import ./record {
  Change, Showing, others_on_topic, section_name, slot_of, slots_in, story_in, topic_limit,
}

// While the desk does nothing, it isn't blamed for the page's own movement.
fn check_idle_desk(change: Change) {
  Change { record, outcome, .. } = change
  if record.acted_at == record.now { return }
  for move in outcome.moves {
    expect move.came?.reason is not some(:pinned | :breaking)
    left = move.left else continue
    expect match left.reason {
      :withdrawn | :pinned_elsewhere | :lost_to_pin(_) => false
      :lost_to_breaking(_) | :rose_as_breaking => false
      :rose_to_lead | :outscored_by(_) | :over_topic_limit | :pin_ended | :swapped | :sorted => true
      :too_old(_) => true
    }
  }
}

// What has to hold on either side.
pub fn check_both(change: Change) {
  check_idle_desk(change)
  Change { record, before, shown, outcome, .. } = change
  for story, _ in record.stories {
    (from, to) = (slot_of(before, story), slot_of(shown, story))
    listed = outcome.moves
      .filter(move => move.story == story)
      .map(move => (move.left?.slot, move.came?.slot))
    expect if from == to { listed.is_empty() } else { listed == [(from, to)] }
  }

  for move in outcome.moves {
    story = move.story
    if move.came is some(came) {
      expect (came.reason is :pinned) == record.pinned_to.has(story)
      expect (came.reason is :pinned | :breaking | :led_as_breaking | :sorted_as_breaking)
        == record.is_pinned_or_breaking(story)
      expect (came.reason is :breaking) == change.was_broken_into(came.slot)
    }

    left = move.left else continue
    expect before.get(left.slot) == (story, left.since)
    expect (left.reason is :withdrawn) == record.withdrawn.has(story)
    successor = story_in(shown, left.slot)
    expect match left.reason {
      :withdrawn => move.came is none
      :pinned_elsewhere => record.pinned_to.get(story) is some(to) and move.came?.slot == to
      :lost_to_pin(rival) => successor == rival and record.pinned_to.get(rival) == left.slot
      :lost_to_breaking(rival) => change.was_forced_out(left.slot)
        and if change.was_broken_into(left.slot) {
          successor == rival
        } else {
          change.was_shut_out(left.slot)
            and (highest_news(change, left.slot) else successor) == rival
        }
      :rose_as_breaking => move.came?.reason == :breaking and change.rose_as_it_broke(left.slot)
      :too_old(_) => move.came is none and change.was_free(left.slot)
      :pin_ended =>
        not change.was_forced_out(left.slot) and section_name(left.slot) != record.section(story)
      :rose_to_lead | :outscored_by(_) | :over_topic_limit | :swapped | :sorted =>
        not change.was_forced_out(left.slot) and section_name(left.slot) == record.section(story)
    }
  }
}

// The highest story in a slot's section that has moved as breaking news.
fn highest_news(change: Change, slot: Slot) -> Str? {
  highest = try slots_in(section_name(slot)).first_where(other => change.was_broken_into(other))
  story_in(change.shown, highest)
}

pub fn check_old(change: Change) {
  check_both(change)
  for move in change.outcome.moves {
    if move.came is some(came) and came.reason is not :pinned | :breaking | :sorted_as_breaking {
      expect came.reason is :sorted and is_in_sorted_place(change, move.story, came.slot)
    }

    left = move.left else continue
    expect match left.reason {
      :sorted => move.came is not none
        or (is_outscored_everywhere(change, move.story) and would_some_score_do(change, move.story))
      :over_topic_limit => move.came is none and is_crowded_out(change, change.shown, move.story)
      :rose_to_lead | :outscored_by(_) | :too_old(_) | :swapped => false
      else => true
    }
  }
}

// A story that the old module placed by its score is below every better one, and above every worse
// one. A better one is off the page only if its topic is full.
fn is_in_sorted_place(change: Change, story: Str, slot: Slot) -> Bool {
  Change { record, shown, .. } = change
  record.section(story) == section_name(slot)
    and others_on_topic(record, shown, story, slot) < topic_limit(slot)
    and change.outcome.scores.all((other, _) => {
      if record.section(other) != record.section(story) or record.is_pinned_or_breaking(other) {
        return true
      }

      match slot_of(shown, other) {
        some(above) if above < slot => change.score(other) >= change.score(story)
        some(_) => change.score(other) <= change.score(story)
        none => change.score(other) <= change.score(story) or is_crowded_out(change, shown, other)
      }
    })
}

fn is_outscored_everywhere(change: Change, story: Str) -> Bool {
  slots_in(change.record.section(story)).all(
    slot => story_in(change.shown, slot) is some(holder)
      and (change.record.is_pinned_or_breaking(holder)
        or change.score(holder) >= change.score(story))
  )
}

// Whether the old module would have shown a story if its score had been the best of all. It fills
// the slots that have no pin with the latest breaking news, and then within the topic limit.
fn would_some_score_do(change: Change, story: Str) -> Bool {
  record = change.record
  slots = slots_in(record.section(story))
  ahead = slots
    .filter_map(slot => story_in(change.shown, slot))
    .filter(
      holder => record.pinned_to.has(holder)
        or (record.is_breaking(holder)
          and not (record.is_breaking(story)
            and record.break_time(story) >= record.break_time(holder)))
    )
  on_topic = ahead.count(holder => record.topic(holder) == record.topic(story))
  ahead.size < slots.size and (record.is_breaking(story) or on_topic < topic_limit(slots[0]))
}

fn is_crowded_out(change: Change, page: Showing, story: Str) -> Bool {
  slot = slots_in(change.record.section(story))[0]
  change.ahead_on_topic(page, story, slot) >= topic_limit(slot)
}

pub fn check_new(change: Change) {
  check_both(change)
  opening = lead.before_the_contest(change)
  contest = Contest { opening, lead_win: lead.winner(change, opening) }
  for move in change.outcome.moves {
    if move.came is some(came) { expect is_true_arrival(change, contest, move.story, came) }
    if move.left is some(left) { expect is_true_departure(change, contest, move, left) }
  }
}

// The page that scores had to work with, and what the model says of its lead.
type Contest { opening: read Showing, lead_win: lead.Win? }

// The story that a newcomer had to outscore for a slot. There's none in one that the new lead
// freed.
fn Contest.story_to_beat(self, slot: Slot) -> Str? {
  if @lead_win?.from == slot or @lead_win?.given_up == slot { return none }
  story_in(@opening, slot)
}

// Where the story that outscored the one in a slot has gone.
fn Contest.winners_slot(self, slot: Slot) -> Slot {
  if @lead_win?.given_up == slot { 0 } else { slot }
}

fn is_true_arrival(change: Change, contest: Contest, story: Str, came: Came) -> Bool {
  match came.reason {
    :pinned | :breaking => true
    :led_as_breaking => came.slot == 0 and change.record.is_breaking(story)
    :filled_gap => contest.story_to_beat(came.slot) is none
    :outscored(rival) => contest.story_to_beat(came.slot) == rival
      and change.beats(story, rival)
      and (came.slot == 0 or was_weakest(change, rival, story, came.slot))
    :sorted | :sorted_as_breaking | :stayed => false
  }
}

// A newcomer passed over no gap and no weaker story, unless it could only replace its own topic.
fn was_weakest(change: Change, rival: Str, newcomer: Str, slot: Slot) -> Bool {
  Change { record, before, shown, .. } = change
  topic = record.topic(newcomer)
  slots_in(section_name(slot)).all(other => {
    holder = story_in(shown, other) else return record.topic(rival) == topic
    if story_in(before, other) != holder or not change.was_free(other) { return true }
    is_weaker = (change.score(holder), -other) < (change.score(rival), -slot)
    not is_weaker or (record.topic(rival) == topic and record.topic(holder) != topic)
  })
}

fn is_true_departure(change: Change, contest: Contest, move: Move, left: Left) -> Bool {
  match left.reason {
    :rose_to_lead => move.came?.slot == 0  // lead.check says that it was the best.
    :outscored_by(rival) => story_in(change.shown, contest.winners_slot(left.slot)) == rival
      and change.beats(rival, move.story)
    :lost_to_breaking(_) => change.was_broken_into(left.slot)
    :over_topic_limit => is_crowded_out(change, contest.opening, move.story)
    :too_old(age) => change.is_stale(move.story) and age == change.record.age(move.story)
    :swapped | :sorted => false
    else => true
  }
}
