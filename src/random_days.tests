// Replays generated days through the real Python module and the new placer, and checks each page
// against NOTES.md's rules.
import random
import ./breaking
import ./day { Day }
import ./layout { slot_name }
import ./overtaking
import ./page { Page }
import ./placer { Margin, Policy }
import ./python { Spell }
import ./reasons
import ./record {
  Change, Record, Showing, others_on_topic, section_name, shown_after, slot_of, slots_in, story_in,
  topic_limit,
}
import ./replay { Frame, Outcome, Replay }
import ./events

// A busy evening, with few topics and nations so that stories compete. It has bursts, in which
// stories tie and events share a minute, and lulls, in which stays and breaking news run out.
// Now and then, several stories break together in one section.
pub fn random_day(seed: u64) -> Text {
  var rng = random.new(seed), text = "", sections = List<Str>(), minute = 19 * 60 + rng.below(10)
  pace = rng.between(2, 9)
  nations = ["england", "scotland", "wales", "ni"]
  places = ["uk", "uk", "uk", nations[rng.below(4)], nations[rng.below(4)]]
  var story = 0
  while minute < 24 * 60 {
    if rng.below(3) > 0 { story = rng.below(max(sections.size, 1)) }
    kind = if sections.is_empty() { 0 } else { rng.below(15) }
    line = match kind {
      0..=4 => {
        section = places[rng.below(5)]
        topic = ["sport", "world", "crime", "weather"][rng.below(4)]
        story = sections.size
        sections.push(section)
        "publish s{story} {section} {topic} {rng.between(1, 5)} Words"
      }
      5..=7 => "readers s{story} {rng.below(1 << rng.below(24))}"
      8 => "breaking s{story}"
      9 => "pin s{story} uk-{rng.between(1, 6)}"
      10 => "pin s{story} {sections[story]}-{rng.between(1, 2)}"
      11..=13 => "unpin s{story}"
      else => "withdraw s{story}"
    }

    text.add("{events.clock(minute)} {line}\n")
    if rng.below(80) == 0 {
      section = places[rng.below(5)]
      for _ in 0..rng.between(2, 4) {
        name = "s{sections.size}"
        sections.push(section)
        text.add("{events.clock(minute)} publish {name} {section} world 3 Words\n")
        text.add("{events.clock(minute)} breaking {name}\n")
      }
    }

    minute += if rng.below(80) == 0 { rng.below(70) } else { rng.below(pace) }
  }

  text
}

// A night on which there's more breaking news than there are slots, in the UK and in one nation.
// Stories break again and again, often in one minute, and pins are brief, so that the nation's
// breaking news is left in UK slots.
pub fn breaking_night(seed: u64) -> Text {
  var rng = random.new(seed), text = "", minute = 22 * 60, pinned = List<Int>()
  sections = List.filled_by(16, index => if index < 10 { "uk" } else { "wales" })
  for index, section in sections {
    topic = ["sport", "world", "crime", "weather"][rng.below(4)]
    text.add("22:00 publish s{index} {section} {topic} {rng.between(1, 5)} Words\n")
  }

  while minute < 24 * 60 {
    story = rng.below(sections.size)
    line = match rng.below(40) {
      0..=21 => "breaking s{story}"
      22..=29 => {
        pinned.push(story)
        slot = if rng.below(4) > 0 {
          "uk-{rng.between(1, 6)}"
        } else {
          "{sections[story]}-{rng.between(1, 2)}"
        }

        "pin s{story} {slot}"
      }
      30..=38 => "unpin s{pinned.pop() else story}"
      else => "withdraw s{story}"
    }

    text.add("{events.clock(minute)} {line}\n")
    minute += if rng.below(80) == 0 { rng.below(70) } else { rng.below(3) }
  }

  text
}

// A night on which the lead is often free, and the stories that want it mostly have full topics.
// There are only three topics, and it's quiet enough for stays to end.
fn contested_night(seed: u64) -> Text {
  var rng = random.new(seed), text = "", minute = 20 * 60, count = 0, pinned = List<Int>()
  while minute < 24 * 60 {
    story = max(count - 1 - rng.below(8), 0)
    line = match if count < 4 { 0 } else { rng.below(16) } {
      0..=5 => {
        count += 1
        topic = ["sport", "world", "crime"][rng.below(3)]
        "publish s{count - 1} uk {topic} {rng.between(1, 5)} Words"
      }
      6..=7 => "readers s{story} {rng.below(1 << rng.below(24))}"
      8..=9 => "breaking s{story}"
      10 => {
        pinned.push(story)
        "pin s{story} uk-{max(rng.between(-2, 6), 1)}"
      }
      11..=13 => "unpin s{pinned.pop() else story}"
      else => "withdraw s{story}"
    }

    text.add("{events.clock(minute)} {line}\n")
    if rng.below(2) == 0 { minute += rng.below(25) }
  }

  text
}

// The rules that both sides keep. The old side has no maximum age.
fn check_page(record: Record, shown: Showing, max_age: Int?) {
  for slot, (story, _) in shown {
    expect slot_of(shown, story) == slot
    expect not record.withdrawn.has(story)
    expect section_name(slot) == "uk" or section_name(slot) == record.section(story)
  }

  for story, slot in record.pinned_to { expect story_in(shown, slot) == story }
  for story, _ in record.stories {
    if record.withdrawn.has(story) or slot_of(shown, story) is not none { continue }
    for slot in slots_in(record.section(story)) {
      holder = story_in(shown, slot)
      if record.is_breaking(story) {
        expect holder is some(other)
          and (record.pinned_to.has(other) or record.break_time(other) >= record.break_time(story))
      }

      if holder is none and not record.is_stale(story, max_age) {
        expect others_on_topic(record, shown, story, slot) >= topic_limit(slot)
      }
    }
  }
}

// A story keeps its slot for its stay, and while it's breaking unless it wins the lead or newer
// news needs it. reasons.check_lead says whether it should have won.
fn check_stays(change: Change) {
  Change { record, before, shown, .. } = change
  for slot, (story, _) in before {
    if story_in(shown, slot) == story { continue }
    if story_in(shown, 0) == story and change.was_free_to_lead(slot) { continue }
    expect change.was_free(slot) or change.was_forced_out(slot)
    if record.is_breaking(story) and not record.has_pin_on(slot) {
      expect record.withdrawn.has(story)
        or record.pinned_to.has(story)
        or change.rose_as_it_broke(slot)
        or (story_in(shown, slot) is some(rival)
          and record.break_time(rival) > record.break_time(story)
          and had_nowhere_else(change, rival))
    }
  }
}

// Pins and breaking news hold all of the story's section, and it couldn't have kept a slot there.
fn had_nowhere_else(change: Change, story: Str) -> Bool {
  Change { record, before, shown, .. } = change
  slots_in(record.section(story)).all(
    slot => story_in(shown, slot) is some(holder)
      and record.is_pinned_or_breaking(holder)
      and (story_in(before, slot) != story or record.has_pin_on(slot))
  )
}

// Only a pin or breaking news adds to a topic that's at its limit, or brings a story to another
// section. Once a story is free to move, it can't stay where it is for either reason.
fn check_topics_and_sections(change: Change) {
  Change { record, before, shown, .. } = change
  for slot, (story, _) in shown {
    if record.is_pinned_or_breaking(story) { continue }
    if story_in(before, slot) == story and not change.was_free(slot) { continue }
    expect section_name(slot) == record.section(story)
    expect change.ahead_on_topic(shown, story, slot) < topic_limit(slot)

    has_risen = slot == 0 and slot_of(before, story) is some(from) and change.was_free(from)
    if story_in(before, slot) != story and not has_risen {
      expect others_on_topic(record, shown, story, slot) < topic_limit(slot)
    }
  }
}

// No waiting story beats, by the margin, one whose slot it could have had.
fn check_freshness(change: Change) {
  Change { record, shown, .. } = change
  for story, _ in change.outcome.scores {
    if slot_of(shown, story) is not none or change.is_stale(story) { continue }
    for slot in slots_in(record.section(story)) {
      (holder, since) = shown.get(slot) else continue
      if record.now - since < change.policy.stay or record.is_pinned_or_breaking(holder) {
        continue
      }

      if others_on_topic(record, shown, story, slot) >= topic_limit(slot) { continue }
      expect not change.beats(story, holder)
    }
  }
}

// No story is made the lead for its score above a UK story that outscores it, unless that one is
// pinned or is in a stay that began earlier. This doesn't ask who was free to lead.
fn check_nothing_better_below(change: Change) {
  Change { record, before, shown, .. } = change
  leader = story_in(shown, 0) else return
  if story_in(before, 0) == leader or record.has_pin_on(0) or change.was_broken_into(0) { return }
  for _, (story, since) in shown {
    if record.section(story) == "uk" and change.score(story) > change.score(leader) {
      expect record.pinned_to.has(story) or 0 < record.now - since < change.policy.stay
    }
  }
}

// A stale story is on the page only to finish a stay. If that's over, and no pin or breaking news
// has taken its slot, it leaves for its age and for no other reason.
fn check_ages(change: Change) {
  Change { record, before, shown, .. } = change
  for slot, (story, since) in shown {
    if change.is_stale(story) {
      expect story_in(before, slot) == story and record.now - since < change.policy.stay
    }
  }

  for move in change.outcome.moves {
    left = move.left else continue
    expect (left.reason is :too_old(_))
      == (change.is_stale(move.story) and change.was_free(left.slot))
  }
}

// The new side's rules for a refresh that has no overtaking, or hasn't come to it yet.
fn check_placing(change: Change) {
  check_page(change.record, change.shown, change.policy.max_age)
  check_stays(change)
  check_ages(change)
  breaking.check_slots(change)
  check_topics_and_sections(change)
  check_freshness(change)
  check_nothing_better_below(change)
  reasons.check_new(change)
}

// The same refresh without overtaking keeps those rules, and the finished page follows from it.
fn check_overtaking(finished: Change, before: Page, frame: Frame, percent: Margin) {
  scores = frame.new_side.scores
  policy = Policy { ..finished.policy, overtake: none }
  placement = placer.place(before, frame.desk, scores, frame.at, policy)
  outcome = Outcome {
    page: before.after(placement, frame.at),
    moves: before.moves_to(placement),
    scores,
  }

  shown = shown_after(finished.before, outcome, frame.at)
  placed = Change { ..finished, shown, outcome }
  check_placing(placed)

  overtaking.check(placed, finished, percent)
  check_page(finished.record, finished.shown, policy.max_age)
  check_stays(finished)
  check_ages(finished)
  check_nothing_better_below(finished)
  reasons.check_both(finished)
}

fn check_day(text: Str, policy: Policy) {
  var record = Record {}, old_page = Showing(), new_page = Showing(), replay = Replay.new(policy)
  var live_page = Page.empty()
  news_day = Day.parse(text)
  replay.run(news_day, frame => {
    record.catch_up(news_day, frame.at)
    expect frame.events.map(heard => heard.event)
      == news_day.events.filter(timed => timed.at == frame.at).map(timed => timed.event)

    old_next = shown_after(old_page, frame.old_side, frame.at)
    check_page(record, old_next, none)
    reasons.check_old(Change {
      record,
      before: old_page,
      shown: old_next,
      outcome: frame.old_side,
      policy,
    })

    old_page = old_next

    new_next = shown_after(new_page, frame.new_side, frame.at)
    change = Change { record, before: new_page, shown: new_next, outcome: frame.new_side, policy }
    match policy.overtake {
      some(percent) => check_overtaking(change, live_page, frame, percent)
      none => check_placing(change)
    }

    new_page = new_next
    live_page = frame.new_side.page
  })

  // The Python module's memory agrees about the stays that were running at midnight.
  for slot, (story, start) in new_page {
    expect (replay.trail(story) else panic("it's published")).new_side.last()
      == Spell { slot: slot_name(slot), start, end: none }
  }
}

test "every page of a random day keeps the rules" (seed: u64, stay: u8, margin: u8) {
  set_time_limit(120s)
  check_day(random_day(seed), Policy { stay: 1 + Int(stay) % 45, margin: margin % 40 })
}

test "every page of a night of breaking news keeps the rules" (seed: u64, stay: u8, margin: u8) {
  set_time_limit(120s)
  check_day(breaking_night(seed), Policy { stay: 1 + Int(stay) % 45, margin: margin % 40 })
}

test "every page of a night with a contested lead keeps the rules" (
  seed: u64,
  stay: u8,
  margin: u8,
  percent: u8?,
) {
  set_time_limit(120s)
  check_day(contested_night(seed), Policy {
    stay: 1 + Int(stay) % 45,
    margin: margin % 60,
    overtake: percent.map(drawn => u16(drawn % 60)),
  })
}

test "every page keeps the rules with overtaking" (seed: u64, stay: u8, margin: u8, percent: u8) {
  set_time_limit(120s)
  text = if seed % 4 == 3 { breaking_night(seed) } else { random_day(seed) }
  check_day(text, Policy {
    stay: 1 + Int(stay) % 45,
    margin: margin % 40,
    overtake: u16(percent % 60),
  })
}

test "every page keeps the rules with a maximum age" (seed: u64, stay: u8, age: u8, percent: u8?) {
  set_time_limit(120s)
  text = if seed % 4 == 3 { breaking_night(seed) } else { random_day(seed) }
  check_day(text, Policy {
    stay: 1 + Int(stay) % 90,
    overtake: percent.map(drawn => u16(drawn % 60)),
    max_age: 1 + Int(age) % 150,
  })
}

// This was a random day that found a bug. At 23:40, s18 has to leave so that s21 can lead.
const full_topic_day: Str = embed "../test/full-topic-day.txt"

test "a day keeps the rules when the best story for an empty lead has a full topic" {
  check_day(full_topic_day, Policy { stay: 19, margin: 0, overtake: 0 })
}

const invented_day: Str = embed "../days/storm-day.txt"

test "every page of the invented day keeps the rules" {
  check_day(invented_day, each(Policy {}, Policy { stay: 1, margin: 0 }, Policy { stay: 1440 }))
}

test "every page of the invented day keeps the rules with overtaking" {
  check_day(invented_day, Policy { stay: each(1, 30), overtake: each(0, 25) })
}

test "every page of the invented day keeps the rules with a maximum age" {
  check_day(invented_day, Policy { overtake: each(none, 25), max_age: each(1, 240) })
}
