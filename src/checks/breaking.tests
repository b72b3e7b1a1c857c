// A plain model of where the new side puts breaking news, from README.md and NOTES.md. It works in
// rounds, so a story that's replaced just needs a slot again. whole_days.tests runs it.
import ../layout { Slot }
import ./record { Change, Record, section_name, slot_of, slots_in }

type Held = Map<Slot, Text>

// The page has just the pins and breaking news that the model gives it, in the same slots, except
// that one may then have won a lead that the model left free. lead.check says which.
pub fn check_slots(change: Change) {
  var shown = Held()
  for slot, (story, _) in change.shown {
    if change.record.is_pinned_or_breaking(story) { shown[slot] = story }
  }

  var expected = modeled(change)
  if not expected.has(0)
      and shown.get(0) is some(leader)
      and slot_of(change.before, leader) is some(from)
      and expected.get(from) == leader {
    _ = expected.swap_remove(from)
    expected[0] = leader
  }

  expect shown == expected
}

fn modeled(change: Change) -> Held {
  record = change.record
  var held = Held()
  for slot, (story, _) in change.before {
    if is_unpinned_news(record, story) { held[slot] = story }
  }

  for story, slot in record.pinned_to { held[slot] = story }

  var to_place = record.broke_at.keys().filter(
    story => is_unpinned_news(record, story)
      and (record.break_time(story) == record.now or not held.values().has(story))
  )
  while to_place.find_min_by(story => turn(record, story)) is some(index) {
    story = to_place.remove(index)
    if place(record, edit held, story) is some(replaced) { to_place.push(replaced) }
  }

  held
}

fn is_unpinned_news(record: Record, story: Str) -> Bool {
  record.is_breaking(story) and not record.withdrawn.has(story) and not record.pinned_to.has(story)
}

// The latest goes first, and then the one whose first `breaking` came first.
fn turn(record: Record, story: Text) -> (Int, Int) {
  (-record.break_time(story), record.broke_at.keys().find(story) else panic("it broke"))
}

// Returns the breaking story that it replaced, if there was one.
fn place(record: Record, edit held: Held, story: Text) -> Text? {
  section = slots_in(record.section(story))
  free = section.first_where(slot => not held.has(slot))
  if layout.slots.first_where(slot => held.get(slot) == story) is some(from) {
    if free is some(to) and to < from and section_name(to) == section_name(from) {
      _ = held.swap_remove(from)
      held[to] = story
    }

    return none
  }

  if free is some(to) {
    held[to] = story
    return none
  }

  for minute in record.now - 59..record.break_time(story) {
    for slot in reverse section {
      holder = copy held.get(slot) else panic("no slot is free")
      if not record.has_pin_on(slot) and record.break_time(holder) == minute {
        held[slot] = story
        return holder
      }
    }
  }

  none
}
