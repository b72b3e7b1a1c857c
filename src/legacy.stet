// The old Python module, in this program's terms. Its answers are checked here before they're used.
import ./desk { Desk }
import ./events { Event, Minute }
import ./layout { Slot, section_of, slot_name }
import ./page { Arrival, Departure, Page, Placement }
import ./python { Basis, Filled, Homepage, Score, Spell }

// One copy of the module, with its own memory of where stories have been.
pub type Legacy { homepage: Homepage }

pub data WrongAnswer { at: Minute, problem: Text }

pub fn Legacy.open() -> Legacy { Legacy { homepage: Homepage.open() } }

pub fn Legacy.tell(edit self, now: Minute, event: Event) {
  match event {
    :publish(story) => @homepage.publish(now, story)
    :readers(story, count) => @homepage.set_readers(story, count)
    :breaking(story) => @homepage.mark_breaking(now, story)
    :pin(story, slot) => @homepage.pin(story, slot_name(slot))
    :unpin(story) => @homepage.unpin(story)
    :withdraw(story) => @homepage.withdraw(story)
  }
}

// Has a score for every story that's published and not withdrawn.
pub fn Legacy.scores(self, desk: Desk, now: Minute) -> Map<Text, Score> {
  scores = @homepage.scores(now)
  for story, _ in desk.stories {
    if desk.is_live(story) and not scores.has(story) {
      fail WrongAnswer { at: now, problem: "{story} has no score" }
    }
  }

  scores
}

pub fn Legacy.remember(edit self, page: Page, now: Minute) {
  showing = Map.of_pairs(page.occupants.map((slot, occupant) => (slot_name(slot), occupant.story)))
  @homepage.remember(now, showing)
}

pub fn Legacy.history(self, story: Str) -> List<Spell> { @homepage.history(story) }

// The old placement.
pub fn Legacy.place(self, before: Page, desk: Desk, now: Minute) -> Placement {
  claim if succeeds { has_nothing_withdrawn(result, desk) }

  filled = @homepage.fill(now)
  var placement = checked_seats(filled, desk, now)
  for slot in layout.slots {
    if placement.seats.get(slot)?.arrival == :breaking
        and not needed_a_slot(slot, before, placement, desk, now) {
      placement.set_arrival(slot, :sorted_as_breaking)
    }
  }

  for slot, occupant in before.occupants {
    if placement.story_in(slot) == occupant.story { continue }
    placement.departures[slot] =
      departure(occupant.story, slot, before, placement, filled.crowded_out, desk, now)
  }

  placement
}

pub spec fn has_nothing_withdrawn(placement: Placement, desk: Desk) -> Bool {
  every _, seat in placement.seats { not desk.withdrawn.has(seat.story) }
}

table arrival(basis: Basis) -> Arrival {
  :pinned   => :pinned
  :breaking => :breaking
  :score    => :sorted
}

fn checked_seats(filled: Filled, desk: Desk, now: Minute) -> Placement {
  claim if succeeds { has_nothing_withdrawn(result, desk) }

  var placement = Placement.empty()
  for entry in filled.slots {
    invariant has_nothing_withdrawn(placement, desk)

    slot = layout.slot_named(entry.slot)
      else fail WrongAnswer { at: now, problem: "there's no slot {entry.slot}" }
    if not desk.is_live(entry.story) {
      fail WrongAnswer { at: now, problem: "{entry.story} is withdrawn or unpublished" }
    }

    if placement.slot_of(entry.story) is not none {
      fail WrongAnswer { at: now, problem: "{entry.story} is on the page twice" }
    }

    placement.seat(slot, entry.story, arrival(entry.basis))
  }

  placement
}

// Whether the breaking story that's now in a slot had to be given one. The old module also moves
// breaking news up into gaps, and sorts the stories that broke in one minute by their scores.
// The arrivals in the slots above have to be right already.
fn needed_a_slot(slot: Slot, before: Page, next: Placement, desk: Desk, now: Minute) -> Bool {
  story = next.story_in(slot) else panic("the slot has a story")
  broke_at = desk.broke_at.get(story)
  if broke_at == now { return true }
  section = section_of(slot).slots()
  if section.first_where(other => before.story_in(other) == story) is some(from) {
    return desk.pins.has(from) or (from < slot and next.seats.get(from)?.arrival == :breaking)
  }

  // It was waiting, unless it has only outscored a story that broke when it did.
  not section.any(
    other => before.story_in(other) is some(rival)
      and desk.broke_at.get(rival) == broke_at
      and desk.is_live(rival)
      and not desk.pins.has(other)
      and next.slot_of(rival) is none
  )
}

// The old module says why each story is where it is, but never looks at the page before. So why a
// story left its slot has to be worked out from where it went, and from what took its place.
fn departure(
  story: Str,
  slot: Slot,
  before: Page,
  next: Placement,
  crowded_out: [Text],
  desk: Desk,
  now: Minute,
) -> Departure {
  if desk.withdrawn.has(story) { return :withdrawn }
  if desk.is_pinned(story) { return :pinned_elsewhere }
  successor = next.seats.get(slot)
  if successor is some(seat) and seat.arrival is :pinned { return :lost_to_pin(seat.story) }
  if next.slot_of(story) is some(to) and to < slot {
    return if next.seats.get(to)?.arrival == :breaking { :rose_as_breaking } else { :sorted }
  }

  if successor is some(seat) and seat.arrival is :breaking { return :lost_to_breaking(seat.story) }
  if section_of(slot) != desk.story(story).section { return :pin_ended }
  if is_shut_out(story, next, desk, now) {
    return :lost_to_breaking(news_to_blame(slot, before, next))
  }

  if crowded_out.has(story) or has_topic_taken(story, next, desk, now) {
    :over_topic_limit
  } else {
    :sorted
  }
}

// Whether each slot of a story's section has a pin, or breaking news that broke after it last did.
fn is_shut_out(story: Str, next: Placement, desk: Desk, now: Minute) -> Bool {
  desk.story(story).section.slots().all(slot => {
    if desk.pins.has(slot) { return true }
    holder = next.story_in(slot) else return false
    broke_at = desk.broke_at.get(holder) else return false
    desk.is_breaking(holder, now) and not (desk.broke_at.get(story) is some(at) and at >= broke_at)
  })
}

// The highest story of a slot's section that has moved as breaking news, or else the one in the
// slot.
fn news_to_blame(slot: Slot, before: Page, next: Placement) -> Text {
  moved_to = section_of(slot)
    .slots()
    .first_where(
      other => next.seats.get(other)?.arrival == :breaking
        and next.story_in(other) != before.story_in(other)
    )
  next.story_in(moved_to else slot) else panic("the slot has breaking news")
}

// Whether pins and breaking news use up the limit of a story's topic. The old module lists such a
// story as crowded out only if it comes to it before the section is full.
fn has_topic_taken(story: Str, next: Placement, desk: Desk, now: Minute) -> Bool {
  details = desk.story(story)
  taken = details.section.slots().count(
    slot => next.seats.get(slot) is some(seat)
      and seat.arrival is not :sorted
      and desk.story(seat.story).topic == details.topic
  )
  taken >= details.section.topic_limit and not desk.is_breaking(story, now)
}
