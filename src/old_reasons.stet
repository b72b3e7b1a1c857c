// The reasons for the old side's moves. The old module says why each story is where it is, but
// never looks at the page before. So why a story moved has to be worked out from where it went, and
// from what took its place.
import ./desk { Desk }
import ./events { Minute }
import ./layout { Slot, section_of }
import ./page { Arrival, Departure, Page, Placement }
import ./python { Basis }

pub data Choice { story: Text, basis: Basis }

// The page that the old module has sorted, and the stories that it passed over for their topic.
pub type SortedPage { pub readonly choices: Map<Slot, Choice> = Map(), crowded_out: List<Text> }
  claim every a, first in @choices {
    every b, second in @choices { a == b or first.story != second.story }
  }

pub fn SortedPage.empty(take crowded_out: List<Text>) -> SortedPage { SortedPage { crowded_out } }

fn SortedPage.story_in(self, slot: Slot) -> Str? { (try @choices.get(slot)).story }

pub fn SortedPage.slot_of(self, story: Str) -> Slot? {
  claim if result is none {
    every _, choice in @choices { choice.story != story }
  }

  for slot, choice in @choices {
    if choice.story == story { return slot }
  }

  none
}

pub fn SortedPage.add(edit self, slot: Slot, story: Str, basis: Basis) {
  proved require @slot_of(story) is none

  @choices[slot] = Choice { story, basis }
}

// The sorted page, with a reason for each story that has come to a slot or left one.
pub fn explain(before: Page, after: SortedPage, desk: Desk, now: Minute) -> Placement {
  claim every slot: Slot { result.story_in(slot) == after.choices.get(slot)?.story }

  facts = Facts { before, after, desk, now }
  var placement = Placement.empty()
  for slot, choice in after.choices {
    invariant every other: Slot {
      placement.story_in(other) == if _rest.has(other) { none } else { after.story_in(other) }
    }

    placement.seat(slot, choice.story, facts.arrival(slot, choice.basis))
  }

  for slot, occupant in before.occupants {
    if after.story_in(slot) != occupant.story {
      placement.departures[slot] = facts.departure(occupant.story, slot)
    }
  }

  placement
}

type Facts { before: read Page, after: read SortedPage, desk: read Desk, now: Minute }

fn Facts.arrival(self, slot: Slot, basis: Basis) -> Arrival {
  match basis {
    :pinned => :pinned
    :breaking => if @needed_a_slot(slot) { :breaking } else { :sorted_as_breaking }
    :score => :sorted
  }
}

// Whether the story now in a slot is breaking news that had to be given one. The old module also
// moves breaking news up into gaps, and sorts the stories that broke in one minute by their scores.
fn Facts.needed_a_slot(self, slot: Slot) -> Bool {
  some(Choice { story, basis: :breaking }) = @after.choices.get(slot) else return false
  broke_at = @desk.broke_at.get(story)
  if broke_at == @now { return true }
  section = section_of(slot).slots()
  if section.first_where(other => @before.story_in(other) == story) is some(from) {
    return @desk.pins.has(from) or (from < slot and @needed_a_slot(from))
  }

  // It was waiting, unless it has only outscored a story that broke when it did.
  not section.any(
    other => @before.story_in(other) is some(rival)
      and @desk.broke_at.get(rival) == broke_at
      and @desk.is_live(rival)
      and not @desk.pins.has(other)
      and @after.slot_of(rival) is none
  )
}

// Several causes may fit one move, and each of these outranks those after it.
fn Facts.departure(self, story: Str, slot: Slot) -> Departure {
  // An editor's action would have moved the story, whatever else happened.
  if @editors_action(story, slot) is some(reason) { return reason }

  // A story that went up wasn't displaced, even if breaking news came in behind it.
  if @rise(story, slot) is some(reason) { return reason }

  // Next is what kept it from this slot, since it would have had to go even with room elsewhere.
  if @loss_of_slot(story, slot) is some(reason) { return reason }

  // The score is blamed last, so that it's blamed only if some score would have done.
  @lack_of_room(story, slot) else :sorted
}

// What was done to the story itself comes before what was done to its slot.
fn Facts.editors_action(self, story: Str, slot: Slot) -> Departure? {
  if @desk.withdrawn.has(story) { return :withdrawn }
  if @desk.is_pinned(story) { return :pinned_elsewhere }
  successor = try @after.choices.get(slot)
  if successor.basis is :pinned { :lost_to_pin(successor.story) } else { none }
}

fn Facts.rise(self, story: Str, slot: Slot) -> Departure? {
  to = try @after.slot_of(story)
  if to >= slot { return none }
  if @needed_a_slot(to) { :rose_as_breaking } else { :sorted }
}

// If both fit, breaking news is blamed, since it forces the move and the end of a pin doesn't.
fn Facts.loss_of_slot(self, story: Str, slot: Slot) -> Departure? {
  if @needed_a_slot(slot) { return :lost_to_breaking(@news_in(slot)) }
  if section_of(slot) != @desk.story(story).section { :pin_ended } else { none }
}

// Why there's no place for a story in its section. If it's shut out, its topic makes no difference.
fn Facts.lack_of_room(self, story: Str, slot: Slot) -> Departure? {
  if @is_shut_out(story) { return :lost_to_breaking(@news_to_blame(slot)) }
  if @after.crowded_out.has(story) or @has_topic_taken(story) { :over_topic_limit } else { none }
}

// Whether each slot of a story's section has a pin, or breaking news that broke after it last did.
fn Facts.is_shut_out(self, story: Str) -> Bool {
  @desk.story(story).section.slots().all(slot => {
    if @desk.pins.has(slot) { return true }
    holder = @after.story_in(slot) else return false
    broke_at = @desk.broke_at.get(holder) else return false
    @desk.is_breaking(holder, @now)
      and not (@desk.broke_at.get(story) is some(at) and at >= broke_at)
  })
}

// The highest story of a slot's section that has moved as breaking news, or else the one in the
// slot.
fn Facts.news_to_blame(self, slot: Slot) -> Text {
  moved_to = section_of(slot)
    .slots()
    .first_where(
      other => @needed_a_slot(other) and @after.story_in(other) != @before.story_in(other)
    )
  @news_in(moved_to else slot)
}

fn Facts.news_in(self, slot: Slot) -> Text {
  @after.story_in(slot) else panic("the slot has breaking news")
}

// Whether pins and breaking news use up the limit of a story's topic. The old module lists such a
// story as crowded out only if it comes to it before the section is full.
fn Facts.has_topic_taken(self, story: Str) -> Bool {
  details = @desk.story(story)
  taken = details.section.slots().count(
    slot => @after.choices.get(slot) is some(choice)
      and choice.basis is not :score
      and @desk.story(choice.story).topic == details.topic
  )
  taken >= details.section.topic_limit and not @desk.is_breaking(story, @now)
}
