// The tests' own record of the desk and of stays, for checking a replay. It shares no code with the
// program's, and it knows the layout only by the slots' names.
import ../day { Day }
import ../events { Event, Minute, Story, Topic }
import ../layout { Slot, slot_name }
import ../placer { Policy }
import ../replay { Outcome }

pub data Record {
  stories: Map<Text, Story> = Map(),
  published_at: Map<Text, Int> = Map(),
  withdrawn: Set<Text> = Set(),
  pinned_to: Map<Text, Slot> = Map(),
  broke_at: Map<Text, Int> = Map(),
  acted_at: Int = -1,  // This is the time of the latest pin, unpin, withdrawal or breaking news.
  now: Int = -1,
}

// Moves the clock on, and takes the events since it last moved straight from the day.
pub fn Record.catch_up(edit self, news_day: Day, now: Int) {
  for timed in news_day.events {
    if @now < timed.at <= now { @note(timed.at, timed.event) }
  }

  @now = now
}

fn Record.note(edit self, at: Int, event: Event) {
  if event is not :publish(_) | :readers(_, _) { @acted_at = at }
  match event {
    :publish(story) => {
      @stories[story.name] = story
      @published_at[story.name] = at
    }
    :readers(_, _) => {}
    :breaking(story) => @broke_at[story] = at
    :pin(story, slot) => if not @withdrawn.has(story) {
      @pinned_to.retain((_, other) => other != slot)
      @pinned_to[story] = slot
    }
    :unpin(story) => _ = @pinned_to.swap_remove(story)
    :withdraw(story) => {
      _ = @withdrawn.add(story)
      _ = @pinned_to.swap_remove(story)
    }
  }
}

pub fn Record.is_breaking(self, story: Str) -> Bool {
  @broke_at.get(story) is some(at) and @now - at < 60
}

pub fn Record.break_time(self, story: Str) -> Int { @broke_at.get(story) else panic("it broke") }

pub fn Record.is_pinned_or_breaking(self, story: Str) -> Bool {
  @pinned_to.has(story) or @is_breaking(story)
}

pub fn Record.age(self, story: Str) -> Int {
  @now - (@published_at.get(story) else panic("published"))
}

pub fn Record.is_stale(self, story: Str, max_age: Int?) -> Bool {
  max_age is some(minutes) and @age(story) >= minutes and not @is_pinned_or_breaking(story)
}

pub fn Record.has_pin_on(self, slot: Slot) -> Bool { @pinned_to.any((_, to) => to == slot) }

pub fn Record.section(self, story: Str) -> Str {
  (@stories.get(story) else panic("published")).section.name
}

pub fn Record.topic(self, story: Str) -> Topic {
  (@stories.get(story) else panic("published")).topic
}

// Each slot's story, and when it came there.
pub type Showing = Map<Slot, (Text, Int)>

pub fn story_in(shown: Showing, slot: Slot) -> Str? { (try shown.get(slot)).0 }

pub fn slot_of(shown: Showing, story: Str) -> Slot? {
  layout.slots.first_where(slot => story_in(shown, slot) == story)
}

pub fn slots_in(section: Str) -> List<Slot> {
  layout.slots.filter(slot => slot_name(slot).starts_with("{section}-"))
}

pub fn section_name(slot: Slot) -> Text { slot_name(slot).cut('-').0 }

pub fn topic_limit(slot: Slot) -> Int {
  if section_name(slot) == "uk" { 2 } else { 1 }
}

// How many of the section's other slots have the story's topic.
pub fn others_on_topic(record: Record, shown: Showing, story: Str, slot: Slot) -> Int {
  slots_in(section_name(slot)).count(
    other => other != slot
      and story_in(shown, other) is some(holder)
      and record.topic(holder) == record.topic(story)
  )
}

pub fn shown_after(before: Showing, outcome: Outcome, now: Minute) -> Showing {
  var shown = Showing()
  for slot, occupant in outcome.page.occupants {
    since = if before.get(slot) is some((story, at)) and story == occupant.story { at } else { now }
    shown[slot] = (occupant.story, since)
  }

  shown
}

// One side's page before and after a refresh.
pub data Change {
  record: read Record,
  before: read Showing,
  shown: read Showing,
  outcome: read Outcome,
  policy: Policy,
}

pub fn Change.score(self, story: Str) -> Int { @outcome.scores.get(story) else panic("it's live") }

pub fn Change.is_stale(self, story: Str) -> Bool { @record.is_stale(story, @policy.max_age) }

pub fn Change.beats(self, story: Str, rival: Str) -> Bool {
  @score(story) * 100 > @score(rival) * (100 + Int(@policy.margin))
}

// Whether an editor or breaking news moved the story that was in a slot. This goes by the two pages
// and the desk, and not by the reason that was given.
pub fn Change.was_forced_out(self, slot: Slot) -> Bool {
  story = story_in(@before, slot) else return false
  has_risen = @record.is_breaking(story) and slot_of(@shown, story) is some(to) and to < slot
  story_in(@shown, slot) != story
    and (@record.withdrawn.has(story)
      or @record.pinned_to.has(story)
      or @record.has_pin_on(slot)
      or @was_shut_out(slot)
      or if has_risen { @rose_as_it_broke(slot) } else { @was_broken_into(slot) })
}

// Whether a slot's story was in its own section, each slot of which now has a pin, or breaking news
// that broke later than the story last did, if it ever did.
pub fn Change.was_shut_out(self, slot: Slot) -> Bool {
  story = story_in(@before, slot) else return false
  section_name(slot) == @record.section(story)
    and slots_in(section_name(slot)).all(
      other => @record.has_pin_on(other)
        or (story_in(@shown, other) is some(holder)
          and @record.is_breaking(holder)
          and @record.break_time(holder) > (@record.broke_at.get(story) else -1))
    )
}

// Whether a story came to this slot as breaking news that needed one, as NOTES.md defines that.
pub fn Change.was_broken_into(self, slot: Slot) -> Bool {
  story = story_in(@shown, slot) else return false
  if story_in(@before, slot) == story or @record.has_pin_on(slot) { return false }
  if not @record.is_breaking(story) { return false }
  broke_at = @record.broke_at.get(story)
  if broke_at == @record.now { return true }
  section = slots_in(section_name(slot))
  match section.first_where(other => story_in(@before, other) == story) {
    some(from) => @record.has_pin_on(from) or (from < slot and @was_broken_into(from))
    none => section.all(other => {
      rival = story_in(@before, other) else return true
      @record.broke_at.get(rival) != broke_at
        or @record.withdrawn.has(rival)
        or @record.has_pin_on(other)
        or slot_of(@shown, rival) is not none
    })
  }
}

pub fn Change.rose_as_it_broke(self, from: Slot) -> Bool {
  story_in(@before, from) is some(story)
    and @record.broke_at.get(story) == @record.now
    and slot_of(@shown, story) is some(to)
    and to < from
    and section_name(to) == section_name(from)
}

// Whether the story that was in a slot had finished its stay, and only scores had a say in its
// fate.
pub fn Change.was_free(self, slot: Slot) -> Bool {
  @before.get(slot) is some((story, since))
    and @record.now - since >= @policy.stay
    and not @record.is_pinned_or_breaking(story)
    and not @was_forced_out(slot)
}

// Whether a slot had a UK story that had finished its stay, and that neither an editor nor other
// news moved. It may be breaking.
pub fn Change.was_free_to_lead(self, slot: Slot) -> Bool {
  @before.get(slot) is some((story, since))
    and @record.section(story) == "uk"
    and @record.now - since >= @policy.stay
    and not @record.pinned_to.has(story)
    and not @was_forced_out(slot)
}

// How many other stories in that section of a page have the story's topic, and are pinned, are
// breaking or score as well as it does.
pub fn Change.ahead_on_topic(self, page: Showing, story: Str, slot: Slot) -> Int {
  slots_in(section_name(slot)).count(
    other => story_in(page, other) is some(holder)
      and holder != story
      and @record.topic(holder) == @record.topic(story)
      and (@record.is_pinned_or_breaking(holder) or @score(holder) >= @score(story))
  )
}
