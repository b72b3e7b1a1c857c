// The next page while it's being made up. A Draft keeps the rules that its type claims whatever is
// done to it, so the choice of stories in placer.stet can be changed without putting them at risk.
import ./demands
import ./layout { Slot, lead, section_of }
import ./page { Arrival, Departure, Placement }
import ./refresh { Refresh }
import ./rules

pub type Draft { pub readonly refresh: Refresh, pub readonly placement: Placement }
  claim rules.keeps_nations_apart(@refresh.before, @refresh.desk)
  claim rules.shows_nothing_withdrawn(@refresh, @placement)
  claim rules.obeys_pins(@refresh, @placement)
  claim rules.keeps_to_sections(@refresh, @placement)
  claim rules.keeps_topic_limits(@refresh, @placement)
  claim rules.keeps_stays(@refresh, @placement)
  claim rules.keeps_max_age(@refresh, @placement)
  claim rules.shows_breaking_news(@refresh, @placement)
  claim rules.holds_breaking_news(@refresh, @placement)
  claim rules.puts_breaking_news_highest(@refresh, @placement)
  claim rules.explains_departures(@refresh, @placement)
  claim rules.explains_arrivals(@refresh, @placement)

// Starts from the page before, and makes the moves that editors, breaking news and age demand.
pub fn Draft.start(refresh: Refresh) -> Draft {
  proved require rules.keeps_nations_apart(refresh.before, refresh.desk)
  claim identical(result.refresh, refresh), demands.is_uncontested(refresh, result.placement)

  Draft { refresh, placement: demands.carry_out(refresh) }
}

// Whether scores may decide who has this slot. A story that has only just been given it is at the
// start of its stay.
pub fn Draft.is_open(self, slot: Slot) -> Bool {
  @placement.story_in(slot) is none
    or (@has_finished_stay(slot) and not @refresh.is_reserved(@placement, slot))
}

// Whether a slot has a story that may leave it for the lead. That includes breaking news, whose
// slot isn't open to other stories.
pub fn Draft.is_free_to_rise(self, slot: Slot) -> Bool {
  @has_finished_stay(slot) and not @refresh.desk.pins.has(slot)
}

fn Draft.has_finished_stay(self, slot: Slot) -> Bool {
  @refresh.before.occupants.get(slot) is some(occupant)
    and @placement.story_in(slot) == occupant.story
    and @refresh.now >= occupant.since + @refresh.stay
}

// Whether a story is off the page, and may come on to it for its score.
pub fn Draft.is_waiting(self, story: Str) -> Bool {
  @refresh.desk.is_live(story)
    and @placement.slot_of(story) is none
    and not @refresh.is_stale(story)
}

// The other slots of this one's section that have the story's topic in them.
pub fn Draft.topic_slots(self, story: Str, slot: Slot) -> List<Slot> {
  claim every other: Slot {
    result.has(other) == rules.shares_topic(@refresh.desk, @placement, story, slot, other)
  }

  claim result.size < 2 or result[0] < result[1]
  claim result.size < 3 or result[1] < result[2]

  desk = @refresh.desk
  section_of(slot)
    .slots()
    .filter(
      other => other != slot
        and @placement.story_in(other) is some(holder)
        and desk.story(holder).topic == desk.story(story).topic
    )
}

// Whether a waiting story could take this slot without its topic being over the limit.
pub fn Draft.fits_topic_limit(self, story: Str, slot: Slot) -> Bool {
  claim result == rules.has_room(@refresh.desk, @placement, story, slot)

  others = @topic_slots(story, slot)
  prove if others.size > 0 {
    rules.shares_topic(@refresh.desk, @placement, story, slot, others[0])
  }

  prove if others.size > 1 {
    others[0] != others[1] and rules.shares_topic(@refresh.desk, @placement, story, slot, others[1])
  }

  others.size < section_of(slot).topic_limit
}

pub fn Draft.release(edit self, slot: Slot, reason: Departure) {
  proved require @is_open(slot) and reason is :over_topic_limit | :pin_ended | :outscored_by(_)
  claim identical(@refresh, old @refresh)
  claim every other: Slot {
    @placement.story_in(other)
      == if other == slot { none } else { (old @placement).story_in(other) }
  }

  claim every story: Text {
    if (old @placement).slot_of(story) is none { @placement.slot_of(story) is none }
  }

  @placement.vacate(slot, reason)
}

// Gives a slot to a story for its score.
pub fn Draft.award(edit self, slot: Slot, story: Str) {
  proved require @is_open(slot) and @is_waiting(story)
  proved require @refresh.desk.stories.get(story)?.section == section_of(slot)
  proved require rules.has_room(@refresh.desk, @placement, story, slot)
  claim identical(@refresh, old @refresh)
  claim every other: Slot {
    @placement.story_in(other)
      == if other == slot { story } else { (old @placement).story_in(other) }
  }

  spec earlier = @placement
  win(edit @placement, slot, story)
  proof rules.newcomer_with_room_keeps_limits(@refresh, earlier, @placement, story, slot)
}

// Moves a UK story up to the lead for its score.
pub fn Draft.promote(edit self, from: Slot) {
  proved require from != lead and @is_free_to_rise(from) and @is_open(lead)
  proved require @placement.story_in(from) is some(story)
    and @refresh.desk.stories.get(story)?.section == :uk
  claim identical(@refresh, old @refresh)
  claim page.has_risen_to_lead(old @placement, @placement, from)

  spec earlier = @placement
  story: Text = @placement.story_in(from) else panic("the slot has a story")
  @placement.vacate(from, :rose_to_lead)
  win(edit @placement, lead, story)
  if @refresh.desk.is_breaking(story, @refresh.now) {
    @placement.set_arrival(lead, :led_as_breaking)
  }

  proof rules.rise_keeps_limits(@refresh, earlier, @placement, from)
  proof rules.rise_holds_breaking_news(@refresh, earlier, @placement, from)
}

// Whether a slot has a story that may overtake or be overtaken. Readers haven't yet seen one that
// has only just come to its slot, so it has no stay there to finish.
pub fn Draft.is_movable(self, slot: Slot) -> Bool {
  claim result
    == (@placement.story_in(slot) is some(story) and rules.is_movable(@refresh, slot, story))

  story = @placement.story_in(slot) else return false
  slot != lead
    and not @refresh.is_reserved(@placement, slot)
    and (@refresh.before.story_in(slot) != story or @is_open(slot))
}

// Whether a slot is empty, or has a story of its own section.
pub spec fn Draft.is_at_home(self, slot: Slot) -> Bool {
  match @placement.story_in(slot) {
    some(story) => @refresh.desk.stories.get(story)?.section == section_of(slot)
    none => true
  }
}

// Lets the story in `lower` overtake the one in `upper` for its score.
pub fn Draft.swap(edit self, upper: Slot, lower: Slot) {
  proved require @refresh.has_overtaking
    and upper < lower
    and section_of(upper) == section_of(lower)
  proved require @is_movable(upper) and @is_movable(lower)
  proved require @is_at_home(upper) and @is_at_home(lower)
  claim identical(@refresh, old @refresh)
  claim every other: Slot {
    @placement.story_in(other) == (old @placement).story_in(page.swapped_with(other, upper, lower))
  }

  claim every other: Slot { @is_movable(other) == (old self).is_movable(other) }
  claim every story: Text {
    rules.section_with(@placement, story) == rules.section_with(old @placement, story)
  }

  claim if rules.fills_gaps(@refresh, old @placement) { rules.fills_gaps(@refresh, @placement) }

  spec earlier = @placement
  @placement.swap(upper, lower)
  proof rules.swap_adds_no_topic(@refresh, earlier, @placement, upper, lower)
  proof rules.swap_keeps_limits(@refresh, earlier, @placement, upper, lower)
  proof rules.swap_holds_breaking_news(@refresh, earlier, @placement, upper, lower)
  prove rules.keeps_stays(@refresh, earlier)
  prove every slot, occupant in @refresh.before.occupants {
    if (slot == upper or slot == lower) and @placement.story_in(slot) == occupant.story {
      @refresh.now >= occupant.since + @refresh.stay
    }
  }
}

fn win(edit next: Placement, slot: Slot, story: Str) {
  proved require next.slot_of(story) is none

  arrival: Arrival = match next.story_in(slot) {
    some(rival) => :outscored(rival)
    none => :filled_gap
  }

  next.vacate(slot, :outscored_by(story))
  next.seat(slot, story, arrival)
}
