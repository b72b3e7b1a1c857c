// The next page while it's being made up. A Draft keeps the editors' rules whatever is done to it,
// so the choice of stories in placer.stet can be changed without putting them at risk.
import ./desk { Desk }
import ./layout { Slot, lead, section_of }
import ./page { Arrival, Departure, Occupant, Page, Placement }
import ./refresh { Refresh }
import ./rules

pub type Draft { pub readonly refresh: Refresh, pub readonly placement: Placement }
  claim rules.keeps_nations_apart(@refresh.before, @refresh.desk)
  claim rules.shows_nothing_withdrawn(@refresh, @placement)
  claim rules.obeys_pins(@refresh, @placement)
  claim rules.keeps_to_sections(@refresh, @placement)
  claim rules.keeps_topic_limits(@refresh, @placement)
  claim rules.keeps_stays(@refresh, @placement)
  claim rules.keeps_max_age(@refresh, @placement)
  claim rules.shows_breaking_news(@refresh, @placement)
  claim rules.holds_breaking_news(@refresh, @placement)
  claim rules.puts_breaking_news_highest(@refresh, @placement)
  claim rules.explains_departures(@refresh, @placement)
  claim rules.explains_arrivals(@refresh, @placement)

// Starts from the page before, and makes the moves that editors, breaking news and age demand.
pub fn Draft.start(refresh: Refresh) -> Draft {
  proved require rules.keeps_nations_apart(refresh.before, refresh.desk)
  claim identical(result.refresh, refresh), is_uncontested(refresh, result.placement)

  var placement = edited(refresh)

  // Breaking news replaces only older news, so a story that's replaced still has its turn to come.
  latest_first = refresh.desk.broke_at.keys().sorted_by(story => -break_time(refresh.desk, story))
  for index, story in latest_first {
    invariant every done in latest_first[..index] {
      rules.is_shown_if_breaking(refresh, placement, done)
    }

    invariant every waiting in latest_first[index..] {
      has_placed_no_older(refresh, placement, waiting)
    }

    break_in(refresh, edit placement, story)
  }

  drop_stale(refresh, edit placement)
  Draft { refresh, placement }
}

spec fn keeps_editors_rules(refresh: Refresh, next: Placement) -> Bool {
  rules.shows_nothing_withdrawn(refresh, next)
    and rules.obeys_pins(refresh, next)
    and rules.keeps_to_sections(refresh, next)
    and is_uncontested(refresh, next)
    and rules.keeps_stays(refresh, next)
    and rules.holds_breaking_news(refresh, next)
    and rules.puts_breaking_news_highest(refresh, next)
    and rules.explains_departures(refresh, next)
    and rules.explains_arrivals(refresh, next)
}

// No story has come to a slot for its score.
pub spec fn is_uncontested(refresh: Refresh, next: Placement) -> Bool {
  has_only_forced_arrivals(refresh, next) and has_no_lead_by_score(refresh, next)
}

spec fn has_only_forced_arrivals(refresh: Refresh, next: Placement) -> Bool {
  every slot: Slot {
    next.story_in(slot) is none
      or next.story_in(slot) == refresh.before.story_in(slot)
      or refresh.is_reserved(next, slot)
  }
}

spec fn has_no_lead_by_score(refresh: Refresh, next: Placement) -> Bool {
  not (next.story_in(lead) is some(story) and rules.is_new_lead_by_score(refresh, story))
}

// All the breaking news that has been placed so far is at least as recent as this story.
spec fn has_placed_no_older(refresh: Refresh, next: Placement, story: Str) -> Bool {
  every slot: Slot {
    if next.story_in(slot) is some(holder) and refresh.before.story_in(slot) != holder {
      refresh.desk.pins.has(slot) or rules.is_as_recent(refresh.desk, holder, story)
    }
  }
}

// The page before, with the withdrawals and pins carried out.
fn edited(refresh: Refresh) -> Placement {
  claim keeps_editors_rules(refresh, result)
  claim every slot: Slot {
    refresh.desk.pins.has(slot) or result.story_in(slot) == left_alone(refresh, slot)
  }

  var placement = Placement.keeping(refresh.before)
  for slot, occupant in refresh.before.occupants {
    invariant every other: Slot {
      placement.story_in(other)
        == if _rest.has(other) {
          refresh.before.story_in(other)
        } else {
          left_alone(refresh, other)
        }
    }

    invariant every other, was in refresh.before.occupants {
      _rest.has(other)
        or placement.departures.get(other) == editors_removal(refresh.desk, other, was.story)
    }

    invariant every other, _ in placement.departures { not _rest.has(other) }
    invariant rules.explains_arrivals(refresh, placement)

    if editors_removal(refresh.desk, slot, occupant.story) is some(reason) {
      placement.vacate(slot, reason)
    }
  }

  for slot, story in refresh.desk.pins {
    invariant every other: Slot {
      placement.story_in(other)
        == if refresh.desk.pins.get(other) is some(pinned) and not _rest.has(other) {
          pinned[..]
        } else {
          left_alone(refresh, other)
        }
    }

    invariant every other, was in refresh.before.occupants {
      placement.departures.get(other) == editors_removal(refresh.desk, other, was.story)
    }

    invariant rules.explains_arrivals(refresh, placement)

    if placement.slot_of(story) is none { placement.seat(slot, story, :pinned) }
  }

  placement
}

fn editors_removal(desk: Desk, slot: Slot, story: Str) -> Departure? {
  if desk.withdrawn.has(story) { return :withdrawn }
  if desk.pins.get(slot) == story { return none }
  if desk.is_pinned(story) { return :pinned_elsewhere }
  :lost_to_pin(try desk.pins.get(slot))
}

// The story that was in a slot, unless the editors have removed it.
spec fn left_alone(refresh: Refresh, slot: Slot) -> Str? {
  story = try refresh.before.story_in(slot)
  if editors_removal(refresh.desk, slot, story) is none { story } else { none }
}

fn break_in(refresh: Refresh, edit next: Placement, story: Str) {
  proved require rules.keeps_nations_apart(refresh.before, refresh.desk)
  proved require keeps_editors_rules(refresh, next), has_placed_no_older(refresh, next, story)
  claim keeps_editors_rules(refresh, next)
  claim rules.is_shown_if_breaking(refresh, next, story)
  claim every other, _ in refresh.desk.broke_at {
    if rules.is_as_recent(refresh.desk, other, story)
        and rules.is_shown_if_breaking(refresh, old next, other) {
      rules.is_shown_if_breaking(refresh, next, other)
    }
  }

  claim has_placed_no_older(refresh, next, story)

  to = breaking_slot(refresh, next, story) else return
  spec earlier = next
  if next.slot_of(story) is some(from) { next.vacate(from, :rose_as_breaking) }
  next.vacate(to, :lost_to_breaking(story))
  next.seat(to, story, :breaking)
  proof breaking_in_keeps_rules(refresh, earlier, next, story, to)
}

// The story may take `to`. Either that isn't reserved, or it has the oldest news in a full section.
spec fn may_take(refresh: Refresh, next: Placement, story: Str, to: Slot) -> Bool {
  desk = refresh.desk
  desk.is_live(story)
    and desk.is_breaking(story, refresh.now)
    and desk.stories.get(story)?.section == section_of(to)
    and (if next.slot_of(story) is some(from) {
      refresh.before.story_in(from) == story and rules.may_rise(refresh, story, from, to)
    } else {
      true
    })
    and (not refresh.is_reserved(next, to)
      or (next.slot_of(story) is none
        and is_oldest_news(desk, next, to)
        and next.story_in(to) is some(oldest)
        and rules.is_newer(desk, story, oldest)))
}

// The slot has no pin, and each other of its section has a pin, or news that's to go after its own.
spec fn is_oldest_news(desk: Desk, next: Placement, slot: Slot) -> Bool {
  not desk.pins.has(slot) and next.story_in(slot) is some(oldest) and every other: Slot {
    section_of(other) != section_of(slot)
      or desk.pins.has(other)
      or (next.story_in(other) is some(holder)
        and (rules.is_newer(desk, holder, oldest)
          or (rules.is_as_recent(desk, holder, oldest) and other <= slot)))
  }
}

proof fn breaking_in_keeps_rules(
  refresh: Refresh,
  earlier: Placement,
  next: Placement,
  story: Str,
  to: Slot,
) {
  require rules.keeps_nations_apart(refresh.before, refresh.desk)
  require rules.shows_nothing_withdrawn(refresh, earlier), rules.obeys_pins(refresh, earlier)
  require rules.keeps_stays(refresh, earlier), rules.holds_breaking_news(refresh, earlier)
  require has_placed_no_older(refresh, earlier, story), may_take(refresh, earlier, story, to)
  require every slot: Slot {
    next.story_in(slot)
      == if slot == to {
        story
      } else if earlier.story_in(slot) == story {
        none
      } else {
        earlier.story_in(slot)
      }
  }

  claim rules.keeps_stays(refresh, next), rules.holds_breaking_news(refresh, next)
  claim if has_no_lead_by_score(refresh, earlier) { has_no_lead_by_score(refresh, next) }

  // If the story has no slot, it has lost any that it had.
  prove every slot: Slot {
    if refresh.before.story_in(slot) == story and earlier.slot_of(story) is none {
      rules.has_lost_slot(refresh, earlier, story, slot, to)
    }
  }

  // A story that it replaces had that slot before this refresh, since none that has come is older.
  prove if refresh.is_reserved(earlier, to) {
    earlier.story_in(to) is some(oldest)
      and refresh.before.story_in(to) == oldest
      and rules.may_replace(refresh, next, story, oldest, to)
  }

  // The earlier replacements are still allowed.
  prove every slot, occupant in refresh.before.occupants {
    if earlier.story_in(slot) is some(rival)
        and refresh.desk.is_breaking(occupant.story, refresh.now)
        and rules.may_replace(refresh, earlier, rival, occupant.story, slot) {
      next.story_in(slot) == rival and rules.may_replace(refresh, next, rival, occupant.story, slot)
    }
  }
}

// Where a breaking story should move to, which is the highest slot of its section that isn't
// reserved. If they all are, one that has no slot may replace older news. One that's already on the
// page rises only in the minute when it breaks, so it doesn't creep up as other news cools.
fn breaking_slot(refresh: Refresh, next: Placement, story: Str) -> Slot? {
  claim if result is none { rules.is_shown_if_breaking(refresh, next, story) }
  claim if result is some(to) { may_take(refresh, next, story, to) }

  desk = refresh.desk
  if not desk.is_live(story) or not desk.is_breaking(story, refresh.now) { return none }
  section = desk.story(story).section
  highest = layout.slots.first_where(
    slot => section_of(slot) == section and not refresh.is_reserved(next, slot)
  )
  from = next.slot_of(story) else return highest else slot_to_replace(desk, next, story)
  to = try highest
  has_just_broken = desk.broke_at.get(story) == refresh.now
  is_unmoved = refresh.before.story_in(from) == story and not desk.pins.has(from)
  if has_just_broken and is_unmoved and section_of(from) == section and to < from {
    to
  } else {
    none
  }
}

// The slot of the oldest unpinned news in a section that's all reserved, if the story is newer. Of
// two that broke in the same minute, the one lower on the page goes.
fn slot_to_replace(desk: Desk, next: Placement, story: Str) -> Slot? {
  proved require every slot: Slot {
    if desk.stories.get(story)?.section == section_of(slot) and not desk.pins.has(slot) {
      next.story_in(slot) is some(holder) and desk.broke_at.has(holder)
    }
  }

  claim if result is some(slot) {
    desk.stories.get(story)?.section == section_of(slot)
      and is_oldest_news(desk, next, slot)
      and next.story_in(slot) is some(oldest)
      and rules.is_newer(desk, story, oldest)
  } else {
    every slot: Slot {
      if desk.stories.get(story)?.section == section_of(slot) and not desk.pins.has(slot) {
        next.story_in(slot) is some(holder) and rules.is_as_recent(desk, holder, story)
      }
    }
  }

  unpinned = desk.story(story).section.slots().filter(slot => not desk.pins.has(slot))
  prove every slot: Slot {
    if desk.stories.get(story)?.section == section_of(slot) and not desk.pins.has(slot) {
      unpinned.has(slot)
    }
  }

  oldest = try unpinned.min_by(slot => (break_time_in(desk, next, slot), -slot))
  prove every slot in unpinned {
    break_time_in(desk, next, oldest) <= break_time_in(desk, next, slot)
  }

  prove every slot in unpinned {
    break_time_in(desk, next, oldest) < break_time_in(desk, next, slot) or slot <= oldest
  }

  if break_time_in(desk, next, oldest) < break_time(desk, story) { oldest } else { none }
}

fn break_time(desk: Desk, story: Str) -> Int {
  desk.broke_at.get(story) else panic("the story has broken")
}

fn break_time_in(desk: Desk, next: Placement, slot: Slot) -> Int {
  break_time(desk, next.story_in(slot) else panic("the slot has breaking news"))
}

// Only an editor or breaking news can cut a stay short, so a stale story finishes its stay first.
fn drop_stale(refresh: Refresh, edit next: Placement) {
  proved require keeps_editors_rules(refresh, next), rules.shows_breaking_news(refresh, next)
  claim keeps_editors_rules(refresh, next), rules.shows_breaking_news(refresh, next)
  claim rules.keeps_max_age(refresh, next)

  for slot, Occupant { story, since } in refresh.before.occupants {
    invariant keeps_editors_rules(refresh, next), rules.shows_breaking_news(refresh, next)
    invariant every other, was in refresh.before.occupants {
      _rest.has(other)
        or next.story_in(other) != was.story
        or not rules.is_too_old(refresh, was.story)
        or refresh.now < was.since + refresh.stay
    }

    if next.story_in(slot) == story
        and refresh.now >= since + refresh.stay
        and refresh.is_stale(story) {
      next.vacate(slot, :too_old(refresh.desk.age(story, refresh.now)))
    }
  }
}

// Whether scores may decide who has this slot. A story that has only just been given it is at the
// start of its stay.
pub fn Draft.is_open(self, slot: Slot) -> Bool {
  @placement.story_in(slot) is none
    or (@has_finished_stay(slot) and not @refresh.is_reserved(@placement, slot))
}

// Whether a slot has a story that may leave it for the lead. That includes breaking news, whose
// slot isn't open to other stories.
pub fn Draft.is_free_to_rise(self, slot: Slot) -> Bool {
  @has_finished_stay(slot) and not @refresh.desk.pins.has(slot)
}

fn Draft.has_finished_stay(self, slot: Slot) -> Bool {
  @refresh.before.occupants.get(slot) is some(occupant)
    and @placement.story_in(slot) == occupant.story
    and @refresh.now >= occupant.since + @refresh.stay
}

// Whether a story is off the page, and may come on to it for its score.
pub fn Draft.is_waiting(self, story: Str) -> Bool {
  @refresh.desk.is_live(story)
    and @placement.slot_of(story) is none
    and not @refresh.is_stale(story)
}

// The other slots of this one's section that have the story's topic in them.
pub fn Draft.topic_slots(self, story: Str, slot: Slot) -> List<Slot> {
  claim every other: Slot {
    result.has(other) == rules.shares_topic(@refresh.desk, @placement, story, slot, other)
  }

  claim result.size < 2 or result[0] < result[1]
  claim result.size < 3 or result[1] < result[2]

  desk = @refresh.desk
  section_of(slot)
    .slots()
    .filter(
      other => other != slot
        and @placement.story_in(other) is some(holder)
        and desk.story(holder).topic == desk.story(story).topic
    )
}

// Whether a waiting story could take this slot without its topic being over the limit.
pub fn Draft.fits_topic_limit(self, story: Str, slot: Slot) -> Bool {
  claim result == rules.has_room(@refresh.desk, @placement, story, slot)

  others = @topic_slots(story, slot)
  prove if others.size > 0 {
    rules.shares_topic(@refresh.desk, @placement, story, slot, others[0])
  }

  prove if others.size > 1 {
    others[0] != others[1] and rules.shares_topic(@refresh.desk, @placement, story, slot, others[1])
  }

  others.size < section_of(slot).topic_limit
}

pub fn Draft.release(edit self, slot: Slot, reason: Departure) {
  proved require @is_open(slot) and reason is :over_topic_limit | :pin_ended | :outscored_by(_)
  claim identical(@refresh, old @refresh)
  claim every other: Slot {
    @placement.story_in(other)
      == if other == slot { none } else { (old @placement).story_in(other) }
  }

  claim every story: Text {
    if (old @placement).slot_of(story) is none { @placement.slot_of(story) is none }
  }

  @placement.vacate(slot, reason)
}

// Gives a slot to a story for its score.
pub fn Draft.award(edit self, slot: Slot, story: Str) {
  proved require @is_open(slot) and @is_waiting(story)
  proved require @refresh.desk.stories.get(story)?.section == section_of(slot)
  proved require rules.has_room(@refresh.desk, @placement, story, slot)
  claim identical(@refresh, old @refresh)
  claim every other: Slot {
    @placement.story_in(other)
      == if other == slot { story } else { (old @placement).story_in(other) }
  }

  spec earlier = @placement
  win(edit @placement, slot, story)
  proof rules.newcomer_with_room_keeps_limits(@refresh, earlier, @placement, story, slot)
}

// Moves a UK story up to the lead for its score.
pub fn Draft.promote(edit self, from: Slot) {
  proved require from != lead and @is_free_to_rise(from) and @is_open(lead)
  proved require @placement.story_in(from) is some(story)
    and @refresh.desk.stories.get(story)?.section == :uk
  claim identical(@refresh, old @refresh)
  claim page.has_risen_to_lead(old @placement, @placement, from)

  spec earlier = @placement
  story: Text = @placement.story_in(from) else panic("the slot has a story")
  @placement.vacate(from, :rose_to_lead)
  win(edit @placement, lead, story)
  if @refresh.desk.is_breaking(story, @refresh.now) {
    @placement.set_arrival(lead, :led_as_breaking)
  }

  proof rules.rise_keeps_limits(@refresh, earlier, @placement, from)
  proof rules.rise_holds_breaking_news(@refresh, earlier, @placement, from)
}

// Whether a slot has a story that may overtake or be overtaken. Readers haven't yet seen one that
// has only just come to its slot, so it has no stay there to finish.
pub fn Draft.is_movable(self, slot: Slot) -> Bool {
  claim result
    == (@placement.story_in(slot) is some(story) and rules.is_movable(@refresh, slot, story))

  story = @placement.story_in(slot) else return false
  slot != lead
    and not @refresh.is_reserved(@placement, slot)
    and (@refresh.before.story_in(slot) != story or @is_open(slot))
}

// Whether a slot is empty, or has a story of its own section.
pub spec fn Draft.is_at_home(self, slot: Slot) -> Bool {
  match @placement.story_in(slot) {
    some(story) => @refresh.desk.stories.get(story)?.section == section_of(slot)
    none => true
  }
}

// Lets the story in `lower` overtake the one in `upper` for its score.
pub fn Draft.swap(edit self, upper: Slot, lower: Slot) {
  proved require @refresh.has_overtaking
    and upper < lower
    and section_of(upper) == section_of(lower)
  proved require @is_movable(upper) and @is_movable(lower)
  proved require @is_at_home(upper) and @is_at_home(lower)
  claim identical(@refresh, old @refresh)
  claim every other: Slot {
    @placement.story_in(other) == (old @placement).story_in(page.swapped_with(other, upper, lower))
  }

  claim every other: Slot { @is_movable(other) == (old self).is_movable(other) }
  claim every story: Text {
    rules.section_with(@placement, story) == rules.section_with(old @placement, story)
  }

  claim if rules.fills_gaps(@refresh, old @placement) { rules.fills_gaps(@refresh, @placement) }

  spec earlier = @placement
  @placement.swap(upper, lower)
  proof rules.swap_adds_no_topic(@refresh, earlier, @placement, upper, lower)
  proof rules.swap_keeps_limits(@refresh, earlier, @placement, upper, lower)
  proof rules.swap_holds_breaking_news(@refresh, earlier, @placement, upper, lower)
  prove rules.keeps_stays(@refresh, earlier)
  prove every slot, occupant in @refresh.before.occupants {
    if (slot == upper or slot == lower) and @placement.story_in(slot) == occupant.story {
      @refresh.now >= occupant.since + @refresh.stay
    }
  }
}

fn win(edit next: Placement, slot: Slot, story: Str) {
  proved require next.slot_of(story) is none

  arrival: Arrival = match next.story_in(slot) {
    some(rival) => :outscored(rival)
    none => :filled_gap
  }

  next.vacate(slot, :outscored_by(story))
  next.seat(slot, story, arrival)
}
