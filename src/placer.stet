// The new placement. It starts from the page before, and moves a story only for a reason.
part proofs/lead

import ./demands
import ./desk { Desk }
import ./draft { Draft }
import ./events { Minute }
import ./layout { Slot, lead, section_of }
import ./page { Page, Placement }
import ./python { Score }
import ./refresh { MaxAge, Refresh, Stay }
import ./rules

// How far a story has to outscore another to take its slot, as a percentage.
pub type Margin = u16

pub const default_stay: Stay = 30
pub const default_margin: Margin = 15

// Without `overtake`, no story overtakes another. Without `max_age`, none goes stale.
pub data Policy {
  stay: Stay = default_stay,
  margin: Margin = default_margin,
  overtake: Margin? = none,
  max_age: MaxAge? = none,
}

// The refresh that claims judge a page by. `place` makes its own, so that one slip can't change
// both.
pub spec fn Policy.refresh(self, before: Page, desk: Desk, now: Minute) -> Refresh {
  Refresh {
    before,
    desk,
    now,
    stay: @stay,
    has_overtaking: @overtake is not none,
    max_age: @max_age,
  }
}

// `scores` needs an entry for every live story.
pub fn place(
  before: Page,
  desk: Desk,
  scores: Map<Text, Score>,
  now: Minute,
  policy: Policy,
) -> Placement {
  proved require rules.keeps_nations_apart(before, desk)
  spec refresh = policy.refresh(before, desk, now)
  claim rules.keeps_all(refresh, result)

  // The rest are about the page that goes live, and don't use the Draft's rules.
  claim rules.keeps_nations_apart(before.after(result, now), desk)

  // No reader sees a withdrawn story.
  claim every _, occupant in before.after(result, now).occupants {
    not desk.withdrawn.has(occupant.story)
  }

  // No breaking news is missing from a page that has a slot for it, however long the page is live.
  claim every minute: Minute {
    if minute >= now {
      rules.keeps_no_news_waiting(before.after(result, now), desk, minute)
    }
  }

  // Breaking news that no editor has touched leaves its slot only to take the lead, or for newer
  // news in a full section.
  claim rules.drops_no_news_needlessly(refresh, before.after(result, now))

  // When nothing is pinned, and any breaking news broke earlier and is on the page already, nothing
  // but a withdrawal can move a story during its stay, or restart its clock.
  claim if rules.is_quiet(refresh) {
    every slot, occupant in before.occupants {
      if now - occupant.since < policy.stay and not desk.withdrawn.has(occupant.story) {
        before.after(result, now).occupants.get(slot) == occupant
      }
    }
  } by {
    rules.quiet_refresh_keeps_stays(refresh, result)
  }

  // Without a new pin or breaking news, no scores can put a topic over its limit.
  claim if rules.has_no_new_demands(refresh) and rules.is_varied(before, desk) {
    rules.is_varied(before.after(result, now), desk)
  } by {
    rules.scores_keep_a_page_varied(refresh, result, before.after(result, now))
  }

  // Readers see a story past the maximum age only for a pin, for breaking news, or for the rest of
  // a stay that had already begun.
  claim if policy.max_age is some(limit) {
    every slot, occupant in before.after(result, now).occupants {
      (desk.published_at.get(occupant.story) is some(at) and now - at < limit)
        or desk.pins.get(slot) == occupant.story
        or desk.is_breaking(occupant.story, now)
        or (before.occupants.get(slot) == occupant and now - occupant.since < policy.stay)
    }
  } by {
    rules.old_story_has_cause(refresh, result, before.after(result, now))
  }

  // No story is made the lead above a better one that could have led.
  claim rules.leads_with_the_best(refresh, before.after(result, now), scores)

  // With overtaking, no strong story is left below a weak one if both were free to move.
  claim if policy.overtake is some(percent) {
    rules.is_in_order(refresh, before.after(result, now), scores, percent)
  }

  has_overtaking = policy.overtake is not none
  var next = Draft.start(Refresh {
    before,
    desk,
    now,
    stay: policy.stay,
    has_overtaking,
    max_age: policy.max_age,
  })

  contest = Contest { scores, margin: policy.margin }
  compete(edit next, contest)
  spec placed = next
  if policy.overtake is some(percent) {
    put_in_order(edit next, scores, percent)
    proof settled_page_is_in_order(next, before.after(next.placement, now), scores, percent)
  }

  proof best_lead_goes_live(placed, next.placement, before.after(next.placement, now), contest)
  next.placement
}

// Lets the scores decide the slots that are open.
fn compete(edit next: Draft, contest: Contest) {
  proved require demands.is_uncontested(next.refresh, next.placement)
  claim has_best_lead(next, contest)
  claim identical(next.refresh, old next.refresh)
  claim rules.fills_gaps(next.refresh, next.placement)
  claim every slot: Slot { is_at_home_if_open(next, slot) }

  ranked = contest.ranked(next.refresh.desk)
  for index, slot in layout.slots {
    invariant every done in layout.slots[..index] { is_at_home_if_open(next, done) }
    invariant demands.is_uncontested(next.refresh, next.placement)

    drop_if_in_wrong_section(edit next, slot)
  }

  for story in reverse ranked {
    invariant every slot: Slot { is_at_home_if_open(next, slot) }
    invariant demands.is_uncontested(next.refresh, next.placement)

    drop_if_surplus(edit next, contest, story)
  }

  choose_lead(edit next, contest, ranked)
  for index, story in ranked {
    invariant every slot: Slot { is_at_home_if_open(next, slot) }
    invariant every done in ranked[..index] {
      rules.has_no_gap_for(next.refresh, next.placement, done)
    }

    invariant has_best_lead(next, contest)
    invariant every later in index..ranked.size { is_no_threat(next, contest, ranked[later]) }

    offer_a_slot(edit next, contest, story)
  }
}

// A story that scores could displace is in its own section, so that's where it would wait.
spec fn is_at_home_if_open(next: Draft, slot: Slot) -> Bool {
  not next.is_open(slot) or next.is_at_home(slot)
}

fn score_of(scores: Map<Text, Score>, story: Str) -> Int {
  scores.get(story) else panic("a live story has a score")
}

// Whether a story outscores its rival by more than the percentage.
fn outscores(scores: Map<Text, Score>, story: Str, rival: Str, percent: Margin) -> Bool {
  score_of(scores, story) * 100 > score_of(scores, rival) * (100 + Int(percent))
}

// The scores, and the margin by which a story has to win a slot. That's always `--margin`.
type Contest { scores: read Map<Text, Score>, margin: Margin }

fn Contest.score(self, story: Str) -> Int { score_of(@scores, story) }

// The live stories, best first. Of two with the same score, the one published first is better.
fn Contest.ranked(self, desk: Desk) -> List<Text> {
  claim every story, _ in desk.stories { desk.withdrawn.has(story) or result.has(story) }
  claim is_ranked(self, result)

  desk.stories.keys().filter(story => desk.is_live(story)).sorted_by(story => -@score(story))
}

// Whether a story is good enough for a slot that `holder` is in. Any story beats a gap.
fn Contest.beats(self, story: Str, holder: Str?) -> Bool {
  rival = holder else return true
  outscores(@scores, story, rival, @margin)
}

// Orders slots from the cheapest to give away: gaps from the top down, and then stories from the
// lowest score up. Of two with the same score, the one lower on the page goes first.
fn Contest.cost(self, placement: Placement, slot: Slot) -> (Int, Int) {
  if placement.story_in(slot) is some(story) { (@score(story), -slot) } else { (-1, slot) }
}

// Whether pins, breaking news and stories that score as well use up the topic's limit. A weaker
// story doesn't count, even during its stay, or the lead might go to make room for it.
fn is_surplus(next: Draft, contest: Contest, story: Str, slot: Slot) -> Bool {
  ahead = next.topic_slots(story, slot).count(
    other => next.refresh.is_reserved(next.placement, other)
      or (next.placement.story_in(other) is some(holder)
        and contest.score(holder) >= contest.score(story))
  )
  ahead >= section_of(slot).topic_limit
}

// Pins and breaking news can put a topic over its limit. That's put right as stays end.
fn drop_if_surplus(edit next: Draft, contest: Contest, story: Str) {
  slot = next.placement.slot_of(story) else return
  if next.is_open(slot) and is_surplus(next, contest, story, slot) {
    next.release(slot, :over_topic_limit)
  }
}

// A nation's story has a UK slot only for as long as its pin and its stay last.
fn drop_if_in_wrong_section(edit next: Draft, slot: Slot) {
  story = next.placement.story_in(slot) else return
  if next.is_open(slot) and section_of(slot) != next.refresh.desk.story(story).section {
    next.release(slot, :pin_ended)
  }
}

// The slot that a waiting story's topic would give up for it to lead. There's one only if the topic
// is just at its limit below the lead, and the story beats one that scores may displace.
fn slot_to_give_up(next: Draft, contest: Contest, story: Str) -> Slot? {
  claim if result is some(slot) {
    has_topic_below_lead(next, story, slot)
      and could_win(next, contest, story, slot)
      and every a: Slot {
        every b: Slot {
          if has_topic_below_lead(next, story, a) and has_topic_below_lead(next, story, b) {
            a == b or a == slot or b == slot
          }
        }
      }
  } else {
    rules.has_room(next.refresh.desk, next.placement, story, lead)
      or is_barred(next, contest, story)
  }

  taken = next.topic_slots(story, lead)
  proof third_slot_bars(next, contest, story, taken)
  if taken.size != section_of(lead).topic_limit { return none }
  beaten =
    taken.filter(slot => next.is_open(slot) and contest.beats(story, next.placement.story_in(slot)))
  prove every slot in taken { beaten.has(slot) == could_win(next, contest, story, slot) }
  prove every slot: Slot {
    if has_topic_below_lead(next, story, slot) and could_win(next, contest, story, slot) {
      beaten.has(slot)
    }
  }

  beaten.min_by(slot => contest.cost(next.placement, slot))
}

fn could_lead(next: Draft, contest: Contest, story: Str) -> Bool {
  claim if result {
    is_uk(next, story) and match next.placement.slot_of(story) {
      some(slot) => next.is_free_to_rise(slot)
      none => is_waiting(next, story)
    }
  } else {
    cannot_lead(next, contest, story)
  }

  if next.refresh.desk.story(story).section != :uk { return false }
  match next.placement.slot_of(story) {
    some(slot) => next.is_free_to_rise(slot)
    none => next.is_waiting(story)
      and (next.fits_topic_limit(story, lead) or slot_to_give_up(next, contest, story) is not none)
  }
}

// Overtaking aside, the lead is the one slot that a story may move to for its score.
fn choose_lead(edit next: Draft, contest: Contest, ranked: [Text]) {
  proved require demands.is_uncontested(next.refresh, next.placement), is_ranked(contest, ranked)
  proved require every story, _ in next.refresh.desk.stories {
    next.refresh.desk.withdrawn.has(story) or ranked.has(story)
  }

  proved require every slot: Slot { is_at_home_if_open(next, slot) }
  claim identical(next.refresh, old next.refresh)
  claim every slot: Slot { is_at_home_if_open(next, slot) }
  claim has_best_lead(next, contest), every story in ranked { is_no_threat(next, contest, story) }

  if not next.is_open(lead) { return }
  prove every story in ranked {
    if cannot_lead(next, contest, story) { is_no_threat(next, contest, story) }
  } by {
    barred_story_is_no_threat(next, contest, story)
  }

  best = ranked.first_where(story => could_lead(next, contest, story)) else return
  prove every story in ranked {
    points(contest, story) <= points(contest, best) or cannot_lead(next, contest, story)
  }

  if not contest.beats(best, next.placement.story_in(lead)) { return }
  spec earlier = next
  match next.placement.slot_of(best) {
    some(slot) => {
      next.promote(slot)
      proof winner_is_best(earlier, next, contest, best, slot)
    }
    none => {
      given_up = slot_to_give_up(next, contest, best)
      if given_up is some(slot) { next.release(slot, :outscored_by(best)) }
      next.award(lead, best)
      proof winner_is_best(earlier, next, contest, best, given_up)
    }
  }
}

// A waiting story takes the weakest slot that it may have, so that no other story has to move.
fn offer_a_slot(edit next: Draft, contest: Contest, story: Str) {
  proved require every slot: Slot { is_at_home_if_open(next, slot) }
  claim identical(next.refresh, old next.refresh)
  claim every slot: Slot { is_at_home_if_open(next, slot) }
  claim keeps_best_lead(old next, next, contest, story)
  claim rules.has_no_gap_for(next.refresh, next.placement, story)
  claim every other: Text {
    if rules.has_no_gap_for(next.refresh, old next.placement, other) {
      rules.has_no_gap_for(next.refresh, next.placement, other)
    }
  }

  if not next.is_waiting(story) { return }
  section = next.refresh.desk.story(story).section
  choices =
    section.slots().filter(slot => next.is_open(slot) and next.fits_topic_limit(story, slot))
  prove every slot: Slot {
    if section_of(slot) == section
        and next.placement.story_in(slot) is none
        and rules.has_room(next.refresh.desk, next.placement, story, slot) {
      choices.has(slot)
    }
  }

  weakest = choices.min_by(slot => contest.cost(next.placement, slot)) else return
  prove if next.placement.story_in(weakest) is not none {
    every slot in choices { next.placement.story_in(slot) is not none }
  }

  if not contest.beats(story, next.placement.story_in(weakest)) { return }
  spec earlier = next
  next.award(weakest, story)
  proof rules.newcomer_opens_no_gap(next.refresh, earlier.placement, next.placement, story, weakest)
  proof newcomer_is_no_rival(earlier, next, contest, story, weakest)
}

// Goes once down each section, and lets strong stories overtake weak ones.
fn put_in_order(edit next: Draft, scores: Map<Text, Score>, percent: Margin) {
  proved require next.refresh.has_overtaking and rules.fills_gaps(next.refresh, next.placement)
  proved require every slot: Slot { is_at_home_if_open(next, slot) }
  claim identical(next.refresh, old next.refresh)
  claim rules.fills_gaps(next.refresh, next.placement)
  claim rules.only_reorders(next.refresh, old next.placement, next.placement)
  claim every slot: Slot { is_settled(next, scores, percent, slot) }

  for index, slot in layout.slots {
    invariant identical(next.refresh, old next.refresh)
    invariant rules.fills_gaps(next.refresh, next.placement)
    invariant rules.only_reorders(next.refresh, old next.placement, next.placement)
    invariant every other: Slot { is_at_home_if_open(next, other) }
    invariant every done: Slot { done >= index or is_settled(next, scores, percent, done) }

    if overtaker(next, scores, percent, slot) is some(lower) { next.swap(slot, lower) }
  }
}

// No story further down may overtake the one in `upper`.
spec fn is_settled(next: Draft, scores: Map<Text, Score>, percent: Margin, upper: Slot) -> Bool {
  every lower: Slot {
    if can_swap(next, upper, lower) { is_within(next, scores, upper, lower, percent) }
  }
}

proof fn settled_page_is_in_order(
  next: Draft,
  shown: Page,
  scores: Map<Text, Score>,
  percent: Margin,
) {
  require every slot: Slot { is_settled(next, scores, percent, slot) }
  require every slot: Slot { shown.story_in(slot) == next.placement.story_in(slot) }
  claim rules.is_in_order(next.refresh, shown, scores, percent)

  prove every slot, occupant in shown.occupants {
    next.is_movable(slot) == rules.is_movable(next.refresh, slot, occupant.story)
  }
}

spec fn can_swap(next: Draft, upper: Slot, lower: Slot) -> Bool {
  upper < lower
    and section_of(upper) == section_of(lower)
    and next.is_movable(upper)
    and next.is_movable(lower)
}

// The story in `other` doesn't outscore the one in `slot` by more than the percentage.
spec fn is_within(
  next: Draft,
  scores: Map<Text, Score>,
  slot: Slot,
  other: Slot,
  percent: Int,
) -> Bool {
  next.placement.story_in(slot) is some(story)
    and next.placement.story_in(other) is some(rival)
    and scores.get(story) is some(a)
    and scores.get(rival) is some(b)
    and Int(b) * 100 <= Int(a) * (100 + percent)
}

// The slot of the best movable story further down the section, if it may overtake the one in
// `upper`. Of two with the same score, the one higher on the page is better.
fn overtaker(next: Draft, scores: Map<Text, Score>, percent: Margin, upper: Slot) -> Slot? {
  claim if result is some(best) {
    can_swap(next, upper, best)
      and not is_within(next, scores, upper, best, percent)
      and is_within(next, scores, best, upper, 0)
      and every lower: Slot {
        if can_swap(next, upper, lower) { is_within(next, scores, best, lower, 0) }
      }
  } else {
    is_settled(next, scores, percent, upper)
  }

  if not next.is_movable(upper) { return none }
  below = section_of(upper).slots().filter(slot => slot > upper and next.is_movable(slot))
  prove every lower: Slot { can_swap(next, upper, lower) == below.has(lower) }
  best = try below.min_by(slot => (-score_of(scores, story_at(next, slot)), slot))
  prove every lower in below { is_within(next, scores, best, lower, 0) }
  if outscores(scores, story_at(next, best), story_at(next, upper), percent) { best } else { none }
}

fn story_at(next: Draft, slot: Slot) -> Str {
  next.placement.story_in(slot) else panic("the slot has a story")
}
