// The new placement. It starts from the page before, and moves a story only for a reason. `place`
// goes through the steps in README.md, whose code is in demands.stet and in these parts.
part placer/contest, placer/clearing, placer/lead, placer/filling, placer/overtaking
part proofs/lead, proofs/overtaking

import ./demands
import ./desk { Desk }
import ./draft { Draft }
import ./events { Minute }
import ./layout { Slot, lead, section_of }
import ./page { Page, Placement }
import ./python { Score }
import ./refresh { MaxAge, Refresh, Stay }
import ./rules

// How far a story has to outscore another to take its slot, as a percentage.
pub type Margin = u16

pub const default_stay: Stay = 30
pub const default_margin: Margin = 15

// Without `overtake`, no story overtakes another. Without `max_age`, none goes stale.
pub data Policy {
  stay: Stay = default_stay,
  margin: Margin = default_margin,
  overtake: Margin? = none,
  max_age: MaxAge? = none,
}

// The refresh that claims judge a page by. `place` makes its own, so that one slip can't change
// both.
pub spec fn Policy.refresh(self, before: Page, desk: Desk, now: Minute) -> Refresh {
  Refresh {
    before,
    desk,
    now,
    stay: @stay,
    has_overtaking: @overtake is not none,
    max_age: @max_age,
  }
}

// `scores` needs an entry for every live story.
pub fn place(
  before: Page,
  desk: Desk,
  scores: Map<Text, Score>,
  now: Minute,
  policy: Policy,
) -> Placement {
  proved require rules.keeps_nations_apart(before, desk)
  spec refresh = policy.refresh(before, desk, now)
  claim rules.keeps_all(refresh, result)

  // The rest are about the page that goes live, and don't use the Draft's rules.
  claim rules.keeps_nations_apart(before.after(result, now), desk)

  // No reader sees a withdrawn story.
  claim every _, occupant in before.after(result, now).occupants {
    not desk.withdrawn.has(occupant.story)
  }

  // No breaking news is missing from a page that has a slot for it, however long the page is live.
  claim every minute: Minute {
    if minute >= now {
      rules.keeps_no_news_waiting(before.after(result, now), desk, minute)
    }
  } by {
    rules.no_news_waits_later(refresh, result, before.after(result, now))
  }

  // Breaking news that no editor has touched leaves its slot only to take the lead, or for newer
  // news in a full section.
  claim rules.drops_no_news_needlessly(refresh, before.after(result, now)) by {
    rules.dropped_news_has_cause(refresh, result, before.after(result, now))
  }

  // When nothing is pinned, and any breaking news broke earlier and is on the page already, nothing
  // but a withdrawal can move a story during its stay, or restart its clock.
  claim if rules.is_quiet(refresh) {
    every slot, occupant in before.occupants {
      if now - occupant.since < policy.stay and not desk.withdrawn.has(occupant.story) {
        before.after(result, now).occupants.get(slot) == occupant
      }
    }
  } by {
    rules.quiet_refresh_keeps_stays(refresh, result)
  }

  // Without a new pin or breaking news, no scores can put a topic over its limit.
  claim if rules.has_no_new_demands(refresh) and rules.is_varied(before, desk) {
    rules.is_varied(before.after(result, now), desk)
  } by {
    rules.scores_keep_a_page_varied(refresh, result, before.after(result, now))
  }

  // Readers see a story past the maximum age only for a pin, for breaking news, or for the rest of
  // a stay that had already begun.
  claim if policy.max_age is some(limit) {
    every slot, occupant in before.after(result, now).occupants {
      (desk.published_at.get(occupant.story) is some(at) and now - at < limit)
        or desk.pins.get(slot) == occupant.story
        or desk.is_breaking(occupant.story, now)
        or (before.occupants.get(slot) == occupant and now - occupant.since < policy.stay)
    }
  } by {
    rules.old_story_has_cause(refresh, result, before.after(result, now))
  }

  // No story is made the lead above a better one that could have led.
  claim rules.leads_with_the_best(refresh, before.after(result, now), scores)

  // With overtaking, no strong story is left below a weak one if both were free to move.
  claim if policy.overtake is some(percent) {
    rules.is_in_order(refresh, before.after(result, now), scores, percent)
  }

  // Steps 1 to 3 are the moves that editors, breaking news and age demand.
  var next = Draft.start(Refresh {
    before,
    desk,
    now,
    stay: policy.stay,
    has_overtaking: policy.overtake is not none,
    max_age: policy.max_age,
  })

  contest = Contest { scores, margin: policy.margin }
  ranked = contest.ranked(desk)
  clear_ended_pins(edit next)              // Step 4
  trim_topics(edit next, contest, ranked)  // Step 5
  choose_lead(edit next, contest, ranked)  // Step 6
  fill_slots(edit next, contest, ranked)   // Step 7
  spec placed = next
  if policy.overtake is some(percent) {
    put_in_order(edit next, scores, percent)  // Step 8
    proof settled_page_is_in_order(next, before.after(next.placement, now), scores, percent)
  }

  proof best_lead_goes_live(placed, next.placement, before.after(next.placement, now), contest)
  next.placement
}
