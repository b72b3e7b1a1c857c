// Step 8: putting each section in order, with `--overtake`.
part of placer

// Goes once down each section, and lets strong stories overtake weak ones.
fn put_in_order(edit next: Draft, scores: Map<Text, Score>, percent: Margin) {
  proved require next.refresh.has_overtaking and rules.fills_gaps(next.refresh, next.placement)
  proved require every slot: Slot { is_at_home_if_open(next, slot) }
  claim identical(next.refresh, old next.refresh)
  claim rules.fills_gaps(next.refresh, next.placement)
  claim rules.only_reorders(next.refresh, old next.placement, next.placement)
  claim every slot: Slot { is_settled(next, scores, percent, slot) }

  for index, slot in layout.slots {
    invariant rules.only_reorders(next.refresh, old next.placement, next.placement)
    invariant every other: Slot { is_at_home_if_open(next, other) }
    invariant every done: Slot { done >= index or is_settled(next, scores, percent, done) }

    if overtaker(next, scores, percent, slot) is some(lower) { next.swap(slot, lower) }
  }
}

// The slot of the best movable story further down the section, if it may overtake the one in
// `upper`. Of two with the same score, the one higher on the page is better.
fn overtaker(next: Draft, scores: Map<Text, Score>, percent: Margin, upper: Slot) -> Slot? {
  claim if result is some(best) {
    can_swap(next, upper, best)
      and not is_within(next, scores, upper, best, percent)
      and is_within(next, scores, best, upper, 0)
      and every lower: Slot {
        if can_swap(next, upper, lower) { is_within(next, scores, best, lower, 0) }
      }
  } else {
    is_settled(next, scores, percent, upper)
  }

  if not next.is_movable(upper) { return none }
  below = section_of(upper).slots().filter(slot => slot > upper and next.is_movable(slot))
  prove every lower: Slot { can_swap(next, upper, lower) == below.has(lower) }
  best = try below.min_by(slot => (-score_of(scores, story_at(next, slot)), slot))
  prove every lower in below { is_within(next, scores, best, lower, 0) }
  if outscores(scores, story_at(next, best), story_at(next, upper), percent) { best } else { none }
}

fn story_at(next: Draft, slot: Slot) -> Str {
  next.placement.story_in(slot) else panic("the slot has a story")
}
