// Why one pass down each section leaves it in order.
part of placer

spec fn can_swap(next: Draft, upper: Slot, lower: Slot) -> Bool {
  upper < lower
    and section_of(upper) == section_of(lower)
    and next.is_movable(upper)
    and next.is_movable(lower)
}

// The story in `other` doesn't outscore the one in `slot` by more than the percentage.
spec fn is_within(
  next: Draft,
  scores: Map<Text, Score>,
  slot: Slot,
  other: Slot,
  percent: Int,
) -> Bool {
  next.placement.story_in(slot) is some(story)
    and next.placement.story_in(other) is some(rival)
    and scores.get(story) is some(a)
    and scores.get(rival) is some(b)
    and Int(b) * 100 <= Int(a) * (100 + percent)
}

// No story further down may overtake the one in `upper`.
spec fn is_settled(next: Draft, scores: Map<Text, Score>, percent: Margin, upper: Slot) -> Bool {
  every lower: Slot {
    if can_swap(next, upper, lower) { is_within(next, scores, upper, lower, percent) }
  }
}

proof fn settled_page_is_in_order(
  next: Draft,
  shown: Page,
  scores: Map<Text, Score>,
  percent: Margin,
) {
  require every slot: Slot { is_settled(next, scores, percent, slot) }
  require every slot: Slot { shown.story_in(slot) == next.placement.story_in(slot) }
  claim rules.is_in_order(next.refresh, shown, scores, percent)

  prove every slot, occupant in shown.occupants {
    next.is_movable(slot) == rules.is_movable(next.refresh, slot, occupant.story)
  }
}
