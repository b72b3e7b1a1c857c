// How stories are compared by their scores.
part of placer

// The scores, and the margin by which a story has to win a slot. That's always `--margin`.
type Contest { scores: read Map<Text, Score>, margin: Margin }

fn Contest.score(self, story: Str) -> Int { score_of(@scores, story) }

// The live stories, best first. Of two with the same score, the one published first is better.
fn Contest.ranked(self, desk: Desk) -> List<Text> {
  claim every story, _ in desk.stories { desk.withdrawn.has(story) or result.has(story) }
  claim is_ranked(self, result)

  desk.stories.keys().filter(story => desk.is_live(story)).sorted_by(story => -@score(story))
}

// Whether a story is good enough for a slot that `holder` is in. Any story beats a gap.
fn Contest.beats(self, story: Str, holder: Str?) -> Bool {
  rival = holder else return true
  outscores(@scores, story, rival, @margin)
}

// Orders slots from the cheapest to give away: gaps from the top down, and then stories from the
// lowest score up. Of two with the same score, the one lower on the page goes first.
fn Contest.cost(self, placement: Placement, slot: Slot) -> (Int, Int) {
  if placement.story_in(slot) is some(story) { (@score(story), -slot) } else { (-1, slot) }
}

fn score_of(scores: Map<Text, Score>, story: Str) -> Int {
  scores.get(story) else panic("a live story has a score")
}

// Whether a story outscores its rival by more than the percentage.
fn outscores(scores: Map<Text, Score>, story: Str, rival: Str, percent: Margin) -> Bool {
  score_of(scores, story) * 100 > score_of(scores, rival) * (100 + Int(percent))
}
