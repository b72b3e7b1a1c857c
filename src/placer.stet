// The new placement. It starts from the page before, and moves a story only for a reason.
import ./desk { Desk }
import ./draft { Draft, Refresh, Stay }
import ./events { Minute }
import ./layout { Slot }
import ./page { Page, Placement }
import ./python { Score }

// How far a story has to outscore another to take its slot, as a percentage.
pub type Margin = u16

pub data Policy { stay: Stay = 30, margin: Margin = 15 }

pub fn place(
  before: Page,
  desk: Desk,
  scores: Map<Text, Score>,
  now: Minute,
  policy: Policy,
) -> Placement {
  spec refresh = Refresh { before, desk, now, stay: policy.stay }
  claim draft.shows_nothing_withdrawn(refresh, result)
  claim draft.obeys_pins(refresh, result)
  claim draft.keeps_stays(refresh, result)
  claim draft.shows_breaking_news(refresh, result)

  contest = Contest { scores, margin: policy.margin }
  var next = Draft.start(Refresh { before, desk, now, stay: policy.stay })
  for story in contest.ranked(desk) { offer_a_slot(edit next, contest, story) }
  next.placement
}

type Contest { scores: read Map<Text, Score>, margin: Margin }

fn Contest.score(self, story: Str) -> Int {
  @scores.get(story) else panic("a live story has a score")
}

// The live stories, best first. Of two with the same score, the one published first is better.
fn Contest.ranked(self, desk: Desk) -> List<Text> {
  desk.stories.keys().filter(story => desk.is_live(story)).sorted_by(story => -@score(story))
}

// Whether a story is good enough for a slot that `holder` is in. Any story beats a gap.
fn Contest.beats(self, story: Str, holder: Str?) -> Bool {
  rival = holder else return true
  @score(story) * 100 > @score(rival) * (100 + Int(@margin))
}

// Orders slots from the cheapest to give away: gaps from the top down, and then stories from the
// lowest score up. Of two with the same score, the one lower on the page goes first.
fn Contest.cost(self, placement: Placement, slot: Slot) -> (Int, Int) {
  if placement.story_in(slot) is some(story) { (@score(story), -slot) } else { (-1, slot) }
}

// A waiting story takes the weakest slot that it may have, so that no other story has to move.
fn offer_a_slot(edit next: Draft, contest: Contest, story: Str) {
  if not next.is_waiting(story) { return }
  section = next.refresh.desk.story(story).section
  choices = section.slots().filter(slot => next.is_open(slot))
  weakest = choices.min_by(slot => contest.cost(next.placement, slot)) else return
  if contest.beats(story, next.placement.story_in(weakest)) { next.award(weakest, story) }
}
