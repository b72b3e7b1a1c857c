// Runs a day through the old placement and the new, a refresh at a time.
import ./day { Day }
import ./desk { Desk }
import ./events { Event, Minute, day_minutes }
import ./layout { Edition }
import ./legacy { Legacy }
import ./page { Move, Page, Placement }
import ./placer { Policy }
import ./python { Score, Spell }
import ./rules

// The page is refreshed this often, and also in each minute that has an event.
const refresh_minutes = 10

// What one side did at a refresh.
pub data Outcome {
  page: Page = Page.empty(),
  moves: List<Move> = [],
  scores: Map<Text, Score> = Map(),
}

// Both sides' pages, which are live for `minutes` from `at`.
pub data Frame {
  at: Minute,
  minutes: Int,
  events: [Event],
  desk: read Desk,
  old_side: read Outcome,
  new_side: read Outcome,
}

pub fn Frame.differs_in(self, edition: Edition) -> Bool {
  layout.slots.any(
    slot => edition.shows(slot) and @old_side.page.story_in(slot) != @new_side.page.story_in(slot)
  )
}

// Each side has its own copy of the old module, since scores depend on where stories have been.
type Side { legacy: Legacy, latest: Outcome = Outcome {} }

fn Side.go_live(edit self, placement: Placement, take scores: Map<Text, Score>, now: Minute) {
  before = @latest.page
  @latest = Outcome {
    page: before.after(placement, now),
    moves: before.moves_to(placement),
    scores,
  }

  @legacy.remember(@latest.page, now)
}

pub type Replay { desk: Desk = Desk.new(), policy: Policy, old_side: Side, new_side: Side }
  claim rules.keeps_nations_apart(@new_side.latest.page, @desk)

pub fn Replay.new(policy: Policy) -> Replay {
  Replay {
    policy,
    old_side: Side { legacy: Legacy.open() },
    new_side: Side { legacy: Legacy.open() },
  }
}

// Replays from the day's first event until midnight.
pub fn Replay.run<E>(edit self, day: Day, visit: fn(Frame) fails E) {
  var events_at = List.filled(day_minutes, List<Event>())
  for timed in day.events { events_at[timed.at].push(timed.event) }

  first = day.events.first() else return
  var times = List<Minute>()
  for minute in first.at..day_minutes {
    if minute % refresh_minutes == 0 or not events_at[minute].is_empty() { times.push(minute) }
  }

  for index, now in times {
    @refresh(now, events_at[now])
    visit(Frame {
      at: now,
      minutes: (times.get(index + 1) else day_minutes) - now,
      events: events_at[now],
      desk: @desk,
      old_side: @old_side.latest,
      new_side: @new_side.latest,
    })
  }
}

// Where a story has been on each side, as the Python module remembers it.
pub data Trail { old_side: List<Spell>, new_side: List<Spell> }

// It's none if no such story has been published.
pub fn Replay.trail(self, story: Str) -> Trail? {
  if not @desk.stories.has(story) { return none }
  Trail { old_side: @old_side.legacy.history(story), new_side: @new_side.legacy.history(story) }
}

fn Replay.refresh(edit self, now: Minute, news: [Event]) {
  for event in news {
    @desk.apply(now, event)
    @old_side.legacy.tell(now, event)
    @new_side.legacy.tell(now, event)
  }

  old_scores = @old_side.legacy.scores(@desk, now)
  @old_side.go_live(@old_side.legacy.place(@old_side.latest.page, @desk, now), old_scores, now)

  scores = @new_side.legacy.scores(@desk, now)
  @new_side.go_live(placer.place(@new_side.latest.page, @desk, scores, now, @policy), scores, now)
}
