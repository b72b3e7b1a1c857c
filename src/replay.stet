// Runs a day through the old placement and the new, a refresh at a time.
import ./day { Day }
import ./desk { Desk }
import ./events { Event, Minute, TimedEvent, day_minutes }
import ./layout { Edition }
import ./legacy { Legacy }
import ./page { Move, Page, Placement }
import ./placer { Policy }
import ./python { Score, Spell }
import ./rules

// The page is refreshed this often, and also in each minute that has an event.
const refresh_minutes = 10

// What one side did at a refresh.
pub data Outcome {
  page: Page = Page.empty(),
  moves: List<Move> = [],
  scores: Map<Text, Score> = Map(),
}

// Both sides' pages, which are live for `minutes` from `at`.
pub data Frame {
  at: Minute,
  minutes: Int,
  events: [Event],
  desk: read Desk,
  old_side: read Outcome,
  new_side: read Outcome,
}

pub fn Frame.differs_in(self, edition: Edition) -> Bool {
  layout.slots.any(
    slot => edition.shows(slot) and @old_side.page.story_in(slot) != @new_side.page.story_in(slot)
  )
}

// Each side has its own copy of the old module, since scores depend on where stories have been.
type Side { legacy: Legacy, latest: Outcome = Outcome {} }

fn Side.go_live(edit self, placement: Placement, take scores: Map<Text, Score>, now: Minute) {
  before = @latest.page
  @latest = Outcome {
    page: before.after(placement, now),
    moves: before.moves_to(placement),
    scores,
  }

  @legacy.remember(@latest.page, now)
}

pub type Replay { desk: Desk = Desk.new(), policy: Policy, old_side: Side, new_side: Side }
  claim rules.keeps_nations_apart(@new_side.latest.page, @desk)

pub fn Replay.new(policy: Policy) -> Replay {
  Replay {
    policy,
    old_side: Side { legacy: Legacy.open() },
    new_side: Side { legacy: Legacy.open() },
  }
}

// Replays from the day's first event until midnight.
pub fn Replay.run<E>(edit self, day: Day, visit: fn(Frame) fails E) {
  first = day.events.first() else return
  var now = first.at, heard = 0
  loop {
    due = day.count_by(now)
    news = day.events[heard..due]
    next_event = day.events.get(due)?.at else day_minutes
    next = min(next_event, now - now % refresh_minutes + refresh_minutes)
    @refresh(now, news)
    visit(Frame {
      at: now,
      minutes: next - now,
      events: news.map(timed => timed.event),
      desk: @desk,
      old_side: @old_side.latest,
      new_side: @new_side.latest,
    })

    heard = due
    now = Minute.of(next) else return
  }
}

// Where a story has been on each side, as the Python module remembers it.
pub data Trail { old_side: List<Spell>, new_side: List<Spell> }

// It's none if no such story has been published.
pub fn Replay.trail(self, story: Str) -> Trail? {
  if not @desk.stories.has(story) { return none }
  Trail { old_side: @old_side.legacy.history(story), new_side: @new_side.legacy.history(story) }
}

fn Replay.refresh(edit self, now: Minute, news: [TimedEvent]) {
  for timed in news {
    @desk.apply(timed.at, timed.event)
    @old_side.legacy.tell(timed.at, timed.event)
    @new_side.legacy.tell(timed.at, timed.event)
  }

  old_scores = @old_side.legacy.scores(@desk, now)
  @old_side.go_live(@old_side.legacy.place(@old_side.latest.page, @desk, now), old_scores, now)

  scores = @new_side.legacy.scores(@desk, now)
  @new_side.go_live(placer.place(@new_side.latest.page, @desk, scores, now, @policy), scores, now)
}
