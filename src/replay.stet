// Runs a day through the old placement and the new, a refresh at a time.
import ./day { Day }
import ./desk { Desk }
import ./events { Event, Minute, TimedEvent, day_minutes }
import ./layout { Edition, Slot }
import ./legacy { Legacy }
import ./page { Move, Page, Placement }
import ./placer { Policy }
import ./python { Score, Spell }
import ./rules

// The page is refreshed this often, and in each minute that has an event.
const refresh_minutes = 10

// What one side did at a refresh.
pub data Outcome {
  page: Page = Page.empty(),
  moves: List<Move> = [],
  scores: Map<Text, Score> = Map(),
}

// An event, and whether its story had been withdrawn by the time that the desk heard it.
pub data Heard { event: Event, was_ignored: Bool }

// Both sides' pages, which are live for `minutes` from `at`.
pub data Frame {
  at: Minute,
  minutes: Int,
  events: [Heard],
  desk: read Desk,
  old_side: read Outcome,
  new_side: read Outcome,
}

pub fn Frame.differs_in(self, edition: Edition) -> Bool {
  layout.slots.any(
    slot => edition.shows(slot) and @old_side.page.story_in(slot) != @new_side.page.story_in(slot)
  )
}

// Each side has its own copy of the old module, since scores depend on where stories have been.
type Side { legacy: Legacy, latest: Outcome = Outcome {} }

fn Side.go_live(edit self, placement: Placement, take scores: Map<Text, Score>, now: Minute) {
  before = @latest.page
  @latest = Outcome {
    page: before.after(placement, now),
    moves: before.moves_to(placement),
    scores,
  }

  @legacy.remember(@latest.page, now)
}

pub type Replay { desk: Desk = Desk.new(), policy: Policy, old_side: Side, new_side: Side }
  // A nation's slots on the new page show only that nation's stories.
  claim rules.keeps_nations_apart(@new_side.latest.page, @desk)

pub fn Replay.new(policy: Policy) -> Replay {
  Replay {
    policy,
    old_side: Side { legacy: Legacy.open() },
    new_side: Side { legacy: Legacy.open() },
  }
}

// Replays from the day's first event until midnight. A Replay is for one day only.
pub fn Replay.run<E>(edit self, day: Day, visit: fn(Frame) fails E) {
  proved require @desk.heard.is_empty() and @new_side.latest.page.occupants.is_empty()

  // The desk has heard the day's events so far, in order, and no other comes during the frame.
  claim before show(frame, _) { has_heard_all_by(frame, day) }

  // The new page keeps the rules, given that desk, the frame's time and the page in the last frame.
  claim before show(frame, _) {
    (last show(previous, _) returned _ and follows(previous.new_side.page, frame, old @policy))
      or (not show called and follows(old @new_side.latest.page, frame, old @policy))
  }

  // The frames run from the first event to midnight with no gap, and last ten minutes at most.
  claim before show(frame, _) {
    1 <= frame.minutes <= 10
      and ((last show(previous, _) returned _ and frame.at == previous.at + previous.minutes)
        or (not show called and day.events.first()?.at == frame.at))
  }

  claim if succeeds and not day.events.is_empty() {
    last show(frame, _) returned _ and frame.at + frame.minutes == 24 * 60
  }

  // On neither side is a story live in the minute that the day withdraws it, or in any later one.
  claim before show(frame, _) {
    every timed in day.events {
      if timed.event is :withdraw(story) and timed.at < frame.at + frame.minutes {
        is_off(frame.old_side.page, story) and is_off(frame.new_side.page, story)
      }
    }
  }

  // In no minute, even between refreshes, does breaking news wait for a slot that it could have.
  claim before show(frame, _) {
    every minute: Minute {
      if frame.at <= minute < frame.at + frame.minutes {
        rules.keeps_no_news_waiting(frame.new_side.page, frame.desk, minute)
      }
    }
  }

  first = day.events.first() else return
  var now = first.at, heard = 0
  loop {
    invariant heard <= day.events.size and @desk.heard == day.events[..heard]
    invariant every timed in day.events[..heard] { timed.at <= now }
    invariant @policy == old @policy
    invariant (last show(previous, _) returned _
        and identical(previous.new_side.page, @new_side.latest.page))
      or (not show called and identical(@new_side.latest.page, old @new_side.latest.page))
    invariant (last show(previous, _) returned _ and now == previous.at + previous.minutes)
      or (not show called and now == first.at)

    due = day.count_by(now)
    news = day.events[heard..due]
    next_event = day.events.get(due)?.at else day_minutes
    latest = @refresh(now, news)
    next = min(next_event, now - now % refresh_minutes + refresh_minutes)
    show(
      Frame {
        at: now,
        minutes: next - now,
        events: latest,
        desk: @desk,
        old_side: @old_side.latest,
        new_side: @new_side.latest,
      },
      visit,
    )

    heard = due
    now = Minute.of(next) else return
  }
}

// Every frame goes through here, so that claims can name it.
fn show<E>(frame: Frame, visit: fn(Frame) fails E) { visit(frame) }

spec fn has_heard_all_by(frame: Frame, news_day: Day) -> Bool {
  count = frame.desk.heard.size
  frame.desk.heard.is_prefix_of(news_day.events) and every index, timed in news_day.events {
    if index < count { timed.at <= frame.at } else { timed.at >= frame.at + frame.minutes }
  }
}

spec fn follows(before: Page, frame: Frame, policy: Policy) -> Bool {
  may_follow(before, frame.new_side, frame.desk, frame.at, policy)
}

spec fn may_follow(
  before: Page,
  next: Outcome,
  newsdesk: Desk,
  now: Minute,
  policy: Policy,
) -> Bool {
  refresh = policy.refresh(before, newsdesk, now)
  rules.may_go_live(refresh, next.page)
    and rules.leads_with_the_best(refresh, next.page, next.scores)
    and if policy.overtake is some(percent) {
      rules.is_in_order(refresh, next.page, next.scores, percent)
    } else {
      true
    }
}

spec fn is_off(shown: Page, story: Str) -> Bool {
  every slot: Slot { shown.story_in(slot) != story }
}

// Where a story has been on each side, as the Python module remembers it.
pub data Trail { old_side: List<Spell>, new_side: List<Spell> }

// It's none if no such story has been published.
pub fn Replay.trail(self, story: Str) -> Trail? {
  if not @desk.stories.has(story) { return none }
  Trail { old_side: @old_side.legacy.history(story), new_side: @new_side.legacy.history(story) }
}

fn Replay.refresh(edit self, now: Minute, news: [TimedEvent]) -> List<Heard> {
  claim @policy == old @policy
  claim if succeeds { @desk.heard == old @desk.heard + news }
  claim if succeeds {
    may_follow(old @new_side.latest.page, @new_side.latest, @desk, now, @policy)
  }

  claim if succeeds {
    every minute: Minute {
      if minute >= now {
        rules.keeps_no_news_waiting(@new_side.latest.page, @desk, minute)
      }
    }
  }

  claim if succeeds {
    every story in @desk.withdrawn {
      is_off(@old_side.latest.page, story) and is_off(@new_side.latest.page, story)
    }
  }

  var heard = List<Heard>()
  for timed in news {
    heard.push(Heard { event: timed.event, was_ignored: @desk.ignores(timed.event) })
    @desk.apply(timed.at, timed.event)
    @old_side.legacy.tell(timed.at, timed.event)
    @new_side.legacy.tell(timed.at, timed.event)
  }

  old_scores = @old_side.legacy.scores(@desk, now)
  @old_side.go_live(@old_side.legacy.place(@old_side.latest.page, @desk, now), old_scores, now)

  scores = @new_side.legacy.scores(@desk, now)
  @new_side.go_live(placer.place(@new_side.latest.page, @desk, scores, now, @policy), scores, now)
  heard
}
