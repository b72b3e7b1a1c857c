// Replays random days and the invented one through the real Python module and the new placer, and
// puts each refresh through the checks in this folder.
import ./breaking
import ../day { Day }
import ../layout { slot_name }
import ./lead
import ./overtaking
import ../page { Page }
import ./pages
import ../placer { Margin, Policy }
import ../python { Spell }
import ../random_days { Drawn, breaking_night, contested_night, mixed_day, random_day }
import ./reasons
import ./record { Change, Record, Showing, shown_after }
import ../replay { Frame, Outcome, Replay }

// The new side's rules for a refresh that has no overtaking, or hasn't come to it yet.
fn check_placing(change: Change) {
  pages.check_both(change.record, change.shown, change.policy.max_age)
  pages.check_stays(change)
  pages.check_ages(change)
  breaking.check_slots(change)
  pages.check_topics_and_sections(change)
  pages.check_freshness(change)
  pages.check_nothing_better_below(change)
  lead.check(change)
  reasons.check_new(change)
}

// The same refresh without overtaking keeps those rules, and the finished page follows from it.
fn check_overtaking(finished: Change, before: Page, frame: Frame, percent: Margin) {
  scores = frame.new_side.scores
  policy = Policy { ..finished.policy, overtake: none }
  placement = placer.place(before, frame.desk, scores, frame.at, policy)
  outcome = Outcome {
    page: before.after(placement, frame.at),
    moves: before.moves_to(placement),
    scores,
  }

  shown = shown_after(finished.before, outcome, frame.at)
  placed = Change { ..finished, shown, outcome }
  check_placing(placed)

  overtaking.check(placed, finished, percent)
  pages.check_both(finished.record, finished.shown, policy.max_age)
  pages.check_stays(finished)
  pages.check_ages(finished)
  pages.check_nothing_better_below(finished)
  reasons.check_both(finished)
}

fn check_day(text: Str, policy: Policy) {
  var record = Record {}, old_page = Showing(), new_page = Showing(), replay = Replay.new(policy)
  var live_page = Page.empty()
  news_day = Day.parse(text)
  replay.run(news_day, frame => {
    record.catch_up(news_day, frame.at)
    expect frame.events.map(heard => heard.event)
      == news_day.events.filter(timed => timed.at == frame.at).map(timed => timed.event)

    old_next = shown_after(old_page, frame.old_side, frame.at)
    pages.check_both(record, old_next, none)
    reasons.check_old(Change {
      record,
      before: old_page,
      shown: old_next,
      outcome: frame.old_side,
      policy,
    })

    old_page = old_next

    new_next = shown_after(new_page, frame.new_side, frame.at)
    change = Change { record, before: new_page, shown: new_next, outcome: frame.new_side, policy }
    match policy.overtake {
      some(percent) => check_overtaking(change, live_page, frame, percent)
      none => check_placing(change)
    }

    new_page = new_next
    live_page = frame.new_side.page
  })

  // The Python module's memory agrees about the stays that were running at midnight.
  for slot, (story, start) in new_page {
    expect (replay.trail(story) else panic("it's published")).new_side.last()
      == Spell { slot: slot_name(slot), start, end: none }
  }
}

test "every page of a random day keeps the rules" (seed: u64, drawn: Drawn) {
  set_time_limit(120s)
  check_day(random_day(seed), drawn.plain())
}

test "every page of a night of breaking news keeps the rules" (seed: u64, drawn: Drawn) {
  set_time_limit(120s)
  check_day(breaking_night(seed), drawn.plain())
}

test "every page of a night with a contested lead keeps the rules" (seed: u64, drawn: Drawn) {
  set_time_limit(120s)
  check_day(contested_night(seed), drawn.with_or_without_overtaking())
}

test "every page keeps the rules with overtaking" (seed: u64, drawn: Drawn) {
  set_time_limit(120s)
  check_day(mixed_day(seed), drawn.with_overtaking())
}

test "every page keeps the rules with a maximum age" (seed: u64, drawn: Drawn) {
  set_time_limit(120s)
  check_day(mixed_day(seed), drawn.with_max_age())
}

// This was a random day that found a bug. At 23:40, s18 has to leave so that s21 can lead.
const full_topic_day: Str = embed "../../test/full-topic-day.txt"

test "a day keeps the rules when the best story for an empty lead has a full topic" {
  check_day(full_topic_day, Policy { stay: 19, margin: 0, overtake: 0 })
}

const invented_day: Str = embed "../../days/storm-day.txt"

test "every page of the invented day keeps the rules" {
  check_day(invented_day, each(Policy {}, Policy { stay: 1, margin: 0 }, Policy { stay: 1440 }))
}

test "every page of the invented day keeps the rules with overtaking" {
  check_day(invented_day, Policy { stay: each(1, 30), overtake: each(0, 25) })
}

test "every page of the invented day keeps the rules with a maximum age" {
  check_day(invented_day, Policy { overtake: each(none, 25), max_age: each(1, 240) })
}
