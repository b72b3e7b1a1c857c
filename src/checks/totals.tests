// Works out a day's totals from README.md's words, for main.tests to compare with the report's. It
// takes only the pages from the replay, and goes through them a minute at a time.
import ../day { Day }
import ../layout { Edition, Slot, slot_name }
import ../placer { Policy }
import ./record { Change, Record, Showing, section_name, shown_after, slot_of, slots_in, story_in }
import ../replay { Outcome, Replay }

data Departure { story: Text, slot: Slot, at: Int, was_forced: Bool }

type Side {
  pages: List<Showing> = [],        // There's one for each minute of the day so far.
  disorder: List<List<Slot>> = [],  // For each minute, the slots with a far weaker story above.
  departures: List<Departure> = [],
  moves: List<Move> = [],
}

type Verdict = needed | cut_short | bounce | shuffle
data Move { from: Slot?, to: Slot?, verdict: Verdict }

fn Side.wait_until(edit self, minute: Int) {
  while @pages.size < minute {
    @pages.push(@pages.last() else Showing())
    @disorder.push(@disorder.last() else [])
  }
}

fn Side.refresh(edit self, record: Record, outcome: Outcome, policy: Policy) {
  @wait_until(record.now)
  before = copy @pages.last() else Showing()
  shown = shown_after(before, outcome, record.now)
  change = Change { record, before, shown, outcome, policy }
  for story, _ in record.stories {
    (from, to) = (slot_of(before, story), slot_of(shown, story))
    if from == to { continue }
    @moves.push(Move { from, to, verdict: @verdict(change, story, from, to) })
    if from is some(slot) {
      was_forced = change.was_forced_out(slot)
      @departures.push(Departure { story, slot, at: record.now, was_forced })
    }
  }

  @disorder.push(layout.slots.filter(slot => is_too_low(change, slot)))
  @pages.push(shown)
}

fn is_too_low(change: Change, slot: Slot) -> Bool {
  story = story_in(change.shown, slot) else return false
  not change.record.is_pinned_or_breaking(story)
    and slots_in(section_name(slot)).any(
      above => above < slot
        and story_in(change.shown, above) is some(other)
        and not change.record.is_pinned_or_breaking(other)
        and 2 * change.score(story) > 3 * change.score(other)
    )
}

fn Side.verdict(self, change: Change, story: Str, from: Slot?, to: Slot?) -> Verdict {
  now = change.record.now
  if from is some(slot) {
    if change.was_forced_out(slot) { return :needed }
    (_, since) = change.before.get(slot) else panic("the story was there")
    if now - since < change.policy.stay { return :cut_short }
  }

  arrived = to else return :needed
  if change.record.has_pin_on(arrived) or change.was_broken_into(arrived) { return :needed }
  if @departures.last_where(earlier => earlier.story == story) is some(last)
      and not last.was_forced
      and now - last.at < 60
      and (from is none or last.slot == arrived) {
    return :bounce
  }

  left = from else return :needed
  has_lead = [left, arrived].any(slot => slot_name(slot) == "uk-1")
  if section_name(left) == section_name(arrived) and not has_lead { :shuffle } else { :needed }
}

fn is_on(edition: Edition?, slot: Slot) -> Bool {
  edition is none or section_name(slot) == "uk" or section_name(slot) == edition?.name
}

// This side's column of the summary, from the top down.
fn Side.figures(self, news_day: Day, edition: Edition?) -> List<Text> {
  moves = @moves.filter(
    move => [move.from, move.to].any(end => end is some(slot) and is_on(edition, slot))
  )
  var figures = [
    moves.size,
    moves.count(move => move.from is not none and move.to is not none),
    moves.count(move => move.verdict != :needed),
    moves.count(move => move.verdict == :cut_short),
    moves.count(move => move.verdict == :bounce),
    moves.count(move => move.verdict == :shuffle),
  ].map(count => "{count}")

  var published = Map<Text, Int>(), ages = List<Int>()
  for timed in news_day.events {
    if timed.event is :publish(story) { published[story.name] = timed.at }
  }

  for minute, page in @pages {
    for slot, (story, _) in page {
      if is_on(edition, slot) {
        ages.push(minute - (published.get(story) else panic("published")))
      }
    }
  }

  figures.push(if ages.is_empty() { "-" } else { "{ages.sum() / ages.size} min" })
  figures.push("{@disorder.count(slots => slots.any(slot => is_on(edition, slot)))} min")
  figures
}

// What a reader of that edition sees.
fn seen(page: Showing, edition: Edition) -> Text {
  layout.slots
    .filter(slot => is_on(edition, slot))
    .map(slot => story_in(page, slot) else "-")
    .join(" ")
}

fn edition_line(old_side: Side, new_side: Side, edition: Edition) -> Text {
  var pairs = List<(Text, Text)>()
  for minute, page in old_side.pages {
    pairs.push((seen(page, edition), seen(new_side.pages[minute], edition)))
  }

  minutes_apart = pairs.count(pair => pair.0 != pair.1)
  pairs.dedup()
  "{edition.title} {pairs.count(pair => pair.0 != pair.1)} {minutes_apart} min"
}

// The lines that --summary should print, with no blank ones, and one space between words.
pub fn summary(text: Str, policy: Policy, edition: Edition?) -> List<Text> {
  news_day = Day.parse(text)
  var record = Record {}, old_side = Side {}, new_side = Side {}, replay = Replay.new(policy)
  replay.run(news_day, frame => {
    record.catch_up(news_day, frame.at)
    old_side.refresh(record, frame.old_side, policy)
    new_side.refresh(record, frame.new_side, policy)
  })

  old_side.wait_until(24 * 60)
  new_side.wait_until(24 * 60)
  (old_figures, new_figures) =
    (old_side.figures(news_day, edition), new_side.figures(news_day, edition))
  labels = [
    "Moves",
    "from slot to slot",
    "Needless moves",
    "stays cut short",
    "bounces",
    "shuffles",
    "Average age on show",
    "Time out of order",
  ]
  margin = "a margin of {policy.margin}%"
  rest = match (policy.overtake, policy.max_age) {
    (none, none) => " and {margin}"
    (some(percent), none) => ", {margin} and overtaking at {percent}%"
    (none, some(age)) => ", {margin} and a maximum age of {age} min"
    (some(percent), some(age)) =>
      ", {margin}, overtaking at {percent}% and a maximum age of {age} min"
  }

  var lines: List<Text> = ["The day, with a minimum stay of {policy.stay} min{rest}", "old new"]
  for row, label in labels { lines.push("{label} {old_figures[row]} {new_figures[row]}") }
  lines.push("differing pages time apart")
  for each_edition in Edition.all {
    if edition is none or edition == each_edition {
      lines.push(edition_line(old_side, new_side, each_edition))
    }
  }

  lines
}
