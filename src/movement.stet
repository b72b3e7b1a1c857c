// Judges which moves were needless, and adds up a day. Both sides are judged in the same way.
import ./desk { Desk }
import ./events { Minute }
import ./layout { Slot, lead, section_of }
import ./page { Departure, Move, Page }
import ./python { Score }
import ./refresh { Stay }

// A story that comes back within this long needn't have left.
const bounce_minutes = 60

// A story that outscores one above it by more than this puts the page out of order.
const out_of_order_percent = 50

pub type Needless =
  | cut_short(stayed: Int)  // It left before its minimum stay ended.
  | bounce(away: Int)       // It's back on the page, or back in its last slot, soon after leaving.
  | shuffle                 // It changed slots within a section, and neither was the lead.

// Whether an editor or breaking news made a story leave.
table is_forced(reason: Departure) -> Bool {
  :withdrawn or :pinned_elsewhere or :lost_to_pin(_)                   => true
  :lost_to_breaking(_) or :rose_as_breaking                            => true
  :rose_to_lead or :outscored_by(_) or :over_topic_limit or :pin_ended => false
  :too_old(_) or :swapped or :sorted                                   => false
}

data Exit { slot: Slot, at: Minute }

// `exits` has each story's latest departure, unless that was forced.
pub type Judge { stay: Stay, exits: Map<Text, Exit> = Map() }

pub fn Judge.new(stay: Stay) -> Judge { Judge { stay } }

// Pass this each of a side's moves in turn.
pub fn Judge.judge(edit self, move: Move, now: Minute) -> Needless? {
  last_exit = @exits.get(move.story)
  if move.left is some(left) {
    _ = @exits.swap_remove(move.story)
    if is_forced(left.reason) { return none }
    @exits[move.story] = Exit { slot: left.slot, at: now }
    if now - left.since < @stay { return :cut_short(now - left.since) }
  }

  came = try move.came
  if came.reason is :pinned | :breaking { return none }
  if last_exit is some(exit)
      and now - exit.at < bounce_minutes
      and (move.left is none or exit.slot == came.slot) {
    return :bounce(now - exit.at)
  }

  from = (try move.left).slot
  if section_of(from) == section_of(came.slot) and from != lead and came.slot != lead {
    :shuffle
  } else {
    none
  }
}

// Whether a story in `slots` is far better than one above it in the same section. Pinned and
// breaking stories are left out, since it wasn't their scores that placed them.
pub fn is_out_of_order(
  page: Page,
  slots: [Slot],
  desk: Desk,
  scores: Map<Text, Score>,
  now: Minute,
) -> Bool {
  var compared = List<(Slot, Int)>()
  for slot in slots {
    story = page.story_in(slot) else continue
    if desk.is_pinned(story) or desk.is_breaking(story, now) { continue }
    compared.push((slot, scores.get(story) else panic("a story on show has a score")))
  }

  compared.any(
    ((upper, upper_score)) => compared.any(
      ((lower, lower_score)) => upper < lower
        and section_of(upper) == section_of(lower)
        and lower_score * 100 > upper_score * (100 + out_of_order_percent)
    )
  )
}

// One side's day. The last two fields are sums over every minute of every filled slot.
pub data Totals {
  moves: Int = 0,
  slot_changes: Int = 0,
  cut_short: Int = 0,
  bounces: Int = 0,
  shuffles: Int = 0,
  minutes_out_of_order: Int = 0,
  slot_minutes: Int = 0,
  age_minutes: Int = 0,
}

pub fn Totals.add_move(edit self, move: Move, verdict: Needless?) {
  @moves += 1
  if move.left is not none and move.came is not none { @slot_changes += 1 }
  match verdict {
    some(:cut_short(_)) => @cut_short += 1
    some(:bounce(_)) => @bounces += 1
    some(:shuffle) => @shuffles += 1
    none => {}
  }
}

// Counts what `slots` of a page show for `minutes` from `start`.
pub fn Totals.add_page(
  edit self,
  page: Page,
  slots: [Slot],
  desk: Desk,
  start: Minute,
  minutes: Int,
) {
  for slot in slots {
    story = page.story_in(slot) else continue
    published = desk.published_at.get(story) else panic("only published stories are placed")
    @slot_minutes += minutes
    for minute in start..start + minutes { @age_minutes += minute - published }
  }
}

pub fn Totals.needless(self) -> Int { @cut_short + @bounces + @shuffles }

// In whole minutes. It's none if no story was ever on show.
pub fn Totals.average_age(self) -> Int? {
  if @slot_minutes == 0 { none } else { @age_minutes / @slot_minutes }
}
