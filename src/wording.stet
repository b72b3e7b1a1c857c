// Puts events and moves into an editor's words.
import printf
import ./events { Event }
import ./layout { slot_name }
import ./movement { Needless }
import ./page { Came, Left, Move, Swap }
import ./python { Score }

pub fn minutes(count: Int) -> Text { "{count} min" }

pub fn event(happened: Event) -> Text {
  match happened {
    :publish(story) => {
      headline = printf.replace_control_chars(story.headline)
      "{story.name} is published ({story.section.name}, {story.topic.name}): {headline}"
    }
    :readers(story, count) => "{story} has {Int(count).with_noun("reader", "readers")}"
    :breaking(story) => "{story} is breaking news"
    :pin(story, slot) => "{story} is pinned to {slot_name(slot)}"
    :unpin(story) => "{story} is unpinned"
    :withdraw(story) => "{story} is withdrawn"
  }
}

// Such as "uk-3 -> uk-1", or "off -> wales-2".
pub fn route(move: Move) -> Text {
  from = move.left.map(left => slot_name(left.slot)) else "off"
  to = move.came.map(came => slot_name(came.slot)) else "off"
  "{from} -> {to}"
}

// Why a story left one slot, why it came to another, and the swaps that then took it further.
pub fn reason(move: Move, scores: Map<Text, Score>) -> Text {
  var parts = List<Text>()
  if move.left is some(left) and departure(move, left, scores) is some(words) { parts.push(words) }
  if move.came is some(came) {
    if arrival(move.story, came, scores) is some(words) { parts.push(words) }
    parts += came.swaps.map(swap => overtaking(move.story, swap, scores))
  }

  parts.join("; ")
}

// It's none if the story's arrival or its swaps say it all.
fn departure(move: Move, left: Left, scores: Map<Text, Score>) -> Text? {
  match left.reason {
    :withdrawn => "withdrawn"
    :lost_to_pin(rival) => "displaced by the pin on {rival}"
    :lost_to_breaking(rival) => "displaced by breaking news, {rival}"
    :outscored_by(rival) =>
      "outscored by {rival}, {score(rival, scores)} to {score(move.story, scores)}"
    :over_topic_limit => "its topic is over the limit"
    :too_old(age) => "too old, at {minutes(age)}"
    :pin_ended => "no longer pinned to a UK slot"
    :rose_to_lead => "the best story free to lead"
    :pinned_elsewhere | :rose_as_breaking | :swapped => none
    :sorted => if move.came is none {
      "re-sorted, and its score of {score(move.story, scores)} isn't enough"
    } else {
      none
    }
  }
}

// It's none if only swaps moved the story.
fn arrival(story: Str, came: Came, scores: Map<Text, Score>) -> Text? {
  match came.reason {
    :pinned => "pinned by an editor"
    :breaking | :led_as_breaking => "breaking news"
    :filled_gap => "fills an empty slot, with a score of {score(story, scores)}"
    :outscored(rival) => "outscores {rival}, {score(story, scores)} to {score(rival, scores)}"
    :sorted => "re-sorted, with a score of {score(story, scores)}"
    :sorted_as_breaking => "re-sorted while it's breaking, with a score of {score(story, scores)}"
    :stayed => none
  }
}

fn overtaking(story: Str, swap: Swap, scores: Map<Text, Score>) -> Text {
  match swap {
    :overtook(rival) => "overtakes {rival}, {score(story, scores)} to {score(rival, scores)}"
    :overtaken_by(rival) => "overtaken by {rival}, {score(rival, scores)} to {score(story, scores)}"
  }
}

pub fn score(story: Str, scores: Map<Text, Score>) -> Score {
  scores.get(story) else panic("only a withdrawn story has no score")
}

pub fn needless(verdict: Needless) -> Text {
  match verdict {
    :cut_short(stayed) => "needless: stay cut short at {minutes(stayed)}"
    :bounce(away) => "needless: back after {minutes(away)}"
    :shuffle => "needless: a shuffle"
  }
}
