import ./helpers { event_of }
import ./page { Arrival, Departure }

fn said(left_for: Departure?, came_for: Arrival?) -> Text {
  move = Move {
    story: "a",
    left: left_for.map(why => Left { slot: 2, since: 0, reason: why }),
    came: came_for.map(why => Came { slot: 10, reason: why }),
  }

  "{route(move)}: {reason(move, Map.of_pairs([("a", u32(200)), ("b", 300), ("c", 100)]))}"
}

test "each move is explained" {
  expect said(:withdrawn, none) == "uk-3 -> off: withdrawn"
  expect said(:lost_to_pin("b"), none) == "uk-3 -> off: displaced by the pin on b"
  expect said(:lost_to_breaking("b"), none) == "uk-3 -> off: displaced by breaking news, b"
  expect said(:over_topic_limit, none) == "uk-3 -> off: its topic is over the limit"
  expect said(:too_old(67), none) == "uk-3 -> off: too old, at 67 min"
  expect said(:sorted, none) == "uk-3 -> off: re-sorted, and its score of 200 isn't enough"
  expect said(:sorted, :sorted) == "uk-3 -> wales-1: re-sorted, with a score of 200"
  expect said(:sorted, :sorted_as_breaking)
    == "uk-3 -> wales-1: re-sorted while it's breaking, with a score of 200"
  expect said(:pinned_elsewhere, :pinned) == "uk-3 -> wales-1: pinned by an editor"
  expect said(none, :breaking) == "off -> wales-1: breaking news"
  expect said(:rose_as_breaking, :breaking) == "uk-3 -> wales-1: breaking news"
  expect said(:rose_to_lead, :outscored("c"))
    .ends_with(": the best story free to lead; outscores c, 200 to 100")
  expect said(:rose_to_lead, :led_as_breaking)
    .ends_with(": the best story free to lead; breaking news")
  expect said(:outscored_by("b"), :outscored("c"))
    == "uk-3 -> wales-1: outscored by b, 300 to 200; outscores c, 200 to 100"
  expect said(:pin_ended, :filled_gap)
    == "uk-3 -> wales-1: no longer pinned to a UK slot; fills an empty slot, with a score of 200"
}

test needless {
  :cut_short(7) => "needless: stay cut short at 7 min"
  :bounce(12)   => "needless: back after 12 min"
  :shuffle      => "needless: a shuffle"
}

test "a headline can't send codes to the terminal" {
  published = event_of("publish a uk world 3 £5 \u{1b}[2J")
  expect event(published) == "a is published (uk, world): £5 \u{fffd}[2J"
}
