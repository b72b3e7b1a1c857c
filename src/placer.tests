import ./helpers { tell }
import ./layout { Section }
import ./page { Departure, Move }
import ./wording
import ./refresh { MaxAge }

// A page whose scores are set by hand.
type Rig {
  desk: Desk = Desk.new(),
  page: Page = Page.empty(),
  scores: Map<Text, Score> = Map(),
  departures: Map<Slot, Departure> = Map(),
  moves: List<Move> = [],
  overtake: Margin? = none,
  max_age: MaxAge? = none,
  now: Minute = 0,
}

fn Rig.tell(edit self, line: Str) { tell(edit @desk, @now, line) }

fn Rig.publish(edit self, story: Str, section_and_topic: Str, score: Score) {
  @tell("publish {story} {section_and_topic} 3 Words")
  @scores[story] = score
}

// Refreshes the page at that minute, and returns the UK slots.
fn Rig.at(edit self, now: Minute) -> Text {
  @now = now
  placement = place(@page, @desk, @scores, now, Policy { overtake: @overtake, max_age: @max_age })
  @moves = @page.moves_to(placement)
  @departures = placement.departures
  @page = @page.after(placement, now)
  @show(:uk)
}

fn Rig.show(self, section: Section) -> Text {
  section.slots().map(slot => @page.story_in(slot) else "-").join(" ")
}

// The UK slots have a to f, with scores from 600 down to 100, and their stays end at minute 30.
fn full_page() -> Rig {
  var rig = Rig {}
  for index, topic in ["politics", "business", "health", "world", "crime", "sport"] {
    rig.publish("abcdef"[index..index + 1], "uk {topic}", u32(600 - index * 100))
  }

  _ = rig.at(0)
  rig
}

test "an empty page is filled in order of score, each story in its own section" {
  var rig = Rig {}
  rig.publish("low", "uk sport", 0)
  rig.publish("welsh", "wales sport", 900)
  rig.publish("high", "uk world", 200)
  rig.publish("tied", "uk crime", 200)
  expect rig.at(0) == "high tied low - - -" and rig.show(:wales) == "welsh -"
}

test "a better story waits for a stay to end, and then replaces only the weakest" {
  var rig = full_page()
  rig.publish("new", "uk science", 550)
  expect rig.at(29) == "a b c d e f"
  expect rig.at(30) == "a b c d e new" and rig.departures.get(5) == :outscored_by("new")
}

test "a story has to win by more than the margin" {
  var rig = full_page()
  rig.publish("new", "uk science", 115)
  expect rig.at(30) == "a b c d e f"
  rig.scores["new"] = 116
  expect rig.at(31) == "a b c d e new"
}

test "stories don't swap slots when their scores cross" {
  var rig = full_page()
  rig.scores["f"] = 550
  expect rig.at(60) == "a b c d e f"
}

test "a withdrawn story leaves at once, even if it's pinned" {
  var rig = full_page()
  rig.publish("spare", "uk science", 1)
  rig.tell("pin b uk-2")
  expect rig.at(1) == "a b c d e f"
  rig.tell("withdraw b")
  expect rig.at(2) == "a spare c d e f" and rig.departures.get(1) == :withdrawn
}

test "a pin displaces one story, which may take the slot that was left" {
  var rig = full_page()
  rig.tell("pin e uk-2")
  expect rig.at(1) == "a e c d b f"
  expect rig.departures.get(1) == :lost_to_pin("e") and rig.departures.get(4) == :pinned_elsewhere
}

test "a pin holds against any score, and a story keeps its stay when it's unpinned" {
  var rig = full_page()
  rig.publish("appeal", "uk culture", 1)
  rig.tell("pin appeal uk-6")
  expect rig.at(100) == "a b c d e appeal"
  rig.tell("unpin appeal")
  expect rig.at(129) == "a b c d e appeal"
  rig.tell("pin appeal uk-6")
  expect rig.at(500) == "a b c d e appeal"
  rig.tell("unpin appeal")
  expect rig.at(501) == "a b c d e f"
}

test "a nation's story that's pinned to a UK slot leaves the nation's slot" {
  var rig = full_page()
  rig.publish("welsh", "wales weather", 50)
  _ = rig.at(1)
  rig.tell("pin welsh uk-6")
  expect rig.at(2) == "a b c d e welsh" and rig.show(:wales) == "- -"
}

fn Rig.break_news(edit self, now: Minute, story: Str, section_and_topic: Str) {
  @now = now
  @publish(story, section_and_topic, 1)
  @tell("breaking {story}")
}

test "breaking news takes the lead during a stay, and pushes nothing down" {
  var rig = full_page()
  rig.break_news(1, "fire", "uk weather")
  expect rig.at(1) == "fire b c d e f" and rig.departures.get(0) == :lost_to_breaking("fire")
}

test "breaking news holds its slot for an hour, whatever its score" {
  var rig = full_page()
  rig.break_news(1, "fire", "uk weather")
  _ = rig.at(1)
  expect rig.at(60) == "fire b c d e a"
  expect not rig.at(61).contains("fire")
}

test "breaking news goes below pins and earlier breaking news, and stays there" {
  var rig = full_page()
  rig.tell("pin a uk-1")
  rig.break_news(1, "fire", "uk weather")
  _ = rig.at(1)
  rig.break_news(2, "flood", "uk weather")
  expect rig.at(2) == "a fire flood d e f"
  rig.tell("unpin a")
  expect rig.at(3) == "a fire flood d e f"
}

test "a story on the page rises when it breaks, unless it's pinned" {
  var rig = full_page()
  rig.now = 1
  rig.tell("pin f uk-6")
  rig.tell("breaking f")
  rig.tell("breaking d")
  expect rig.at(1) == "d b c a e f" and rig.departures.get(3) == :rose_as_breaking
}

test "breaking news that loses its slot to a pin takes the next" {
  var rig = full_page()
  rig.break_news(1, "fire", "uk weather")
  _ = rig.at(1)
  rig.tell("pin a uk-1")
  expect rig.at(2) == "a fire c d e f"
}

test "breaking news that loses its slot to a pin takes the highest that's free, even a higher one" {
  var rig = full_page()
  rig.tell("pin a uk-1")
  rig.break_news(1, "fire", "uk weather")
  _ = rig.at(1)
  rig.tell("unpin a")
  rig.tell("pin f uk-2")
  expect rig.at(2) == "fire f c d e a"
}

test "a story that breaks again may rise again" {
  var rig = full_page()
  rig.tell("pin a uk-1")
  rig.break_news(1, "fire", "uk weather")
  _ = rig.at(1)
  rig.tell("unpin a")
  rig.now = 5
  rig.tell("breaking fire")
  expect rig.at(5) == "fire a c d e f"
}

test "a nation's breaking news takes that nation's slots, and replaces the oldest there" {
  var rig = full_page()
  for minute, story in ["one", "two", "three", "four"] {
    rig.break_news(minute, story, "ni weather")
    expect rig.at(minute) == "a b c d e f"
  }

  expect rig.show(:ni) == "three four" and rig.departures.get(13) == :lost_to_breaking("four")
  rig.tell("withdraw three")
  _ = rig.at(5)
  expect rig.show(:ni) == "two four"
}

// The UK slots have n1 to n6, which broke in those minutes.
fn page_of_news() -> Rig {
  var rig = Rig {}
  for minute in 1..=6 {
    rig.break_news(minute, "n{minute}", "uk world")
    _ = rig.at(minute)
  }

  rig
}

test "breaking news replaces the oldest that isn't pinned, whatever its score" {
  var rig = page_of_news()
  rig.tell("pin n1 uk-1")
  rig.scores["n2"] = 900
  rig.break_news(7, "fire", "uk weather")
  expect rig.at(7) == "n1 fire n3 n4 n5 n6"
}

test "of several stories that need a slot, the latest replaces the oldest" {
  var rig = page_of_news()
  rig.publish("live", "uk sport", 1)
  rig.tell("pin live uk-6")
  rig.break_news(7, "fire", "uk weather")
  expect rig.at(7) == "fire n6 n3 n4 n5 live"
}

test "breaking news that keeps its slot doesn't rise over older news, even as it breaks again" {
  var rig = page_of_news()
  rig.now = 7
  rig.tell("breaking n6")
  expect rig.at(7) == "n1 n2 n3 n4 n5 n6"
}

test "a nation's story that's replaced in a UK slot replaces only older news at home" {
  (local_minute, expected) = each((0, "live welsh"), (1, "live local"))
  var rig = Rig {}
  rig.publish("live", "wales sport", 1)
  rig.tell("pin live wales-1")
  rig.break_news(local_minute, "local", "wales crime")
  rig.break_news(1, "welsh", "wales weather")
  rig.tell("pin welsh uk-6")
  _ = rig.at(1)
  rig.tell("unpin welsh")
  for minute in 2..=7 {
    rig.break_news(minute, "n{minute}", "uk world")
    _ = rig.at(minute)
  }

  expect rig.show(:uk) == "n2 n3 n4 n5 n6 n7" and rig.show(:wales) == expected
}

test "of two stories that break in one minute, the first to have broken that day goes first" {
  var rig = Rig {}
  rig.break_news(0, "again", "ni weather")
  _ = rig.at(0)
  rig.publish("pinned", "ni sport", 1)
  rig.tell("pin pinned ni-1")
  rig.break_news(100, "fresh", "ni crime")
  rig.tell("breaking again")
  _ = rig.at(100)
  expect rig.show(:ni) == "pinned again"
}

test "while every other story is in its stay, a withdrawn lead leaves a gap that any story may fill" {
  var rig = full_page()
  rig.tell("withdraw a")
  expect rig.at(1) == "- b c d e f"
  rig.publish("slight", "uk science", 1)
  expect rig.at(2) == "slight b c d e f" and rig.at(31) == "slight b c d e f"
}

test "a story whose topic is at its limit can only replace one of that topic" {
  var rig = full_page()
  rig.publish("vote", "uk politics", 300)
  expect rig.at(30) == "a b c d e vote"
  rig.publish("poll", "uk politics", 400)
  expect rig.at(59) == "a b c d e vote"
  expect rig.at(60) == "a b c d e poll"
}

test "a slot is left empty if only a topic at its limit could fill it" {
  var rig = Rig {}
  rig.publish("rugby", "wales sport", 300)
  rig.publish("darts", "wales sport", 200)
  _ = rig.at(0)
  expect rig.show(:wales) == "rugby -"
}

test "when pins put a topic over its limit, the weakest goes as its stay ends" {
  var rig = full_page()
  rig.publish("vote", "uk politics", 300)
  _ = rig.at(30)
  rig.publish("poll", "uk politics", 1)
  rig.tell("pin poll uk-5")
  expect rig.at(31) == "a b c d poll vote"
  expect rig.at(60) == "a b c d poll e" and rig.departures.get(5) == :over_topic_limit
}

test "of two stories that tie when their topic is over its limit, the later one goes" {
  var rig = Rig {}
  rig.publish("early", "uk sport", 200)
  rig.publish("late", "uk sport", 200)
  rig.publish("pinned", "uk sport", 1)
  _ = rig.at(0)
  rig.tell("pin pinned uk-3")
  expect rig.at(30) == "early - pinned - - -"
}

test "an unpinned story finishes its stay in a UK slot before it goes back to its nation" {
  var rig = full_page()
  rig.publish("welsh", "wales weather", 900)
  rig.tell("pin welsh uk-6")
  _ = rig.at(1)
  rig.tell("unpin welsh")
  expect rig.at(30) == "a b c d e welsh" and rig.show(:wales) == "- -"
  expect rig.at(31) == "a b c d e f" and rig.show(:wales) == "welsh -"
  expect rig.departures.get(5) == :pin_ended
}

test "a story that goes home after its pin waits if its topic has the nation's slot" {
  var rig = full_page()
  rig.publish("rugby", "wales sport", 300)
  rig.publish("darts", "wales sport", 200)
  rig.tell("pin darts uk-6")
  _ = rig.at(1)
  rig.tell("unpin darts")
  expect rig.at(31) == "a b c d e f" and rig.show(:wales) == "rugby -"
}

test "the best story rises to the lead, and nothing between them moves" {
  var rig = full_page()
  rig.scores["e"] = 690
  expect rig.at(30) == "a b c d e f"
  rig.scores["e"] = 691
  expect rig.at(31) == "e b c d a f"
  expect rig.departures.get(4) == :rose_to_lead and rig.departures.get(0) == :outscored_by("e")
}

test "a story finishes its stay before it rises to the lead" {
  var rig = full_page()
  rig.publish("new", "uk science", 200)
  _ = rig.at(30)
  rig.scores["new"] = 900
  expect rig.at(59) == "a b c d e new"
  expect rig.at(60) == "new b c d e a"
}

test "a new story can go straight to the lead, but not a nation's" {
  var rig = full_page()
  rig.publish("welsh", "wales science", 2000)
  rig.publish("new", "uk science", 900)
  expect rig.at(30) == "new b c d e a"
}

test "a withdrawn lead is replaced by the best story that's free to move" {
  var rig = full_page()
  rig.publish("spare", "uk science", 1)
  rig.tell("withdraw a")
  expect rig.at(30) == "b spare c d e f"
}

// The story's move at the latest refresh, if it made one.
fn Rig.move_of(self, story: Str) -> Text? {
  move = try @moves.first_where(move => move.story == story)
  "{wording.route(move)}: {wording.reason(move, @scores)}"
}

// The story fire broke into uk-2 at minute 10, below a lead that scores 600 and is no longer
// pinned.
fn page_with_news_below_the_lead(score: Score) -> Rig {
  var rig = full_page()
  rig.tell("pin a uk-1")
  rig.break_news(10, "fire", "uk weather")
  _ = rig.at(10)
  rig.tell("unpin a")
  rig.scores["fire"] = score
  rig
}

test "breaking news finishes its stay before it wins the lead" {
  var rig = page_with_news_below_the_lead(900)
  expect rig.at(39) == "a fire c d e b"
  expect rig.at(40) == "fire a c d e b"
  expect rig.move_of("fire") == "uk-2 -> uk-1: the best story free to lead; breaking news"
  expect rig.departures.get(0) == :outscored_by("fire")
}

test "breaking news wins the lead only by more than the margin, and as the best story" {
  var rig = page_with_news_below_the_lead(690)
  expect rig.at(40) == "a fire c d e b"
  rig.scores["fire"] = 691
  rig.scores["c"] = 692
  expect rig.at(41) == "c fire a d e b"
}

test "no score wins the lead for pinned breaking news, or from a pin or other breaking news" {
  var rig = page_with_news_below_the_lead(9000)
  rig.tell(each("pin fire uk-2", "pin a uk-1", "breaking a"))
  expect rig.at(40) == "a fire c d e b"
}

test "breaking news doesn't win a lead that's in its stay" {
  var rig = page_with_news_below_the_lead(9000)
  rig.tell("withdraw a")
  expect rig.at(20) == "b fire c d e f"
  expect rig.at(49) == "b fire c d e f" and rig.at(50) == "fire b c d e f"
}

test "a nation's breaking news doesn't win the lead from a UK slot" {
  var rig = full_page()
  rig.break_news(1, "welsh", "wales weather")
  rig.scores["welsh"] = 9000
  rig.tell("pin welsh uk-6")
  _ = rig.at(1)
  rig.tell("unpin welsh")
  expect rig.at(31) == "a b c d e welsh"
}

// The lead a scores 600, and politics has uk-2 and uk-3. The story resigns is waiting, at
// minute 30.
fn page_with_a_full_topic(score: Score) -> Rig {
  var rig = Rig {}
  rig.publish("a", "uk world", 600)
  rig.publish("bill", "uk politics", 200)
  rig.publish("poll", "uk politics", 100)
  _ = rig.at(0)
  rig.now = 30
  rig.publish("resigns", "uk politics", score)
  rig
}

test "a full topic gives up its weaker story for a new lead, or the lower of two that tie" {
  (bill, expected, loser, move) = each(
    (u32(200), "resigns bill a - - -", "poll", "uk-3 -> off: outscored by resigns, 900 to 100"),
    (u32(100), "resigns bill a - - -", "poll", "uk-3 -> off: outscored by resigns, 900 to 100"),
    (u32(99), "resigns a poll - - -", "bill", "uk-2 -> off: outscored by resigns, 900 to 99"),
  )
  var rig = page_with_a_full_topic(900)
  rig.scores["bill"] = bill
  expect rig.at(30) == expected and rig.move_of(loser) == move
  expect rig.move_of("resigns") == "off -> uk-1: outscores a, 900 to 600"
}

test "a full topic gives up no pinned or breaking story for a new lead" {
  var rig = page_with_a_full_topic(900)
  rig.now = 29
  rig.tell("pin poll uk-3")
  if each(false, true) {
    rig.tell("breaking poll")
    _ = rig.at(29)
    rig.tell("unpin poll")
  }

  expect rig.at(30) == "resigns a poll - - -"
}

test "a story with a full topic that doesn't win the lead competes like any other" {
  var rig = page_with_a_full_topic(690)
  expect rig.at(30) == "a bill resigns - - -"
}

test "a story has to beat one of its full topic by more than the margin to lead" {
  (score, expected) = each((u32(115), "poll bill - - - -"), (u32(116), "resigns bill - - - -"))
  var rig = page_with_a_full_topic(score)
  rig.scores["bill"] = 1
  rig.tell("pin bill uk-2")
  rig.tell("withdraw a")
  expect rig.at(30) == expected
}

test "a topic that has three slots below the lead gives up none for it" {
  var rig = page_with_a_full_topic(900)
  rig.publish("vote", "uk politics", 1)
  rig.tell("pin vote uk-4")
  _ = rig.at(29)
  rig.tell("unpin vote")
  expect rig.at(30) == "a bill poll vote - -"
}

fn overtaking_page() -> Rig { Rig { ..full_page(), overtake: 25 } }

test "a story overtakes only by more than the percentage, and both start new stays" {
  var rig = overtaking_page()
  rig.scores["f"] = 250
  expect rig.at(30) == "a b c d e f"
  rig.scores["f"] = 251
  expect rig.at(31) == "a b c d f e"
  expect rig.move_of("f") == "uk-6 -> uk-5: overtakes e, 251 to 200"
  expect rig.move_of("e") == "uk-5 -> uk-6: overtaken by f, 251 to 200"
  rig.scores["e"] = 320
  expect rig.at(60) == "a b c d f e" and rig.at(61) == "a b c d e f"
}

test "the higher of two that tie overtakes, and a story that goes down may swap again" {
  var rig = overtaking_page()
  rig.scores["b"] = 10
  rig.scores["c"] = 200
  rig.scores["f"] = 300
  expect rig.at(30) == "a d f e c b"
  expect rig.move_of("b")
    == "uk-2 -> uk-6: overtaken by d, 300 to 10; overtaken by e, 200 to 10; overtaken by c, 200 to 10"
  expect rig.move_of("c") == "uk-3 -> uk-5: overtaken by f, 300 to 200; overtakes b, 200 to 10"
}

test "overtaking passes over the lead, pins, breaking news and gaps" {
  var rig = overtaking_page()
  rig.tell("pin a uk-1")
  rig.tell("pin b uk-2")
  rig.tell("pin c uk-3")
  rig.tell("breaking d")
  _ = rig.at(0)
  rig.tell("unpin a")
  rig.tell("unpin b")
  rig.tell("withdraw e")
  for story in ["b", "c", "d"] { rig.scores[story] = 1 }
  rig.scores["f"] = 690
  rig.overtake = 0
  expect rig.at(30) == "a f c d - b"
}

test "a newcomer overtakes at once, but not a story that's in its stay" {
  var rig = overtaking_page()
  rig.tell("withdraw c")
  rig.publish("slight", "uk science", 1)
  expect rig.at(10) == "a b slight d e f"
  rig.publish("new", "uk culture", 450)
  expect rig.at(30) == "a b slight new d e"
  expect rig.move_of("new") == "off -> uk-4: outscores f, 450 to 100; overtakes d, 450 to 300"
}

test "stories swap even when their topic is over its limit" {
  var rig = Rig { overtake: 25 }
  rig.publish("lead", "uk world", 900)
  for index, story in ["x", "y", "z"] {
    rig.publish(story, "uk sport", u32(100 + index * 100))
    rig.tell("pin {story} uk-{index + 2}")
  }

  _ = rig.at(0)
  rig.tell("pin x uk-5")
  _ = rig.at(20)
  for story in ["x", "y", "z"] { rig.tell("unpin {story}") }
  expect rig.at(30) == "lead - z y x -"
}

// The stories a to f go stale at minute 60. Any others are published at minute 20.
fn aging_page() -> Rig { Rig { ..full_page(), max_age: 60, now: 20 } }

test "a story leaves at the maximum age, and a weaker one or none takes its slot" {
  var rig = aging_page()
  rig.publish("slight", "uk science", 1)
  expect rig.at(59) == "a b c d e f"
  expect rig.at(60) == "slight - - - - -"
  expect rig.move_of("a") == "uk-1 -> off: too old, at 60 min"
}

test "a stale story finishes its stay, and counts towards its topic until then" {
  var rig = Rig { max_age: 10 }
  rig.publish("rugby", "wales sport", 300)
  _ = rig.at(0)
  rig.now = 25
  rig.publish("darts", "wales sport", 900)
  _ = rig.at(29)
  expect rig.show(:wales) == "rugby -"
  _ = rig.at(30)
  expect rig.show(:wales) == "darts -" and rig.departures.get(10) == :too_old(30)
}

test "a pin or breaking news holds an old story, or brings it back, without resetting its age" {
  var rig = aging_page()
  rig.tell("pin c uk-3")
  expect rig.at(60) == "- - c - - -"
  rig.tell("unpin c")
  rig.tell("pin e uk-2")
  rig.tell("breaking f")
  expect rig.at(60) == "f e - - - -" and rig.at(119) == "f e - - - -"
  expect rig.at(120) == "- e - - - -" and rig.departures.get(0) == :too_old(120)
}

test "an old story that's unpinned finishes its stay, and doesn't go home" {
  var rig = Rig { max_age: 60 }
  rig.publish("welsh", "wales weather", 900)
  rig.tell("pin welsh uk-2")
  _ = rig.at(100)
  rig.tell("unpin welsh")
  expect rig.at(129) == "- welsh - - - -"
  expect rig.at(130) == "- - - - - -" and rig.move_of("welsh") == "uk-2 -> off: too old, at 130 min"
}

test "a stale story that's displaced during its stay takes no other slot" {
  var rig = Rig { ..full_page(), max_age: 10 }
  rig.break_news(10, "fire", "uk weather")
  rig.tell("pin f uk-2")
  expect rig.at(10) == "fire f c d e -"
  expect rig.departures.get(0) == :lost_to_breaking("fire")
    and rig.departures.get(1) == :lost_to_pin("f")
}

test "a stale story leaves before its topic is counted" {
  var rig = aging_page()
  rig.publish("vote", "uk politics", 200)
  expect rig.at(30) == "a b c d e vote"
  rig.publish("poll", "uk politics", 1)
  rig.tell("pin poll uk-5")
  expect rig.at(60) == "vote - - - poll -" and rig.departures.get(5) == :rose_to_lead
}

test "a stale story that's finishing its stay neither leads nor overtakes" {
  var rig = Rig { max_age: 40, overtake: 0 }
  rig.publish("lead", "uk world", 900)
  rig.publish("late", "uk crime", 800)
  rig.tell("pin late uk-3")
  _ = rig.at(0)
  rig.tell("pin late uk-4")
  _ = rig.at(20)
  rig.tell("unpin late")
  rig.publish("x", "uk sport", 2)
  rig.publish("y", "uk health", 1)
  expect rig.at(40) == "x y - late - -" and rig.at(50) == "x y - - - -"
}
