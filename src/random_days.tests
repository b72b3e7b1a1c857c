// Draws days for other tests to replay, and policies to replay them with.
import random
import ./events
import ./placer { Policy }

// A busy evening, with few topics and nations so that stories compete. It has bursts, in which
// stories tie and events share a minute, and lulls, in which stays and breaking news run out.
// Now and then, several stories break together in one section.
pub fn random_day(seed: u64) -> Text {
  var rng = random.new(seed), text = "", sections = List<Str>(), minute = 19 * 60 + rng.below(10)
  pace = rng.between(2, 9)
  nations = ["england", "scotland", "wales", "ni"]
  places = ["uk", "uk", "uk", nations[rng.below(4)], nations[rng.below(4)]]
  var story = 0
  while minute < 24 * 60 {
    if rng.below(3) > 0 { story = rng.below(max(sections.size, 1)) }
    kind = if sections.is_empty() { 0 } else { rng.below(15) }
    line = match kind {
      0..=4 => {
        section = places[rng.below(5)]
        topic = ["sport", "world", "crime", "weather"][rng.below(4)]
        story = sections.size
        sections.push(section)
        "publish s{story} {section} {topic} {rng.between(1, 5)} Words"
      }
      5..=7 => "readers s{story} {rng.below(1 << rng.below(24))}"
      8 => "breaking s{story}"
      9 => "pin s{story} uk-{rng.between(1, 6)}"
      10 => "pin s{story} {sections[story]}-{rng.between(1, 2)}"
      11..=13 => "unpin s{story}"
      else => "withdraw s{story}"
    }

    text.add("{events.clock(minute)} {line}\n")
    if rng.below(80) == 0 {
      section = places[rng.below(5)]
      for _ in 0..rng.between(2, 4) {
        name = "s{sections.size}"
        sections.push(section)
        text.add("{events.clock(minute)} publish {name} {section} world 3 Words\n")
        text.add("{events.clock(minute)} breaking {name}\n")
      }
    }

    minute += if rng.below(80) == 0 { rng.below(70) } else { rng.below(pace) }
  }

  text
}

// A night on which there's more breaking news than there are slots, in the UK and in one nation.
// Stories break again and again, often in one minute, and pins are brief, so that the nation's
// breaking news is left in UK slots.
pub fn breaking_night(seed: u64) -> Text {
  var rng = random.new(seed), text = "", minute = 22 * 60, pinned = List<Int>()
  sections = List.filled_by(16, index => if index < 10 { "uk" } else { "wales" })
  for index, section in sections {
    topic = ["sport", "world", "crime", "weather"][rng.below(4)]
    text.add("22:00 publish s{index} {section} {topic} {rng.between(1, 5)} Words\n")
  }

  while minute < 24 * 60 {
    story = rng.below(sections.size)
    line = match rng.below(40) {
      0..=21 => "breaking s{story}"
      22..=29 => {
        pinned.push(story)
        slot = if rng.below(4) > 0 {
          "uk-{rng.between(1, 6)}"
        } else {
          "{sections[story]}-{rng.between(1, 2)}"
        }

        "pin s{story} {slot}"
      }
      30..=38 => "unpin s{pinned.pop() else story}"
      else => "withdraw s{story}"
    }

    text.add("{events.clock(minute)} {line}\n")
    minute += if rng.below(80) == 0 { rng.below(70) } else { rng.below(3) }
  }

  text
}

// A night on which the lead is often free, and the stories that want it mostly have full topics.
// There are only three topics, and it's quiet enough for stays to end.
pub fn contested_night(seed: u64) -> Text {
  var rng = random.new(seed), text = "", minute = 20 * 60, count = 0, pinned = List<Int>()
  while minute < 24 * 60 {
    story = max(count - 1 - rng.below(8), 0)
    line = match if count < 4 { 0 } else { rng.below(16) } {
      0..=5 => {
        count += 1
        topic = ["sport", "world", "crime"][rng.below(3)]
        "publish s{count - 1} uk {topic} {rng.between(1, 5)} Words"
      }
      6..=7 => "readers s{story} {rng.below(1 << rng.below(24))}"
      8..=9 => "breaking s{story}"
      10 => {
        pinned.push(story)
        "pin s{story} uk-{max(rng.between(-2, 6), 1)}"
      }
      11..=13 => "unpin s{pinned.pop() else story}"
      else => "withdraw s{story}"
    }

    text.add("{events.clock(minute)} {line}\n")
    if rng.below(2) == 0 { minute += rng.below(25) }
  }

  text
}

// Mostly a busy evening, and now and then a night of breaking news.
pub fn mixed_day(seed: u64) -> Text {
  if seed % 4 == 3 { breaking_night(seed) } else { random_day(seed) }
}

// A test takes these numbers as a parameter, and asks for the kind of policy that it's about.
pub data Drawn { stay: u8, margin: u8, percent: u8, has_overtaking: Bool, age: u8 }

pub fn Drawn.plain(self) -> Policy { Policy { stay: 1 + Int(@stay) % 45, margin: @margin % 60 } }

pub fn Drawn.with_overtaking(self) -> Policy { Policy { ..@plain(), overtake: u16(@percent % 60) } }

pub fn Drawn.with_or_without_overtaking(self) -> Policy {
  if @has_overtaking { @with_overtaking() } else { @plain() }
}

// Its stays are longer, so that stories often go stale during one.
pub fn Drawn.with_max_age(self) -> Policy {
  Policy {
    ..@with_or_without_overtaking(),
    stay: 1 + Int(@stay) % 90,
    max_age: 1 + Int(@age) % 150,
  }
}
