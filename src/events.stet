// What can happen in a news day, and how one line of a day's file says it.
import ./layout { Section, Slot }

pub const day_minutes = 24 * 60

// Minutes since midnight.
pub type Minute = Int where 0 <= it < day_minutes

pub type Topic = politics | business | health | world | weather | crime | science | culture | sport

// How much the newsroom thinks that a story matters. 5 is the most.
pub type Priority = Int where 1 <= it <= 5

// `name` is the newsroom's one-word slug for the story, by which every other event refers to it.
pub data Story { name: Text, section: Section, topic: Topic, priority: Priority, headline: Text }

pub type Event =
  | publish(Story)
  | readers(story: Text, count: u32)
  | breaking(story: Text)
  | pin(story: Text, slot: Slot)
  | unpin(story: Text)
  | withdraw(story: Text)

pub fn Event.story_name(self) -> Str {
  match self {
    :publish(story) => story.name
    :readers(name, _) | :breaking(name) | :pin(name, _) | :unpin(name) | :withdraw(name) => name
  }
}

pub data TimedEvent { at: Minute, event: Event }

pub table SyntaxError | message: Str {
  bad_time            | "expected a time from 00:00 to 23:59"
  bad_event           | "expected publish, readers, breaking, pin, unpin or withdraw, and what it takes"
  bad_name            | "a story's name has only the letters a to z, digits and hyphens"
  bad_section         | "expected uk, england, scotland, wales or ni"
  bad_topic           | "expected politics, business, health, world, weather, crime, science, culture or sport"
  bad_priority        | "expected a priority from 1 to 5"
  bad_readers         | "expected a number of readers from 0 to 4294967295"
  bad_slot            | "expected a slot from uk-1 to uk-6, or a nation's, such as wales-1 or wales-2"
}

pub fn clock(minute: Minute) -> Text { "{(minute / 60).zero_pad(2)}:{(minute % 60).zero_pad(2)}" }

fn parse_clock(text: Str) -> Minute? {
  (hour_digits, some(minute_digits)) = text.cut(':') else return none
  if hour_digits.size != 2 or minute_digits.size != 2 { return none }
  hours = try hour_digits.parse_digits(10)
  minutes = try minute_digits.parse_digits(10)
  if hours < 24 and minutes < 60 { Minute.of(hours * 60 + minutes) } else { none }
}

fn parse_name(word: Str) -> Text {
  if not word.bytes.all(byte => byte is 'a'..='z' | '0'..='9' | '-') { fail SyntaxError.bad_name }
  word
}

fn parse_story(words: [Str]) -> Story {
  [name, section, topic, priority, _, ..] = words else fail SyntaxError.bad_event
  Story {
    name: parse_name(name),
    section: Section.from_name(section) else fail SyntaxError.bad_section,
    topic: Topic.from_name(topic) else fail SyntaxError.bad_topic,
    priority: Priority.of(priority.to_int() else fail SyntaxError.bad_priority)
      else fail SyntaxError.bad_priority,
    headline: words[4..].join(" "),
  }
}

fn parse_event(words: [Str]) -> Event {
  match words {
    ["publish", ..] => :publish(parse_story(words[1..]))
    ["readers", story, digits] => {
      count = digits.to_u64() else fail SyntaxError.bad_readers
      :readers(parse_name(story), u32.of(count) else fail SyntaxError.bad_readers)
    }
    ["breaking", story] => :breaking(parse_name(story))
    ["pin", story, slot] =>
      :pin(parse_name(story), layout.slot_named(slot) else fail SyntaxError.bad_slot)
    ["unpin", story] => :unpin(parse_name(story))
    ["withdraw", story] => :withdraw(parse_name(story))
    else => fail SyntaxError.bad_event
  }
}

// Reads a line such as "09:30 pin budget uk-1". Returns none for a blank line or a # comment.
pub fn parse_line(line: Str) -> TimedEvent? {
  words = line.words().list()
  time = try words.first()
  if time.starts_with("#") { return none }
  at = parse_clock(time) else fail SyntaxError.bad_time
  TimedEvent { at, event: parse_event(words[1..]) }
}
