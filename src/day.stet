// A whole news day, read from its file.
import ./desk { Desk }
import ./events { Minute, TimedEvent }

// The events are in order of time, and a Desk can apply them in that order.
pub type Day { pub readonly events: List<TimedEvent> }
  claim is_in_order(@events)

spec fn is_in_order(timed: [TimedEvent]) -> Bool {
  every later in 0..timed.size {
    every earlier in 0..later { timed[earlier].at <= timed[later].at }
  }
}

pub data BadLine { number: Int, message: Text }

pub fn Day.parse(text: Str) -> Day {
  var timed_events = List<TimedEvent>(), newsdesk = Desk.new()
  with_lf = text.replace("\r\n", "\n").replace("\r", "\n")
  for index, line in with_lf.lines() {
    number = index + 1
    parsed = events.parse_line(line) catch e { fail BadLine { number, message: e.message } }
    timed = parsed else continue
    if timed_events.last() is some(previous) and timed.at < previous.at {
      fail BadLine { number, message: "the time is earlier than the last event's" }
    }

    if newsdesk.mistake_in(timed.event) is some(mistake) {
      fail BadLine { number, message: mistake.message }
    }

    newsdesk.apply(timed.at, timed.event)
    timed_events.push(timed)
  }

  Day { events: timed_events }
}

// How many of the events have happened by the end of that minute.
pub fn Day.count_by(self, now: Minute) -> Size {
  claim result <= @events.size
  claim every index, timed in @events { (index < result) == (timed.at <= now) }

  @events.partition_point(timed => timed.at <= now)
}

test "a day saved on Windows is read" {
  day = Day.parse("\u{feff}# Monday\r\n06:00 publish a uk world 3 A\r\n\r\n06:00 breaking a\r\n")
  expect day.events.map(timed => timed.event.story_name()) == ["a", "a"]
}

test "a day whose lines end in a bare CR is read" {
  day = Day.parse("{each("", "# Monday\r")}06:00 publish a uk world 3 A\r06:10 withdraw a\r")
  expect day.events.map(timed => timed.at) == [360, 370]
}

test "a mistake is reported with its line" {
  (line, message) = each(
    ("6am unpin a", "expected a time from 00:00 to 23:59"),
    ("05:59 unpin a", "the time is earlier than the last event's"),
    ("06:00 unpin b", "no story with that name has been published yet"),
    ("06:00 publish a uk sport 1 B", "a story with that name has already been published"),
    ("06:00 pin a ni-1", "a nation's slots take only that nation's stories"),
  )
  expect Day.parse("06:00 publish a uk world 3 A\n\n{line}") fails BadLine { number: 3, message }
}
