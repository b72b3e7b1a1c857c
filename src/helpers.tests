// Lets a test write an event as it's written in a day's file, but without the time.
import ./desk { Desk }
import ./events { Event, Minute }

pub fn event_of(line: Str) -> Event {
  (events.parse_line("00:00 {line}") else panic("the line has an event")).event
}

pub fn tell(edit desk: Desk, now: Minute, line: Str) { desk.apply(now, event_of(line)) }
