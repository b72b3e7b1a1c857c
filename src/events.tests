fn event_of(text: Str) -> Event? { parse_line("09:30 {text}")?.event }

test "each kind of event is read" {
  expect event_of("publish m4  wales weather 3   Floods close  the M4") == :publish(Story {
    name: "m4",
    section: :wales,
    topic: :weather,
    priority: 3,
    headline: "Floods close the M4",
  })

  expect event_of("readers m4 1200") == :readers("m4", 1200)
  expect event_of("breaking m4") == :breaking("m4")
  expect event_of("pin m4 wales-2") == :pin("m4", 11)
  expect event_of("unpin m4") == :unpin("m4")
  expect event_of("withdraw m4") == :withdraw("m4")
}

test "blank lines and comments hold no event" {
  expect parse_line(each("", " \t", "# 09:30 withdraw m4", "  #note")) is none
}

test "a time reads back as it's printed" (minute: Minute) {
  expect parse_line("{clock(minute)} unpin a")?.at == minute
}

test "a time has to be on the 24-hour clock" {
  time = each("24:00", "09:60", "9:30", "0930", "-1:30", "09:+5", "09:30:00")
  expect parse_line("{time} unpin a") fails :bad_time
}

test "each mistake is named" {
  expect event_of(
    each("", "promote a", "pin a", "unpin a b", "publish a uk sport 3")
  ) fails :bad_event
  expect event_of("withdraw Budget") fails :bad_name
  expect event_of("publish a france sport 3 A") fails :bad_section
  expect event_of("publish a uk Sport 3 A") fails :bad_topic
  expect event_of("publish a uk sport {each("0", "6", "high")} A") fails :bad_priority
  expect event_of("readers a {each("-1", "4294967296", "many")}") fails :bad_readers
  expect event_of("pin a {each("uk-7", "wales-3", "1")}") fails :bad_slot
}
