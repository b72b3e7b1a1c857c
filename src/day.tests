import ./random_days { random_day }

test "each line of a random day is an event, however it ends" (seed: u64, endings: [u8; 5]) {
  lines = random_day(seed).lines().map(line => "{line}")
  var text = ""
  for index, line in lines {
    text.add(line + ["\n", "\r\n", "\r"][endings[index % 5] % 3])
  }

  expect Day.parse(text).events == lines.filter_map(line => events.parse_line(line))

  // They're counted alike too.
  expect Day.parse(text + "oops") fails BadLine {
    number: lines.size + 1,
    message: events.SyntaxError.bad_time.message,
  }
}
