import ./helpers { event_of, tell }
import ./layout { Slot }
import ./page { Departure }
import ./python { FilledSlot, Python }

type Rig { legacy: Legacy, desk: Desk = Desk.new(), page: Page = Page.empty() }

// Publishes three stories at midnight, which the old module puts in uk-1 to uk-3.
fn rig() -> Rig {
  var made = Rig { legacy: Legacy.open() }
  for story in ["a uk world 5", "b uk world 4", "c uk crime 3"] {
    made.tell("publish {story} Words")
  }

  _ = made.refresh()
  made
}

fn Rig.tell(edit self, line: Str) {
  tell(edit @desk, 0, line)
  @legacy.tell(0, event_of(line))
}

fn Rig.refresh(edit self) -> Map<Slot, Departure> {
  placement = @legacy.place(@page, @desk, 0)
  @page = @page.after(placement, 0)
  @legacy.remember(@page, 0)
  placement.departures
}

test "the scores are the Python module's, and allow for the pages that it was told of" {
  made = rig()
  expect made.legacy.scores(made.desk, 0) == Map.of_pairs([("a", u32(500)), ("b", 400), ("c", 300)])
  expect made.legacy.scores(made.desk, 360)
    == Map.of_pairs([("a", u32(114)), ("b", 125), ("c", 94)])
}

test "each departure from the old page has its reason" {
  (line, slot, reason) = each(
    ("withdraw a", 0, Departure.withdrawn),
    ("withdraw a", 1, Departure.sorted),
    ("pin c uk-1", 0, Departure.lost_to_pin("c")),
    ("pin c uk-1", 2, Departure.pinned_elsewhere),
    ("breaking c", 0, Departure.lost_to_breaking("c")),
    ("breaking c", 2, Departure.rose_as_breaking),
    ("publish d uk world 5 D", 1, Departure.over_topic_limit),
  )
  var made = rig()
  made.tell(line)
  expect made.refresh().get(slot) == reason
}

test "a nation's story leaves a UK slot when its pin ends" {
  var made = rig()
  made.tell("publish w wales sport 5 W")
  made.tell("pin w uk-6")
  _ = made.refresh()
  made.tell("unpin w")
  expect made.refresh() == Map.of_pairs([(5, Departure.pin_ended)])
}

test "a waiting story that outscores one that broke with it is only re-sorted" {
  var made = rig()
  for story in ["x", "y", "z"] {
    made.tell("publish {story} ni world 3 Words")
    made.tell("breaking {story}")
  }

  _ = made.refresh()
  made.tell("readers z 9000")
  next = made.legacy.place(made.page, made.desk, 1)
  expect next.story_in(12) == "z" and next.seats.get(12)?.arrival == :sorted_as_breaking
  expect next.departures == Map.of_pairs([(12, Departure.sorted), (13, Departure.sorted)])
}

test "a page that breaks a rule is refused" {
  (slot, story, problem) = each(
    ("wales-1", "a", "a is on the page twice"),
    ("uk-2", "b", "b is withdrawn or unpublished"),
    ("uk-2", "z", "z is withdrawn or unpublished"),
    ("uk-9", "c", "there's no slot uk-9"),
  )
  var made = rig()
  made.tell("withdraw b")
  first = FilledSlot { slot: "uk-1", story: "a", basis: :score }
  filled = Filled { slots: [first, FilledSlot { slot, story, basis: :score }], crowded_out: [] }
  expect checked_page(filled, made.desk, 7) fails WrongAnswer { at: 7, problem }
}

test "a missing score is refused" {
  expect Legacy.open().scores(rig().desk, 7) fails WrongAnswer { at: 7, problem: "a has no score" }
}
