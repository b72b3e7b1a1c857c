// The old Python module, in this program's terms. Its answers are checked here before they're used.
import ./desk { Desk }
import ./events { Event, Minute }
import ./layout { slot_name }
import ./old_reasons { SortedPage }
import ./page { Page, Placement }
import ./python { Filled, Homepage, Score, Spell }

// One copy of the module, with its own memory of where stories have been.
pub type Legacy { homepage: Homepage }

pub data WrongAnswer { at: Minute, problem: Text }

pub fn Legacy.open() -> Legacy { Legacy { homepage: Homepage.open() } }

pub fn Legacy.tell(edit self, now: Minute, event: Event) {
  match event {
    :publish(story) => @homepage.publish(now, story)
    :readers(story, count) => @homepage.set_readers(story, count)
    :breaking(story) => @homepage.mark_breaking(now, story)
    :pin(story, slot) => @homepage.pin(story, slot_name(slot))
    :unpin(story) => @homepage.unpin(story)
    :withdraw(story) => @homepage.withdraw(story)
  }
}

// Has a score for every story that's published and not withdrawn.
pub fn Legacy.scores(self, desk: Desk, now: Minute) -> Map<Text, Score> {
  scores = @homepage.scores(now)
  for story, _ in desk.stories {
    if desk.is_live(story) and not scores.has(story) {
      fail WrongAnswer { at: now, problem: "{story} has no score" }
    }
  }

  scores
}

pub fn Legacy.remember(edit self, page: Page, now: Minute) {
  showing = Map.of_pairs(page.occupants.map((slot, occupant) => (slot_name(slot), occupant.story)))
  @homepage.remember(now, showing)
}

pub fn Legacy.history(self, story: Str) -> List<Spell> { @homepage.history(story) }

// The old placement.
pub fn Legacy.place(self, before: Page, desk: Desk, now: Minute) -> Placement {
  claim if succeeds { has_nothing_withdrawn(result, desk) }

  old_reasons.explain(before, checked_page(@homepage.fill(now), desk, now), desk, now)
}

pub spec fn has_nothing_withdrawn(placement: Placement, desk: Desk) -> Bool {
  every _, seat in placement.seats { not desk.withdrawn.has(seat.story) }
}

fn checked_page(filled: Filled, desk: Desk, now: Minute) -> SortedPage {
  claim if succeeds {
    every _, choice in result.choices { not desk.withdrawn.has(choice.story) }
  }

  var sorted = SortedPage.empty(filled.crowded_out)
  for entry in filled.slots {
    slot = layout.slot_named(entry.slot)
      else fail WrongAnswer { at: now, problem: "there's no slot {entry.slot}" }
    if not desk.is_live(entry.story) {
      fail WrongAnswer { at: now, problem: "{entry.story} is withdrawn or unpublished" }
    }

    if sorted.slot_of(entry.story) is not none {
      fail WrongAnswer { at: now, problem: "{entry.story} is on the page twice" }
    }

    sorted.add(slot, entry.story, entry.basis)
  }

  sorted
}
