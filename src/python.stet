// The calls into the old Python module, legacy/homepage.py. python.py answers them.
import glue { LibraryError }
import ./events { Minute, Story }

pub type Score = u32

pub type Basis = pinned | breaking | score
pub data FilledSlot { slot: Text, story: Text, basis: Basis }

// `crowded_out` has the stories that were passed over because of their topic.
pub data Filled { slots: List<FilledSlot>, crowded_out: List<Text> }

// A story's time in one slot. `end` is none if it's still there.
pub data Spell { slot: Text, start: Minute, end: Minute? }

pub foreign type Homepage

pub port Python {
  Homepage.open() -> Homepage fails LibraryError
  Homepage.publish(edit self, now: Minute, story: Story) fails LibraryError
  Homepage.set_readers(edit self, story: Str, count: u32) fails LibraryError
  Homepage.mark_breaking(edit self, now: Minute, story: Str) fails LibraryError
  Homepage.pin(edit self, story: Str, slot: Str) fails LibraryError
  Homepage.unpin(edit self, story: Str) fails LibraryError
  Homepage.withdraw(edit self, story: Str) fails LibraryError
  Homepage.scores(self, now: Minute) readonly -> Map<Text, Score> fails LibraryError
  Homepage.fill(self, now: Minute) readonly -> Filled fails LibraryError
  Homepage.remember(edit self, now: Minute, showing: Map<Text, Text>) fails LibraryError
  Homepage.history(self, story: Str) readonly -> List<Spell> fails LibraryError
}
