// The shape of the homepage. Each nation has an edition, which shows the six UK slots and then two
// slots of its own.

// A run of slots, and the stories that are written for it.
pub table Section | first_slot: Slot | topic_limit: Int {
  uk              | 0                | 2
  england         | 6                | 1
  scotland        | 8                | 1
  wales           | 10               | 1
  ni              | 12               | 1
}

pub table Edition | title: Str         | section: Section {
  england         | "England"          | :england
  scotland        | "Scotland"         | :scotland
  wales           | "Wales"            | :wales
  ni              | "Northern Ireland" | :ni
}

// On any one edition, a slot with a lower number is higher on the page.
pub type Slot = Int where 0 <= it < 14

pub const lead: Slot = 0
pub const slots: List<Slot> = [0, 1, 2, 3, 4, 5, 6, 7, 8, 9, 10, 11, 12, 13]

pub table section_of(slot: Slot) -> Section {
  0..=5   => :uk
  6..=7   => :england
  8..=9   => :scotland
  10..=11 => :wales
  else    => :ni
}

pub fn Section.slots(self) -> List<Slot> { slots.filter(slot => section_of(slot) == self) }

pub fn Edition.shows(self, slot: Slot) -> Bool {
  section_of(slot) == :uk or section_of(slot) == @section
}

// The name that editors use, such as uk-1 or wales-2.
pub fn slot_name(slot: Slot) -> Text {
  section = section_of(slot)
  "{section.name}-{slot - section.first_slot + 1}"
}

pub fn slot_named(name: Str) -> Slot? { slots.first_where(slot => slot_name(slot) == name) }

test "an edition has the UK slots and then its own" {
  expect slots.filter(slot => Edition.wales.shows(slot)).map(slot => slot_name(slot))
    == ["uk-1", "uk-2", "uk-3", "uk-4", "uk-5", "uk-6", "wales-1", "wales-2"]
}

test "each section's slots are numbered from 1" {
  section = each(Section.all)
  expect slot_named("{section.name}-1") == section.slots().first()
  expect slot_named("{section.name}-{section.slots().size}") == section.slots().last()
  expect slot_named("{section.name}-0") is none and slot_named("{section.name}-7") is none
}
