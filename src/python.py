"""The Python side of python.stet. It only converts values for the old module."""
import homepage
from stet import Basis, Filled, FilledSlot, Spell


class Homepage:
    def __init__(self):
        self.page = homepage.Homepage()

    @staticmethod
    def open():
        return Homepage()

    def publish(self, now, story):
        self.page.publish(now, story.name, story.section.value, story.topic.value, story.priority)

    def set_readers(self, story, count):
        self.page.set_readers(story, count)

    def mark_breaking(self, now, story):
        self.page.mark_breaking(now, story)

    def pin(self, story, slot):
        self.page.pin(story, slot)

    def unpin(self, story):
        self.page.unpin(story)

    def withdraw(self, story):
        self.page.withdraw(story)

    def scores(self, now):
        return self.page.scores(now)

    def fill(self, now):
        slots, crowded_out = self.page.fill(now)
        filled = [FilledSlot(slot, story, Basis(basis)) for slot, (story, basis) in slots.items()]
        return Filled(filled, crowded_out)

    def remember(self, now, showing):
        self.page.remember(now, showing)

    def history(self, story):
        return [Spell(spell.slot, spell.start, spell.end) for spell in self.page.history(story)]
