"""The homepage: scores stories, fills the slots, and remembers where each story has been.

Times are minutes since midnight, and stories and slots go by their names. At each refresh:

    slots, crowded_out = page.fill(now)
    page.remember(now, dict((slot, name) for slot, (name, basis) in slots.items()))
"""
import collections
import math

# Each section's name, its number of slots, and how many of them one topic may have.
SECTIONS = [("uk", 6, 2), ("england", 2, 1), ("scotland", 2, 1), ("wales", 2, 1), ("ni", 2, 1)]
LEAD = "uk-1"

BREAKING_MINUTES = 60
BREAKING_BOOST = 1.5

# The minutes in which a story loses half its score.
HALF_LIFE = {"weather": 240, "sport": 240, "science": 600, "culture": 600}
DEFAULT_HALF_LIFE = 360

# A story's score is halved once it has been on show for this long. Time as the lead counts double.
FATIGUE_MINUTES = 600

PINNED, BREAKING, SCORE = "pinned", "breaking", "score"


class Spell(object):
    """A story's time in one slot. `end` is None while it's still there."""

    def __init__(self, slot, start):
        self.slot = slot
        self.start = start
        self.end = None

    def minutes(self, now):
        return (now if self.end is None else self.end) - self.start


class Story(object):
    def __init__(self, name, section, topic, priority, published):
        self.name = name
        self.section = section
        self.topic = topic
        self.priority = priority
        self.published = published
        self.readers = 0
        self.broke = None
        self.spells = []

    def is_breaking(self, now):
        return self.broke is not None and now < self.broke + BREAKING_MINUTES

    def exposure(self, now):
        return sum(spell.minutes(now) * (2 if spell.slot == LEAD else 1) for spell in self.spells)

    def score(self, now):
        points = 100.0 * self.priority + 25 * math.log2(1 + self.readers / 1000.0)
        points *= 0.5 ** ((now - self.published) / HALF_LIFE.get(self.topic, DEFAULT_HALF_LIFE))
        points /= 1 + self.exposure(now) / FATIGUE_MINUTES
        if self.is_breaking(now):
            points *= BREAKING_BOOST
        return int(round(points))


class Homepage(object):
    def __init__(self):
        self.stories = {}  # Every story, in order of publication.
        self.withdrawn = set()
        self.pins = {}  # slot -> name
        self.showing = {}  # slot -> name

    def publish(self, now, name, section, topic, priority):
        self.stories[name] = Story(name, section, topic, priority, now)

    def set_readers(self, name, count):
        self.stories[name].readers = count

    def mark_breaking(self, now, name):
        self.stories[name].broke = now

    def pin(self, name, slot):
        if name not in self.withdrawn:
            self.unpin(name)
            self.pins[slot] = name

    def unpin(self, name):
        self.pins = dict((slot, other) for slot, other in self.pins.items() if other != name)

    def withdraw(self, name):
        self.unpin(name)
        self.withdrawn.add(name)

    def scores(self, now):
        """Returns {name: score} for the stories that haven't been withdrawn."""
        return dict(
            (name, story.score(now))
            for name, story in self.stories.items()
            if name not in self.withdrawn
        )

    def fill(self, now):
        """Sorts the page afresh: pins, then the latest breaking news, then the best scores.

        Returns {slot: (name, basis)}, and the names that were passed over for their topic.
        """
        scores = self.scores(now)
        slots = dict((slot, (name, PINNED)) for slot, name in self.pins.items())
        pinned = set(self.pins.values())
        crowded_out = []

        def rank(story):
            return (-story.broke if story.is_breaking(now) else 1, -scores[story.name])

        ranked = sorted((self.stories[name] for name in scores if name not in pinned), key=rank)
        for section, size, topic_limit in SECTIONS:
            names = ["%s-%d" % (section, number) for number in range(1, size + 1)]
            free = [slot for slot in names if slot not in slots]
            topics = collections.Counter(
                self.stories[self.pins[slot]].topic for slot in names if slot in self.pins
            )
            for story in ranked:
                if not free:
                    break
                if story.section != section:
                    continue
                if story.is_breaking(now) or topics[story.topic] < topic_limit:
                    slots[free.pop(0)] = (story.name, BREAKING if story.is_breaking(now) else SCORE)
                    topics[story.topic] += 1
                else:
                    crowded_out.append(story.name)
        return slots, crowded_out

    def remember(self, now, showing):
        """Notes that {slot: name} went live at `now`, whoever chose it."""
        for slot, name in self.showing.items():
            if showing.get(slot) != name:
                self.stories[name].spells[-1].end = now
        for slot, name in showing.items():
            if self.showing.get(slot) != name:
                self.stories[name].spells.append(Spell(slot, now))
        self.showing = dict(showing)

    def history(self, name):
        """Returns the story's Spells, earliest first."""
        return list(self.stories[name].spells)
