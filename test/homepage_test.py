#!/usr/bin/env python3
"""Tests the old Python module by itself."""
import pathlib
import sys
import unittest

sys.path.insert(0, str(pathlib.Path(__file__).resolve().parent.parent / "legacy"))
from homepage import Homepage


def page_with(*stories):
    page = Homepage()
    for story in stories:
        name, section, topic, priority = story.split()
        page.publish(0, name, section, topic, int(priority))
    return page


class Scores(unittest.TestCase):
    def test_a_score_halves_at_its_topics_pace(self):
        page = page_with("vote uk politics 4", "match uk sport 4")
        self.assertEqual(page.scores(0), {"vote": 400, "match": 400})
        self.assertEqual(page.scores(720), {"vote": 100, "match": 50})

    def test_readers_and_breaking_news_raise_a_score(self):
        page = page_with("a uk world 2", "b uk world 2")
        page.set_readers("a", 3000)
        page.mark_breaking(0, "b")
        self.assertEqual(page.scores(0), {"a": 250, "b": 300})
        self.assertEqual(page.scores(360)["b"], 100)

    def test_time_on_show_lowers_a_score_and_the_lead_most(self):
        page = page_with("lead uk world 4", "second uk world 4", "unseen uk world 4")
        page.remember(0, {"uk-1": "lead", "uk-2": "second"})
        page.remember(300, {})
        self.assertEqual(page.scores(360), {"lead": 100, "second": 133, "unseen": 200})


class Memory(unittest.TestCase):
    def test_it_knows_where_a_story_has_been_and_for_how_long(self):
        page = page_with("a uk world 4")
        for now, slot in [(0, "uk-2"), (10, "uk-2"), (25, "uk-1"), (30, None), (50, "uk-2")]:
            page.remember(now, {slot: "a"} if slot else {})
        self.assertEqual(
            [(spell.slot, spell.start, spell.minutes(57)) for spell in page.history("a")],
            [("uk-2", 0, 25), ("uk-1", 25, 5), ("uk-2", 50, 7)],
        )


class Placement(unittest.TestCase):
    def test_pins_come_first_then_breaking_news_then_scores(self):
        page = page_with("a uk world 5", "b uk sport 1", "c wales crime 1", "d wales health 1")
        page.pin("c", "uk-1")
        page.mark_breaking(0, "b")
        self.assertEqual(page.fill(0)[0], {
            "uk-1": ("c", "pinned"),
            "uk-2": ("b", "breaking"),
            "uk-3": ("a", "score"),
            "wales-1": ("d", "score"),
        })

    def test_a_topic_is_limited(self):
        page = page_with("a uk sport 5", "b uk sport 4", "c uk sport 3", "d uk world 1")
        slots, crowded_out = page.fill(0)
        self.assertEqual([name for name, _ in slots.values()], ["a", "b", "d"])
        self.assertEqual(crowded_out, ["c"])

    def test_a_withdrawn_story_leaves_even_if_pinned(self):
        page = page_with("a uk sport 5")
        page.pin("a", "uk-1")
        page.withdraw("a")
        page.pin("a", "uk-2")
        self.assertEqual(page.fill(0), ({}, []))


unittest.main()
