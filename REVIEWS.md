# Reviews

## 2027-01-07, at ccb073d
One bug, in the choice of the lead. Nothing that I tried broke SPEC.md's three rules, panicked or gave a wrong total.

### Bug: a far weaker story is made the lead, as "the best story free to lead"
With no options:

    22:00 publish storm uk weather 3 Storm closes roads
    22:00 publish bill uk politics 2 Housing bill delayed
    22:00 publish poll uk politics 2 Poll shows a tie
    22:40 publish resigns uk politics 5 Prime minister resigns
    22:40 publish otter uk science 1 Otter seen in canal
    22:40 withdraw storm

**The right answer:** resigns leads at 22:40. The lead is empty, nothing is pinned or breaking, and every stay is over. README.md's step 4 gives the lead to the best story that's free to move, and rule 8 in NOTES.md promises a true reason. The topic limit needn't stop it, since poll leaves in this refresh anyway.

**What it did:**

    new:  bill     uk-2 -> uk-1  the best story free to lead; fills an empty slot, with a score of 174
    new:  otter    off -> uk-2   fills an empty slot, with a score of 100
    new:  resigns  off -> uk-3   outscores poll, 500 to 174

So a story that scores 174 is called the best, while one of the same topic that scores 500 comes on at the bottom. It has to wait until 23:10, and then makes a second move to lead.

It needs no withdrawal. Give storm priority 2 and bill and poll priority 1, and replace the last two lines with `22:40 publish cup uk sport 3 Cup tie goes to a replay`. Then cup (300) takes the lead and resigns (500) gets uk-3, or uk-2 with `--overtake 0`. Without poll, which scores 87, resigns leads at once. Twenty of 3,000 random days showed the untrue reason, and the invented day didn't. `check_lead` in src/reasons.tests expects this behaviour, but SPEC.md, README.md and NOTES.md don't give it.

### For the owner to decide
Each of these is as README.md or NOTES.md says, but could hurt.
- **`--max-age` isn't a ceiling** (the open question in NOTES.md). With `--max-age 60 --stay 180`, stories leave at 180 min. With `--max-age 60` alone, a story that rises to the lead at 59 min starts a new stay, and leads until it's 90 min old. One from 06:00 that's pinned to uk-1 at 22:00 by mistake, and unpinned at 22:01, leads until 22:30, at 990 min. The ticket has each of them leave sooner, but SPEC.md protects their stays.
- **A withdrawn lead can leave the top slot empty, or give it to anything.** Publish two priority 5 stories at 22:00, and withdraw the lead at 22:01. uk-1 is empty until 22:30, with the other story in uk-2. If a priority 1 story is published at 22:02, that leads until 22:40.
- **Pins can keep breaking news off the page.** With both Welsh slots pinned, a priority 5 Welsh story that breaks is never shown, on either side.
- **A withdrawal can't be undone.** A later pin is reported and has no effect, so a story that's withdrawn by mistake has to be published under a new name.

### What I tried
- 3,000 random days with mixed options, and the invented day with 144 sets of options. A separate script rebuilt both sides' pages from the printed moves, and scored them with the old module. It checked the reasons, the margin, topic limits, stale stories, and the totals for moves, age, time out of order and differing pages.
- Odd days: empty, cut short, with a BOM, tabs, NUL or escapes, in Latin-1 or UTF-16, with names such as `007` and `--`, and with a headline that looks like an event. Also the options' limits and bad values.
- A day through a link and a pipe, the program through a link, a stray homepage.py in the folder and on PYTHONPATH, a full disk, a missing Python folder, and Python killed during a run. The exit codes were as README.md says.
- Size: 300 stories with 120,000 events take 5 s, and 4,000 stories take 35 s. The old module by itself takes a little over half of that, where README.md says "nearly all" of a larger day's time.
