# Reviews

## 2027-01-07, at e91eff9
One new bug, a small one, in a reason on the old side. The code hasn't changed since the review below, so its bug is still there. Nothing that I tried broke SPEC.md's three rules or panicked.

### Bug: the best story is told that its score "isn't enough", when breaking news put it off the page
With no options:

    22:00 publish flood wales weather 1 Lane flooded
    22:00 breaking flood
    22:05 publish crash wales crime 1 Van hits a bollard
    22:05 breaking crash
    22:10 publish senedd wales politics 5 First minister resigns
    22:10 pin senedd wales-1
    22:20 unpin senedd

**The right answer:** at 22:20, the old side's reason for senedd names breaking news, as the new side's does. Rule 8 in NOTES.md promises a true reason for every move. senedd outscores both stories that are left, by over three to one, and it goes only because flood is breaking and needs a slot. Without `breaking flood`, it stays on the page.

**What it did:**

    old:  crash   wales-2 -> wales-1  re-sorted while it's breaking, with a score of 142 [needless: stay cut short at 10 min]
    old:  flood   off -> wales-2      breaking news
    old:  senedd  wales-1 -> off      re-sorted, and its score of 482 isn't enough [needless: stay cut short at 10 min]
    new:  flood   off -> wales-1      breaking news
    new:  senedd  wales-1 -> off      displaced by breaking news, flood

No score would be enough: with the most readers allowed, it's "its score of 1014 isn't enough". The totals are affected too. Both sides drop senedd in the same minute for the same cause, but only the old one is charged with a stay cut short, and then with a bounce when senedd returns at 23:00. Pin it to wales-2 instead, and the old side says "displaced by breaking news, flood", and is charged with neither.

Twelve of 15,000 random days showed it, and the invented day didn't. `is_outscored_everywhere` in src/reasons.tests accepts this reason.

### For the owner to decide
Each of these is as README.md or NOTES.md says, but could hurt.
- **Breaking news doesn't move up when the lead goes, so anything may lead above it.** A priority 5 story breaks at 22:00, and a priority 1 story is published at 22:10. A priority 5 quake breaks at 22:40, into uk-2. Withdraw the first at 22:45. uk-1 is empty until 23:10, and then the priority 1 story leads until 23:40, above the quake. The old module leads with the quake throughout.
- **Unpinning doesn't undo a mistaken pin of a nation's breaking story.** A priority 1 Welsh story breaks and is pinned to uk-1 at 22:00, and is unpinned at 22:01. It leads every edition until 23:00, and a priority 5 UK story that breaks at 22:05 goes below it. The old module sends it home at 22:01.
- **The topic limit can take off the lead, and leave uk-1 empty.** A priority 5 politics story leads from 22:00. Pin two weak politics stories to uk-5 and uk-6 at 22:20, and it goes at 22:30, though README.md's step 5 says that "the topic's weakest story goes". uk-1 stays empty if no story is waiting and the others are pinned or in their stays. NOTES.md warns of that only for a withdrawn or stale lead.

### What I tried
I looked at what the review below didn't list.
- 15,000 short random days, many of them thick with pins and breaking news, and the invented day with 36 sets of options. A separate script checked each "needless" verdict and their totals, each cell of the side-by-side tables, and the scores in each swap. It compared the old side's pages with the module's own, looked for a better story left waiting, and looked for a refresh that's the same on both sides but is forced on only one. On a third of the days it checked `--story` and `--edition` too. All of those were right.
- On 8 of those days, a story left as "over the limit", and its topic was under the limit once the refresh was over, since another of that topic was then outscored. It was true when it was decided, so I haven't counted it.
- `stet release` in a fresh clone, as README.md gives it. Its report of the invented day is the same as the build's. README.md's figures and its sample page are right.
- The report piped back in, a day given twice over, a folder as the day, a day replaced during a run, and eight runs at once. Also an empty or hostile environment, closed input, an odd path, and the Python folder with one part or another missing. Each gave the right report, or was refused with exit code 2.
- Size: a name of 1 MB with a headline of 10 MB, 50,000 stories that break and are pinned in one minute, and 40 breaking events in every minute of a day. Each took under 3 s.

## 2027-01-07, at ccb073d
One bug, in the choice of the lead. Nothing that I tried broke SPEC.md's three rules, panicked or gave a wrong total.

### Bug: a far weaker story is made the lead, as "the best story free to lead"
With no options:

    22:00 publish storm uk weather 3 Storm closes roads
    22:00 publish bill uk politics 2 Housing bill delayed
    22:00 publish poll uk politics 2 Poll shows a tie
    22:40 publish resigns uk politics 5 Prime minister resigns
    22:40 publish otter uk science 1 Otter seen in canal
    22:40 withdraw storm

**The right answer:** resigns leads at 22:40. The lead is empty, nothing is pinned or breaking, and every stay is over. README.md's step 4 gives the lead to the best story that's free to move, and rule 8 in NOTES.md promises a true reason. The topic limit needn't stop it, since poll leaves in this refresh anyway.

**What it did:**

    new:  bill     uk-2 -> uk-1  the best story free to lead; fills an empty slot, with a score of 174
    new:  otter    off -> uk-2   fills an empty slot, with a score of 100
    new:  resigns  off -> uk-3   outscores poll, 500 to 174

So a story that scores 174 is called the best, while one of the same topic that scores 500 comes on at the bottom. It has to wait until 23:10, and then makes a second move to lead.

It needs no withdrawal. Give storm priority 2 and bill and poll priority 1, and replace the last two lines with `22:40 publish cup uk sport 3 Cup tie goes to a replay`. Then cup (300) takes the lead and resigns (500) gets uk-3, or uk-2 with `--overtake 0`. Without poll, which scores 87, resigns leads at once. Twenty of 3,000 random days showed the untrue reason, and the invented day didn't. `check_lead` in src/reasons.tests expects this behaviour, but SPEC.md, README.md and NOTES.md don't give it.

### For the owner to decide
Each of these is as README.md or NOTES.md says, but could hurt.
- **`--max-age` isn't a ceiling** (the open question in NOTES.md). With `--max-age 60 --stay 180`, stories leave at 180 min. With `--max-age 60` alone, a story that rises to the lead at 59 min starts a new stay, and leads until it's 90 min old. One from 06:00 that's pinned to uk-1 at 22:00 by mistake, and unpinned at 22:01, leads until 22:30, at 990 min. The ticket has each of them leave sooner, but SPEC.md protects their stays.
- **A withdrawn lead can leave the top slot empty, or give it to anything.** Publish two priority 5 stories at 22:00, and withdraw the lead at 22:01. uk-1 is empty until 22:30, with the other story in uk-2. If a priority 1 story is published at 22:02, that leads until 22:40.
- **Pins can keep breaking news off the page.** With both Welsh slots pinned, a priority 5 Welsh story that breaks is never shown, on either side.
- **A withdrawal can't be undone.** A later pin is reported and has no effect, so a story that's withdrawn by mistake has to be published under a new name.

### What I tried
- 3,000 random days with mixed options, and the invented day with 144 sets of options. A separate script rebuilt both sides' pages from the printed moves, and scored them with the old module. It checked the reasons, the margin, topic limits, stale stories, and the totals for moves, age, time out of order and differing pages.
- Odd days: empty, cut short, with a BOM, tabs, NUL or escapes, in Latin-1 or UTF-16, with names such as `007` and `--`, and with a headline that looks like an event. Also the options' limits and bad values.
- A day through a link and a pipe, the program through a link, a stray homepage.py in the folder and on PYTHONPATH, a full disk, a missing Python folder, and Python killed during a run. The exit codes were as README.md says.
- Size: 300 stories with 120,000 events take 5 s, and 4,000 stories take 35 s. The old module by itself takes a little over half of that, where README.md says "nearly all" of a larger day's time.
