# Homepage slots in shadow

Editors want a homepage that's fresh, but whose stories don't keep jumping around. Today an old Python module scores the stories, and sorts the whole page again at every refresh. `shadow` tries out a new placement, which keeps that module's scores but moves a story only for a reason. It replays a news day through both, and shows each page that differs, with the reason for every move. Editors can then see what would change before the new placement takes over.

## Running it
Building needs Python 3.11 and a C compiler. Keep the whole of out/ together, since it holds the Python module too.

    stet release -o out/shadow

A day is a file of events. This one is days/two-stories.txt:

    23:20 publish choir wales culture 2 Choir wins a prize
    23:30 publish steel wales business 4 Steelworks to close

This command replays it, and shows what readers in Wales would see:

    out/shadow days/two-stories.txt --edition wales

    23:20  the pages agree
      desk: choir is published (wales, culture): Choir wins a prize
      old:  choir  off -> wales-1  re-sorted, with a score of 200
      new:  choir  off -> wales-1  fills an empty slot, with a score of 200

    23:30  the pages differ in Wales
      desk: steel is published (wales, business): Steelworks to close
      old:  steel  off -> wales-1      re-sorted, with a score of 400
      old:  choir  wales-1 -> wales-2  re-sorted, with a score of 194 [needless: stay cut short at 10 min]
      new:  steel  off -> wales-2      fills an empty slot, with a score of 400

         slot     old      score   held  new      score    held
         uk-1     (empty)                (empty)
         uk-2     (empty)                (empty)
         uk-3     (empty)                (empty)
         uk-4     (empty)                (empty)
         uk-5     (empty)                (empty)
         uk-6     (empty)                (empty)
      *  wales-1  steel      400  0 min  choir      194  10 min
      *  wales-2  choir      194  0 min  steel      400   0 min

    The day, with a minimum stay of 30 min and a margin of 15%

                              old     new
      Moves                     3       2
        from slot to slot       1       0
      Needless moves            1       0
        stays cut short         1       0
        bounces                 0       0
        shuffles                0       0
      Average age on show  17 min  17 min
      Time out of order     0 min  30 min

             differing pages  time apart
      Wales                1      30 min

A `*` marks a slot that differs. The old side moves choir down after only ten minutes, to make way for a better story. The new side leaves it where readers last saw it.

If you name no day, the command replays a whole invented one, days/storm-day.txt.

    out/shadow                         # the invented day's whole report
    out/shadow --summary               # only its totals
    out/shadow --edition wales         # only what readers in Wales see
    out/shadow --story resignation     # where one story has been, and for how long
    out/shadow --stay 60 --margin 25   # try a steadier page
    out/shadow --overtake 25           # let strong stories overtake weak ones
    out/shadow --max-age 240           # take stories off the page once they're four hours old

It exits with 0 whether or not the pages differ, 1 if the Python module raises an error or its answer breaks a rule, 2 for a bad day or option or if out/ is incomplete, and 3 if the report couldn't be written. A closed pipe ends it quietly with 141. If Python's process dies, or returns a value of the wrong type or range, it stops with 101 and a trace.

On a four-core machine, the invented day takes about 0.1 seconds. A day of 4,320 stories with a refresh in every minute takes about 30 seconds.

## Reading the totals
The totals weigh how steady each side's page is against how well it's ordered.

A move that no editor or breaking news forced is **needless** if it cuts a story's minimum stay short, if it's a bounce or if it's a shuffle. A *bounce* is a return to the page, or to the last slot, within an hour of leaving. A *shuffle* is a change of slot within a section, other than to or from the lead. Both sides are judged alike, and each move is counted once. A story's age forces nothing. Nor does overtaking, so a swap is often a shuffle or a bounce.

A page is **out of order** while a story outscores one above it in the same section by more than 50%, leaving out those that are pinned or breaking.

On the invented day, the new placement is far steadier and as fresh as the old one, and the price is order.

| | Old | New | New, with `--overtake 15` |
|-|-|-|-|
| Moves | 470 | 169 | 230 |
| Needless moves | 329 | 7 | 65 |
| Average age on show | 166 min | 166 min | 167 min |
| Time out of order | 0 min | 976 min | 163 min |

## Writing a day
A day is a UTF-8 file with an event on each line, in order of time. A line may end with LF, CR LF or CR. One that starts with `#` is a comment.

    06:00 publish m4 wales weather 3 Floods close the M4
    06:20 readers m4 12000
    06:30 breaking m4
    06:45 pin m4 uk-2
    08:00 unpin m4
    09:10 withdraw m4

`publish` takes a name (a to z, digits and hyphens), a section (uk, england, scotland, wales or ni), a topic (politics, business, health, world, weather, crime, science, culture or sport), a priority from 1 to 5 (the highest) and a headline. `readers` says how many are reading the story now.

## The page
England, Scotland, Wales and Northern Ireland each have an edition. It shows six UK slots, `uk-1` (the lead) to `uk-6`, and then two of its own, such as `wales-1` and `wales-2`. The UK's slots make up one *section*, and each nation's make up another. The page is refreshed every ten minutes and at each event, from the day's first event until midnight.

The old module, legacy/homepage.py, scores a story by its priority, its age, its readers and its time on show. Then it sorts the whole page again. The new placement starts from the page before, and works with these terms:

- A story has a **minimum stay** of 30 minutes in each slot that it comes to (`--stay`). Only steps 1 and 2 can cut that short.
- A slot is **open** if it's empty, or if its story has finished its stay and isn't pinned or breaking.
- A story **beats** another if it outscores it by more than the margin, which is 15% (`--margin`).
- A story is **waiting** if it's off the page, and is neither withdrawn nor stale (see step 3).
- The **topic limit** lets a topic have two UK slots, and one of each nation's. Only pins and breaking news can go over it.

Each refresh then goes through eight steps.

1. **Withdrawals and pins.** Withdrawn stories leave, and pinned ones take their slots.
2. **Breaking news.** A story is breaking for an hour. It takes the highest slot of its section that has no pin or other breaking news. If there's none, a story that has no slot replaces the oldest unpinned breaking story there, so long as that broke in an earlier minute. During its hour, scores can move it only to the lead.
3. **Age.** With `--max-age MINUTES`, from 1 to 1440, a story is *stale* once that long has passed since it was published, except while it's pinned or breaking. Each stale story whose stay is over leaves the page, as "too old, at 67 min". Stale stories are passed over for every slot, so a slot may go to a weaker story or be left empty. A pin or breaking news still brings an old story back. The option adds no refreshes, and doesn't affect the old side.
4. **Pins that have ended.** A nation's story leaves a UK slot once that slot is open.
5. **Topics.** A topic that's over its limit loses its weakest story that isn't pinned or breaking, once that story's stay ends. That may be the lead.
6. **The lead.** If the lead's slot is open, the best UK story that's *free to lead* takes it, so long as it's empty or that story beats the one there. Three kinds of story are free to lead.
   - A story on the page is free to lead if it isn't pinned and has finished its stay, even if it's breaking.
   - A waiting story is free to lead if it fits the topic limit.
   - A waiting story is also free to lead if its topic has exactly two slots below the lead, and it beats the story in one of them that's open. That story leaves if the newcomer wins the lead.
7. **The other slots.** Each waiting story in turn, from the best down, looks at the open slots of its section that the topic limit allows. It takes the highest empty one, or else replaces the weakest story there if it beats it. Nothing else is reordered.
8. **Overtaking.** With `--overtake PERCENT`, from 0 to 65535, each section is then put in order. Going down it once, each *movable* story swaps with the best movable one below it, if that outscores it by more than PERCENT. A story is movable if it isn't the lead, pinned or breaking, and has finished its stay or has only come to its slot in this refresh. However often it swaps, it makes one move.

Unpinning doesn't undo a pin at once. An unpinned story keeps its slot for the rest of its stay or its breaking hour, with only the exceptions that those steps give any story. So it takes another pin for an editor to move it sooner.

## What's proved and what's only tested
The three rules in SPEC.md are **proved** for every page that the new side shows, on any day, with any scores and any options:

1. A story appears at most once on any edition.
2. A withdrawn story leaves immediately, even if it's pinned.
3. Otherwise, only an editor or breaking news can displace a story before its minimum stay ends.

These are proved of the new side too:

- A pinned story is in the slot that it's pinned to, and a nation's slots show only that nation's stories.
- Only a pin or breaking news can put a topic over its limit, and no slot is empty while a waiting story of its section fits that limit.
- A breaking story that hasn't been withdrawn is on the page, unless pins and news at least as recent fill its section. It comes in below only pins and other breaking news, and other news replaces it only if that's newer and has nowhere else to go.
- No story is made the lead for its score above a better UK story on the page, unless that one is pinned or is in a stay that began earlier.
- A stale story never comes to a slot, and no refresh leaves one on the page once its stay is over.
- Overtaking moves only movable stories, and only within their sections. It leaves none below a movable one that it outscores by more than PERCENT.
- Each story that leaves a slot is given a reason. A reason that blames a withdrawal, a pin that's in force, breaking news or age is true.
- The page is refreshed at each event and at least every ten minutes, and each refresh knows of just the events so far.

The proofs start from a day that has been read, take the layout as given, and stop before the report is written. They don't say that the best stories are chosen, or that a run finishes.

It's **checked on every refresh** that Python scores every story that's published and not withdrawn, and that the old page keeps the first two rules. Otherwise the replay stops.

The rest is **only tested**, on chosen days and on random ones, which are run through the real Python module and compared with separate models of the rules:

- The tests check that better stories win the lead and the other slots, and only by more than the margin. They also check which swaps are made, and which breaking story gets which slot.
- They check that a story leaves once it's free to, if its topic is over the limit or its pin to a UK slot has ended.
- They check the new side's other reasons, all of the old side's, the totals and what's printed.
- They check the reading of days and options, the layout and the Python module itself.

## Finding your way in the code
NOTES.md has the rules that must always hold, and the finer ones that this page leaves out.

| Where | What it has |
|-|-|
| src/rules.stet | The proved rules for a page, by subject |
| src/placer.stet | The eight steps of a refresh. Steps 1 to 3 are in src/demands.stet, and the others are in src/placer/ |
| src/draft.stet | The page while it's being made up, which allows only the moves that keep the rules |
| src/proofs/ | Every lemma, in a file that's named for the one whose rules or code it's about |
| src/legacy.stet | The calls to the old module, and the checks on its answers |
| src/old_reasons.stet | The reasons for the old side's moves |
| src/checks/ | The tests' models and checks, for the days that src/random_days.tests draws |

The rules and the models repeat the code on purpose, so that one slip can't change both. Keep them apart from what they check.
