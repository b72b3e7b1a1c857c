# Homepage slots in shadow

`shadow` tries out a new way to fill a broadcaster's homepage, beside the old Python module that does it now. It keeps that module's scores and replaces its placement. It replays a news day through both, and shows each page that differs, with the reason for every move.

On the invented day that's built in, the old placement makes 470 moves, of which 329 are needless. The new one makes 169, of which 7 are needless, and the average age of its stories is the same. The price is order: the new page is out of order for 976 minutes, and the old one never is. With `--overtake 15`, that falls to 163 minutes, for 230 moves, of which 65 are needless.

## Running it
Building needs Python 3.11 and a C compiler. Keep the whole of out/ together, since it holds the Python module too.

    stet release -o out/shadow

    out/shadow                         # the invented day, days/storm-day.txt
    out/shadow --summary               # only its totals
    out/shadow --edition wales         # only what readers in Wales see
    out/shadow --story resignation     # where one story has been, and for how long
    out/shadow --stay 60 --margin 25   # try a steadier page
    out/shadow --overtake 25           # let strong stories overtake weak ones
    out/shadow --max-age 240           # take stories off the page once they're four hours old
    out/shadow test/short-day.txt      # a day of your own

Here's part of the Welsh edition's day. A `*` marks a slot that differs.

    07:52  the pages differ in Wales
      desk: bridge is published (uk, weather): Severn crossings shut after lorries overturn
      desk: bridge is breaking news
      old:  bridge           off -> uk-2   breaking news
      old:  rail-strike      uk-2 -> uk-3  displaced by breaking news, bridge; re-sorted, with a score of 336
      old:  school-closures  uk-3 -> off   its topic is over the limit
      new:  bridge           off -> uk-2   breaking news
      new:  rail-strike      uk-2 -> uk-6  displaced by breaking news, bridge; fills an empty slot, with a score of 340
      new:  school-closures  uk-6 -> off   its topic is over the limit

         slot     old            score     held  new            score     held
         uk-1     storm            230   32 min  storm            224   32 min
         uk-2     bridge           750    0 min  bridge           750    0 min
      *  uk-3     rail-strike      336    0 min  waiting-lists    204  112 min
      *  uk-4     retail           254   32 min  hoard            251   42 min
      *  uk-5     hoard            251   42 min  retail           254   47 min
      *  uk-6     waiting-lists    213    2 min  rail-strike      340    0 min
         wales-1  steel            272  112 min  steel            272  112 min
         wales-2  choir            148  112 min  choir            148  112 min

It exits with 0 whether or not the pages differ, 1 if the Python module raises an error or its answer breaks a rule, 2 for a bad day or option or if out/ is incomplete, and 3 if the report couldn't be written. A closed pipe ends it quietly with 141. If Python's process dies, or returns a value of the wrong type or range, it stops with 101 and a trace.

## The page
England, Scotland, Wales and Northern Ireland each have an edition. It shows six UK slots, `uk-1` (the lead) to `uk-6`, and then two of its own, such as `wales-1` and `wales-2`. The page is refreshed every ten minutes and at each event, from the day's first event until midnight.

The old module, legacy/homepage.py, scores a story by its priority, its age, its readers and its time on show. Then it sorts the whole page again. The new placement starts from the page before, and works with these terms:

- A story has a **minimum stay** of 30 minutes in each slot that it comes to (`--stay`). Only steps 1 and 2 can cut that short.
- A slot is **open** if it's empty, or if its story has finished its stay and isn't pinned or breaking.
- A story **beats** another if it outscores it by more than the margin, which is 15% (`--margin`).
- A story is **waiting** if it's off the page, and is neither withdrawn nor stale (see step 3).
- The **topic limit** lets a topic have two UK slots, and one of each nation's. Only pins and breaking news can go over it.

Each refresh then goes through eight steps.

1. **Withdrawals and pins.** Withdrawn stories leave, and pinned ones take their slots.
2. **Breaking news.** A story is breaking for an hour. It takes the highest slot of its section that has no pin or other breaking news. If there's none, a story that has no slot replaces the oldest unpinned breaking story there, so long as that broke in an earlier minute. During its hour, scores can move it only to the lead.
3. **Age.** With `--max-age MINUTES`, from 1 to 1440, a story is *stale* once that long has passed since it was published, except while it's pinned or breaking. Each stale story whose stay is over leaves the page, as "too old, at 67 min". Stale stories are passed over for every slot, so a slot may go to a weaker story or be left empty. A pin or breaking news still brings an old story back. The option adds no refreshes, and doesn't affect the old side.
4. **Pins that have ended.** A nation's story leaves a UK slot once that slot is open.
5. **Topics.** A topic that's over its limit loses its weakest story that isn't pinned or breaking, once that story's stay ends. That may be the lead.
6. **The lead.** If the lead's slot is open, the best UK story that's *free to lead* takes it, so long as it's empty or that story beats the one there. Three kinds of story are free to lead.
   - A story on the page is free to lead if it isn't pinned and has finished its stay, even if it's breaking.
   - A waiting story is free to lead if it fits the topic limit.
   - A waiting story is also free to lead if its topic has exactly two slots below the lead, and it beats the story in one of them that's open. That story leaves if the newcomer wins the lead.
7. **The other slots.** Each waiting story in turn, from the best down, looks at the open slots of its section that the topic limit allows. It takes the highest empty one, or else replaces the weakest story there if it beats it. Nothing else is reordered.
8. **Overtaking.** With `--overtake PERCENT`, from 0 to 65535, each section is then put in order. Going down it once, each *movable* story swaps with the best movable one below it, if that outscores it by more than PERCENT. A story is movable if it isn't the lead, pinned or breaking, and has finished its stay or has only come to its slot in this refresh. However often it swaps, it makes one move.

Unpinning doesn't undo a pin at once. An unpinned story keeps its slot for the rest of its stay or its breaking hour, with only the exceptions that those steps give any story. So it takes another pin for an editor to move it sooner.

A move that no editor or breaking news forced is **needless** if it cuts a stay short, if it's a *bounce* (a return to the page, or to the last slot, within an hour of leaving) or if it's a *shuffle* (a change of slot within a section, other than to or from the lead). Both sides are judged alike, and each move is counted once. A swap forces nothing, so it's often a shuffle or a bounce. Nor does a story's age.

A page is **out of order** while a story outscores one above it in the same section by more than 50%, leaving out those that are pinned or breaking. The totals give each side's time out of order, with or without `--overtake`.

## Writing a day
A day is a UTF-8 file with an event on each line, in order of time. A line may end with LF, CR LF or CR. One that starts with `#` is a comment.

    06:00 publish m4 wales weather 3 Floods close the M4
    06:20 readers m4 12000
    06:30 breaking m4
    06:45 pin m4 uk-2
    08:00 unpin m4
    09:10 withdraw m4

`publish` takes a name (a to z, digits and hyphens), a section (uk, england, scotland, wales or ni), a topic (politics, business, health, world, weather, crime, science, culture or sport), a priority from 1 to 5 (the highest) and a headline. `readers` says how many are reading the story now.

## What's proved
These hold for every page that the new side shows, all through any day, whatever scores Python gives it, with or without `--overtake` and `--max-age`. src/rules.stet states them.

**The page**
- No story is in two slots, so none appears twice on any edition.
- A withdrawn story is off the page from the minute of its withdrawal, even if it was pinned.
- A story keeps its slot until its minimum stay ends, unless it's withdrawn, an editor pins it elsewhere or pins another story there, breaking news takes the slot, or it rises in the minute when it breaks.
- Each story that's pinned is in the slot that it's pinned to.
- A nation's slots show only that nation's stories, and a story comes to a slot outside its section only by a pin.
- Only a pin or breaking news can put a topic over its limit. While it's over, its stories may still rise to the lead or swap slots, since that adds none.
- A slot is empty only if each of its section's stories that's off the page is withdrawn, stale or ruled out by the topic limit. The lead can still be empty while there are stories below it.

**The lead**
- No story is made the lead for its score above a UK story on the page that outscores it, unless that one is pinned or is in a stay that began earlier. That covers every new lead but a pin, and breaking news that has just broken, was off the page or has lost its slot to a pin.
- The rules above for stays and topic limits cover the choice of the lead too.

**Breaking news**
- In every minute, a breaking story that hasn't been withdrawn is on the page, unless each slot of its section has a pin or a story that broke at least as recently.
- When it comes to a slot without a pin, only pins and other breaking news are above it in its section.
- During its hour, it leaves its slot only for a pin or a withdrawal, to rise in the minute when it breaks, because other breaking news replaces it, or to win the lead. That last is only for a UK story that has finished its stay, and a lead that isn't pinned, breaking or in its stay.
- It's replaced only by a story that broke in a later minute, has no slot of its own to keep, and finds all of its section held by pins and breaking news. The story that goes is the oldest news there that isn't pinned, or the lower of two that broke in one minute.

**With `--max-age`**
- A stale story never comes to a slot, and no refresh leaves one on the page once its stay is over.
- Age never takes a pinned story or breaking news off the page, or keeps one off it.

**With `--overtake`**
- No refresh leaves a movable story below a movable story of its section that it outscores by more than PERCENT.
- Overtaking moves only movable stories, so it never cuts a stay short, or moves the lead, a pinned story or breaking news.
- It doesn't change which stories that refresh shows on any edition. But a swap starts new stays, so later pages may have different stories.

**Reasons**
- Each story that leaves a slot is given a reason.
- If the reason is that it's withdrawn, is pinned elsewhere, rises as it breaks, or is displaced by a pin or breaking news, that's true. "Too old" is said only of a stale story, and with its true age.
- Any other reason is given only after the story's stay. That it's true is only tested, and that includes "no longer pinned to a UK slot".
- A story that comes to a slot is said to be "pinned by an editor" if it's pinned there, and "breaking news" if it's breaking and isn't pinned. Neither is said of any other.

**The day's events**
- A withdrawal is recorded at once and for good. A pin or breaking news is recorded at once unless the story is withdrawn. Nothing is withdrawn, pinned or breaking without its event.
- A pin lasts just until its story is unpinned, withdrawn or pinned elsewhere, or another story's pin takes the slot. A story is breaking for an hour from its latest `breaking`. Its section, its topic and the time when it was published never change.
- The page is refreshed at each event and at least every ten minutes, from the first event until midnight. Each refresh starts from the page before, and knows of all the events so far, in order, and no others.

The proofs start from a day that has been read, and stop at the pages and reasons that the new placement works out, before they're made into a report. They take the table of which slot is in which section as given. They don't say that Python answers or that a run finishes. Nor do they say that the best stories are chosen: a page that was filled with the worst ones would meet them, so long as the best of those led.

**Checked on every refresh:** Python scores every live story, and the old page has no withdrawn story and none twice. Otherwise the replay stops.

**Only tested:**
- That the best story that's free to lead does take the lead, and only by more than the margin, and which story its topic gives up for it.
- That better stories do get on the page, in the slots described above.
- That a story leaves once it's free to, if its topic is over the limit or its pin to a UK slot has ended.
- The order in which several breaking stories take the slots that are free, and which of two that broke in the same minute gets a slot. Also that a story does rise as it breaks.
- That a stale story's leaving is put down to its age and not to its topic or its pin's end, and that it leaves before its topic is counted.
- Which swaps are made, and that each is won by more than PERCENT.
- The new side's other reasons, including those for swaps, all of the old side's, and the list of moves that's made from them. That includes never saying that a score "isn't enough" when no score would have been.
- Which moves are needless, the totals, and what's printed.
- Reading a day and the options, the layout, what Python is told, and all of the Python.

For those, the invented day and random ones are run through the real module. Each page and reason is checked against a separate statement of the rules, and each figure of the summary against a separate count of the pages. The slots of the new side's breaking news are compared with a plain model's, and some of the days have more of it than there are slots. So are the swaps and their reasons, starting from the same refresh without overtaking. So is the choice of the lead, and on some of the days the stories that want it mostly have full topics. A random day's moves and differing pages are also checked as they're printed. The printed figures and pages are tried with and without `--edition`.

The invented day takes a fraction of a second. A day of 20,000 stories with a refresh in every minute takes over three minutes, nearly all of it in Python's scoring.
