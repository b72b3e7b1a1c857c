# Notes

## Rules that must always hold
These are about the new placement, except that the first two and the last hold for the old side too. README.md says what *stale* and *movable* mean.

1. A story appears at most once on any edition of the page.
2. A withdrawn story leaves immediately, even if it's pinned.
3. Otherwise, only an editor or breaking news can displace a story before its minimum stay ends. Choosing the lead, `--overtake` and `--max-age` never do.
4. A pinned story is where the editor put it.
5. Only an editor or breaking news can put a topic over its limit.
6. A nation's slots show only that nation's stories.
7. In no minute is a breaking story that hasn't been withdrawn off the page while a slot of its section has neither a pin nor a story that broke at least as recently.
8. Breaking news never takes a pinned story's slot, and takes another breaking story's only if it's newer and has nowhere else to go.
9. No story is made the lead for its score above a UK story that outscores it, unless that one is pinned or is in a stay that began earlier.
10. With `--overtake`, no refresh leaves a movable story below a movable story of its section that it outscores by more than PERCENT. Overtaking moves only movable stories, and never changes which stories that refresh shows on any edition.
11. With `--max-age`, a stale story never comes to a slot, and one on the page leaves at the first refresh after its stay ends. That holds even if it was unpinned, or stopped being breaking news, during that stay. Age never takes a pinned story or breaking news off the page, or keeps one off it.
12. The report shows every page that differs, and gives a true reason for every move. So it never says that a score isn't enough when no score would have been.

## Other rules

### The day's events
- A day is refused, with its line number, for a time that goes backwards, a name that's unknown or used twice, or a pin that puts a story in a nation's slot when it isn't that nation's.
- Events in the same minute are applied in the file's order, and followed by one refresh.
- A withdrawal is final, and removes the story's pin. A later pin or `breaking` for it is reported and has no effect, since an editor may not have heard.
- A pin replaces the slot's earlier pin, and pinning a story again moves it. Pinning or unpinning a story where it is doesn't restart its stay.
- Another `breaking` for a story starts its hour again and makes it the newest.

### Stays and scores
- Each side has its own copy of the old module, which remembers that side's pages. So the new side sees the scores that it would see after taking over.
- A stay is in one slot, so a move to another is a displacement. A pin or breaking news displaces only the story whose slot it takes, and nothing is pushed down.
- A displaced story that isn't stale competes at once for any slot that's open, and starts a new stay there. With `--overtake`, it may then overtake others.
- A nation's story reaches a UK slot only by a pin, and then leaves the nation's slot. When it has left the UK slot, it competes for its nation's slots again, unless it's stale.
- Of two waiting stories with the same score, the one published first is preferred.

### Breaking news
- A story that's already on the page rises because it's breaking only in a minute when it breaks, and not if it's pinned. One that keeps its slot rises over other breaking news only by winning the lead.
- If several breaking stories need a slot, the latest goes first. Of two that broke in the same minute, it's the one whose first `breaking` of the day came first, whatever their scores.
- The oldest breaking story is the one whose latest `breaking` came earliest, and of two in the same minute, the one lower on the page. Scores and stays play no part in which is replaced.
- A breaking story that loses its slot, to a pin or to newer news, is placed afresh. That may be higher, may cut the lead's stay short, and may replace an older story. A nation's story that's replaced in a UK slot goes to its nation's slots as breaking news in the same refresh.
- A breaking story that has no slot tries again at every refresh until its hour ends. So it comes back as soon as a slot is freed, or an older story is unpinned.

### The lead
- If the lead is withdrawn or stale while every other story is in its stay, its slot is left empty, or goes for a whole stay to the best waiting story, however weak.
- Breaking news that wins the lead by its score has the reason "the best story free to lead; breaking news". Neither its move nor the old lead's is forced, so either may be needless. It starts a new stay, but not a new hour.
- A story that leaves so that one of its topic can lead has the reason "outscored by resigns, 500 to 174", and its slot is filled like any empty one. If either of two could leave, the weaker does, or the lower of two with the same score. A story that was free to lead but didn't win competes like any other.

### Stale stories
- Neither a pin nor breaking news resets a story's age.
- A stale story's reason is "too old", with its age at that refresh, even if its topic is over the limit or its pin to a UK slot has ended. But if a pin or breaking news has taken its slot, that's the reason.
- A stale story that's finishing its stay still counts towards its topic.

### Overtaking
- Of two stories with the same score that could overtake, the higher does. They swap whatever lies between them, and the story that goes down may swap again. Empty slots take no part.
- A swap adds nothing to a topic, so it's allowed even when a topic is over its limit.
- Readers see only the finished page, so a story starts a new stay where it ends. One that ends where it began hasn't moved, and its stay goes on, though other stories' reasons may name it. Its history, in `--story` and in its score, has only the finished pages.
- A move's reason is whatever the refresh gave that story before overtaking, and then a clause for each of its swaps, in order: "overtakes steel, 500 to 270" or "overtaken by rescue, 500 to 270".

### The old side
- The old module has no minimum stay. It's judged by the one that `--stay` sets, and the report counts each stay that it cuts short.
- A story is shut out if each slot of its section has a pin, or breaking news that broke later than it last did, if it ever did. In place of "isn't enough", its reason is then "displaced by breaking news, flood". That names the highest story in the section that moves as "breaking news" in that refresh, or else the one that took its slot.
- When pins or breaking news use up a story's topic limit, its reason is "its topic is over the limit" in place of "isn't enough", and the move isn't forced.
- The old module moves breaking news up into a gap, and orders the stories that broke in one minute by score. Those moves are "re-sorted while it's breaking", and are judged like any other.

### The report and its totals
- The report has an entry for each refresh with a move or an event other than `readers`. Pages that differ are printed side by side whenever either has changed, with the slots of the editions that differ.
- `--edition` limits the moves, pages and totals to that edition's slots, but all of the desk's events are shown. A move counts for an edition if either of its slots is on that edition, and is judged as a whole.
- A move is forced if the story is withdrawn, pinned or shut out of its section, rises in the minute when it breaks, or loses its slot to a pin or to breaking news that needed a slot. That holds wherever swaps then take it. Ending a pin forces nothing.
- Breaking news needs a slot if it has just broken, if it had none in its section, or if it lost its own to a pin or to other such news.
- A return isn't a bounce if the leaving was forced, or if the story is pinned or is breaking news that needed a slot.
- A needless move is counted as the first that fits of a stay cut short, a bounce and a shuffle.
- The average age is over each minute of each filled slot, with a UK slot counted once, and is rounded down. A pair of differing pages is counted once, however long it lasts.
- Whether a page is out of order is judged at each refresh, by that side's own scores, and that holds until the next, even if a story stops being breaking news meanwhile. The lead and stories in their stays count. A minute counts once, however many pairs or sections are out of order.
