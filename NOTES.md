# Notes

## Open questions
- **What should the old side say when a story's topic, and not its score, put it off the page?** The ticket for rule 15 gives new words only for a section that's all pins and breaking news, and says that the other reasons don't change. But no score is enough, either, when pins and breaking news use up the story's topic limit, as for m4-queues at 10:38 on the invented day. Rule 15 wins, so that move says "its topic is over the limit". It isn't forced, and no total depends on the choice.

## Rules that must always hold
1. A story appears at most once on any edition of the page.
2. A withdrawn story leaves immediately, even if it's pinned.
3. Otherwise, only an editor or breaking news can displace a story before its minimum stay ends.
4. A pinned story is where the editor put it.
5. In no minute is a breaking story that hasn't been withdrawn off the page while a slot of its section has neither a pin nor a story that broke at least as recently.
6. Breaking news never takes a pinned story's slot, and takes another breaking story's only if it's newer and has nowhere else to go.
7. Only an editor or breaking news can put a topic over its limit, and a nation's slots show only that nation's stories.
8. The report shows every page that differs, and gives a true reason for every move.
9. With `--overtake`, no refresh leaves a movable story below a movable story of its section that it outscores by more than PERCENT. A story is movable if it isn't in uk-1, isn't pinned, isn't breaking, and either has finished its stay or has come to its slot in this refresh.
10. Overtaking never cuts a stay short, never moves the lead, a pinned story or breaking news, and never changes which stories that refresh shows on any edition.
11. A stale story never comes to a slot. With `--max-age`, a story is stale once MINUTES or more have passed since it was published, except while it's pinned or breaking. Neither of those resets its age.
12. Age never takes a pinned story or breaking news off the page, or keeps one off it.
13. No story is made the lead for its score above a UK story that outscores it, unless that one is pinned or is in a stay that began earlier.
14. Choosing the lead never cuts a stay short or puts a topic over its limit.
15. The report never says that a score isn't enough when no score would have been.
16. `--max-age` never cuts a stay short. A stale story leaves at the first refresh after its stay ends, even one that was unpinned, or stopped being breaking news, during that stay.

## Other rules
- The rules above are for the new placement. The old module has no minimum stay, and the report counts each stay that it cuts short. It does keep the first two rules, and the replay stops if it ever doesn't.
- Each side has its own copy of the old module, which remembers that side's pages, since a story is marked down for its time on show. The formula is the same, and the new side sees the scores that it would see after taking over.
- The numbers and the layout are those in README.md.
- A stay is in one slot, so a move to another is a displacement. A pin or breaking news displaces only the story whose slot it takes, and nothing is pushed down. With `--overtake`, the story that it displaced may then overtake others.
- No story leaves its slot during its stay to replace a withdrawn or stale lead, unless an editor pins it there. So if every other story is in its stay, the lead is empty, or goes for a whole stay to the best waiting story, however weak.
- A withdrawal is final, and removes the story's pin. A later pin or `breaking` for it is reported and has no effect, since an editor may not have heard.
- A day is refused, with its line number, for a time that goes backwards, a name that's unknown or used twice, or a pin that puts a story in a nation's slot when it isn't that nation's.
- Events in the same minute are applied in the file's order, and followed by one refresh.
- A pin replaces the slot's earlier pin, and pinning a story again moves it. Pinning or unpinning a story where it is doesn't restart its stay.
- A nation's story reaches a UK slot only by a pin, and then leaves the nation's slot. Once it's unpinned, its stay is over and it isn't breaking, it competes for its nation's slots again, unless it's stale.
- A story that's already on the page rises because it's breaking only in the minute when it breaks, and not if it's pinned. One that loses its slot to a pin is placed afresh, which may be higher, and may cut the lead's stay short. If several breaking stories need a slot, the latest goes first. Of two that broke in the same minute, it's the one whose first `breaking` of the day came first, whatever their scores.
- A breaking story that has no slot, and finds all of its section held by pins and breaking news, takes the slot of the oldest breaking story there that isn't pinned. That's the one whose latest `breaking` came earliest, and of two in the same minute, the one lower on the page. Scores and stays play no part. If that story didn't break in an earlier minute than it did, it waits.
- That applies at every refresh. So a breaking story that loses its slot to a pin can replace an older one, and a waiting one replaces an older one as soon as that's unpinned. A story that keeps its slot rises over other breaking news only by winning the lead.
- A replaced story is breaking until its hour ends, and is placed afresh by the same rules, so it comes back at once if a slot is freed. A nation's story that's replaced in a UK slot goes to its nation's slots as breaking news in the same refresh.
- Breaking news that wins the lead by its score has the reason "the best story free to lead; breaking news". Neither its move nor the old lead's is forced, so either may be needless. It starts a new stay, but not a new hour.
- A story that leaves so that one of its topic can lead has the reason "outscored by resigns, 500 to 174", and its slot is filled like any empty one. If either of two could leave, the weaker does, or the lower of two with the same score. A story that was free to lead but didn't win competes like any other.
- Another `breaking` for a story starts its hour again and makes it the newest, and it may rise again in that minute.
- A displaced story that isn't stale competes at once for any slot that's open, and starts a new stay there.
- Stale stories leave once pins and breaking news have taken their slots, and before anything else is decided. The reason is "too old, at 67 min", with the story's age at that refresh, even if its topic is over the limit or its pin to a UK slot has ended. One whose slot a pin or breaking news has taken is displaced as usual.
- A stale story that's finishing its stay still counts towards its topic. No refresh is added for a story's going stale, or for the end of its stay.
- A slot stays empty if each waiting story of its section is stale or doesn't fit the topic limit. UK stories don't fill a nation's slots, and only the lead is filled from below.
- Of two waiting stories with the same score, the one published first is preferred.
- Overtaking comes after the rest of a refresh, and goes once down each section's slots that hold movable stories. At each, the best-scoring movable story lower in the section, or the higher of two with the same score, swaps with the one there if it outscores it by more than PERCENT, whatever lies between them. The story that goes down may swap again. Empty slots take no part.
- A swap adds nothing to a topic, so it's allowed even when a topic is over its limit.
- Readers see only the finished page. So a story makes one move at most in a refresh, and starts a new stay where it ends. One that ends where it began hasn't moved, and its stay goes on, though other stories' reasons may name it. Its history, in `--story` and in its score, has only the finished pages.
- A move's reason is whatever the refresh gave that story before overtaking, and then a clause for each of its swaps, in order: "overtakes steel, 500 to 270" or "overtaken by rescue, 500 to 270".
- The report has an entry for each refresh with a move or an event other than `readers`. Pages that differ are printed side by side whenever either has changed, with the slots of the editions that differ.
- `--edition` limits the moves, pages and totals to that edition's slots. The desk's events are all still shown.
- A move counts for an edition if either of its slots is on that edition, and is judged as a whole.
- On the old side, a story is shut out if each slot of its section has a pin, or breaking news that broke later than it last did, if it ever did. In place of "isn't enough", its reason is then "displaced by breaking news, flood". That names the highest story in the section that moves as "breaking news" in that refresh, or else the one that took its slot.
- A move is forced if the story is withdrawn, pinned or shut out of its section, rises in the minute when it breaks, or loses its slot to a pin or to breaking news that needed a slot. That holds wherever swaps then take it. Ending a pin forces nothing, and nor does a swap or a story's age. A return isn't a bounce if the leaving was forced, or if the story is pinned or is breaking news that needed a slot.
- Breaking news needs a slot if it has just broken, if it had none in its section, or if it lost its own to a pin or to other such news. The old module also moves it up into a gap, and orders the stories that broke in one minute by score. Those moves are "re-sorted while it's breaking", and are judged like any other.
- A needless move is counted as the first that fits of a stay cut short, a bounce and a shuffle.
- The average age is over each minute of each filled slot, with a UK slot counted once, and is rounded down. A pair of differing pages is counted once, however long it lasts.
- A side's time out of order is the minutes in which some story outscores one above it, in the same section's slots, by more than 50%. Pinned and breaking stories are left out, but the lead and stories in their stays count. A page is judged at each refresh, by that side's own scores, and that holds until the next, even if a story stops being breaking news meanwhile. A minute counts once, however many pairs or sections are out of order.
- `--stay` also sets the stay by which the old side is judged.
