# Notes

## Open questions
- **Do the three rules in SPEC.md bind the old module too?** I took them as the reason to replace it. It has no minimum stay, and the report counts each stay that it cuts short. It does keep the other two rules, and the replay stops if it ever doesn't.
- **Do both sides get the same numbers for scores?** The old module marks a story down for the time that it has been on show, so its scores depend on the placement. Each side therefore has its own copy of the module, which remembers that side's pages. The formula is the same, and the new side sees the scores that it would see after taking over.
- **Is a move to another slot a displacement?** I took it to be one, since the complaint is that stories jump around. So a stay is in one slot, and a pin or breaking news displaces only the story whose slot it takes. Nothing is pushed down.
- **Does a pin beat breaking news?** Yes. Breaking news takes the next slot.
- **Should the newest breaking news wait behind older breaking news?** It does, for up to an hour, if pins and breaking news hold all of its section. Two stories are enough in a nation, and the third may never be shown. The old module shows the newest at once. SPEC.md would let it replace the oldest.
- **Should a pin be able to send breaking news up the page?** It can. If an editor pins a breaking story to `uk-6` and then pins another story there, the first is placed afresh, takes the lead and cuts that story's stay short. The old module does the same. It could take the weakest slot instead.
- **May a story leave its slot early to replace a withdrawn lead?** No, since SPEC.md lets only an editor or breaking news end a stay. So if every other story is in its stay, the lead is empty, or goes for a whole stay to the best waiting story, however weak.
- SPEC.md gives no numbers and no layout. Those in README.md are mine.

## Rules that must always hold
1. A story appears at most once on any edition of the page.
2. A withdrawn story leaves immediately, even if it's pinned.
3. Otherwise, only an editor or breaking news can displace a story before its minimum stay ends.
4. A pinned story is where the editor put it.
5. Breaking news gets on the page at once, unless pins and other breaking news hold all of its slots.
6. Only an editor or breaking news can put a topic over its limit, and a nation's slots show only that nation's stories.
7. The report shows every page that differs, and gives a true reason for every move.

## Other rules
- A withdrawal is final, and removes the story's pin. A later pin or `breaking` for it is reported and has no effect, since an editor may not have heard.
- A day is refused, with its line number, for a time that goes backwards, a name that's unknown or used twice, or a pin that puts a story in a nation's slot when it isn't that nation's.
- Events in the same minute are applied in the file's order, and followed by one refresh.
- A pin replaces the slot's earlier pin, and pinning a story again moves it. Pinning or unpinning a story where it is doesn't restart its stay.
- A nation's story reaches a UK slot only by a pin, and then leaves the nation's slot. Once it's unpinned, its stay is over and it isn't breaking, it competes for its nation's slots again.
- A story that's already on the page rises as breaking news only in the minute when it breaks, and not if it's pinned. One that loses its slot to a pin is placed afresh, which may be higher. If several breaking stories are waiting, the latest goes first. Of two that broke in the same minute, it's the one whose first `breaking` of the day came first, whatever their scores.
- Another `breaking` for a story starts its hour again, and it may rise again in that minute.
- A displaced story competes at once for any slot that's open, and starts a new stay there.
- A slot stays empty if no waiting story of its section fits the topic limit. UK stories don't fill a nation's slots, and only the lead is filled from below.
- Of two waiting stories with the same score, the one published first is preferred.
- The report has an entry for each refresh with a move or an event other than `readers`. Pages that differ are printed side by side whenever either has changed, with the slots of the editions that differ.
- `--edition` limits the moves, pages and totals to that edition's slots. The desk's events are all still shown.
- A move counts for an edition if either of its slots is on that edition, and is judged as a whole.
- A move is forced if the story is withdrawn or pinned, rises in the minute when it breaks, or loses its slot to a pin or to breaking news that needed a slot. Ending a pin forces nothing. A return isn't a bounce if the leaving was forced, or if the story is pinned or is breaking news that needed a slot.
- Breaking news needs a slot if it has just broken, if it had none in its section, or if it lost its own to a pin or to other such news. The old module also moves it up into a gap, and orders the stories that broke in one minute by score. Those moves are "re-sorted while it's breaking", and are judged like any other.
- A needless move is counted as the first that fits of a stay cut short, a bounce and a shuffle.
- The average age is over each minute of each filled slot, with a UK slot counted once, and is rounded down. A pair of differing pages is counted once, however long it lasts.
- `--stay` also sets the stay by which the old side is judged.
