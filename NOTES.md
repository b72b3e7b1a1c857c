# Notes

## Open questions
- **Do the three rules in SPEC.md bind the old module too?** I took them as the reason to replace it. It has no minimum stay, and the report counts each stay that it cuts short. It does keep the other two rules, and the replay stops if it ever doesn't.
- **Do both sides get the same numbers for scores?** The old module marks a story down for the time that it has been on show, so its scores depend on the placement. Each side therefore has its own copy of the module, which remembers that side's pages. The formula is the same, and the new side sees the scores that it would see after taking over.
- **Is a move to another slot a displacement?** I took it to be one, since the complaint is that stories jump around. So a stay is in one slot, and a pin or breaking news displaces only the story whose slot it takes. Nothing is pushed down.
- **Does a pin beat breaking news?** Yes. Breaking news takes the next slot.
- SPEC.md gives no numbers and no layout. Those in README.md are mine.

## Rules that must always hold
1. A story appears at most once on any edition of the page.
2. A withdrawn story leaves immediately, even if it's pinned.
3. Otherwise, only an editor or breaking news can displace a story before its minimum stay ends.
4. A pinned story is where the editor put it.
5. Breaking news gets on the page at once, unless pins and other breaking news hold all of its slots.
6. Only an editor or breaking news can put a topic over its limit, and a nation's slots show only that nation's stories.
7. The report shows every page that differs, and gives a true reason for every move.
