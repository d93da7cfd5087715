# Notes

## Open questions
SPEC.md is silent on these. Each has the answer that the program uses.

- **May the tour set off late?** No. The group meets, fresh, at the start time. Time spent at the
  start after that is a wait like any other, so it counts toward the limit unless it's a rest.
- **Is there a time to be back by?** Yes. The finish is a place and a latest time on the same day.
- **May the group walk through a place without touring it?** Yes, as often as it likes. That needs
  no slot and earns no interest, and it may rest there if there's seating.
- **Does a visit to a stop with seating count as a rest?** No. Only a wait does.
- **Does a walk with no stops count as a tour?** No. If no stop fits, then nothing fits.
- **Should a stop whose slots all miss the day get a warning?** No, it's just left out. So 2:00,
  written for 14:00, goes unnoticed. A warning would catch that, but would also show for every
  evening sight when one file of places serves a morning tour.
- **Will a guide ever list thousands of stops or seats?** We suppose not. Getting ready to search
  takes time and memory that grow with the square of the town, and can't be interrupted. README.md
  has the figures. The alternative is to check the clock as it goes, and refuse a huge town.

## Rules that must always hold
1. We never miss a timed entry: we're at the door by the slot, and go in at exactly that time.
2. My group never goes longer than its limit without a rest. Walking, touring and standing in line
   all count, and a wait is only a rest if there's seating and it lasts long enough.
3. The day can be walked as it's printed: it runs from my start to my finish on time, every walk
   and visit gets its full time, and no stop is toured or counted twice.
4. No plan has more interest than mine, unless I'm told that the search was cut short.
5. I'm told that nothing fits only when nothing does.
6. A mistake in my files is pointed out, and never planned around.

## Other rules
- Of plans with the same interest, the one that finishes soonest is preferred. In a large search
  that's only a best effort, and "No plan has more" is about interest alone.
- A plan may reach a door exactly at its slot, and may use its whole limit. No margin is added.
- Spare time before a timed entry lengthens the rest before it, unless another timed entry comes
  between them. Otherwise the group waits at the door.
- A stop's seating also serves its line.
- A slot outside the day's times is ignored, so that one file of places can serve many tours.
- A stop with an interest of 0 is allowed, and counts as a stop.
- Names and headings match in any case. Extra columns and blank rows are ignored, but every column
  in README.md has to be there, once. Semicolons, tabs or bars may separate the cells.
- A filled cell with no heading is a mistake if the nearest heading to its left is one of those
  columns, since it may be a second slot, say. Any other such cell is ignored.
- A walk that's listed twice in one direction with different times is a mistake.
- A place that no walks lead to from the start gets a warning, and the rest are still planned.
- A rest and the limit are each at least a minute.
- The time limit starts once the files are read. Getting ready to search counts toward it.
