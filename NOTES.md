# Notes

## Open questions
None.

## Rules that must always hold
1. We never miss a timed entry: we're at the door by the slot, and go in at exactly that time.
2. My group never goes longer than its limit without a rest. Walking, touring and standing in line
   all count, and a wait is only a rest if there's seating and it lasts long enough.
3. The day can be walked as it's printed: it runs from my start to my finish on time, every walk
   and visit gets its full time, and no stop is toured or counted twice.
4. No plan has more interest than mine, unless I'm told that the search was cut short. That's among
   the plans that are early enough and, if I ask for lunch, that have it.
5. I'm told that nothing fits only when nothing does.
6. A mistake in my files is pointed out, and never planned around.
7. I'm warned of every doubtful slot, and of no other slot. README.md says which are doubtful.
8. A warning never changes my plan or the exit code.
9. If I ask for lunch, every plan that I'm given has it: in full, at a lunch place, and within the
   lunch hours.
10. I'm told that nothing fits with my lunch only when nothing does.
11. We're at the door of every timed entry for the whole `early_minutes` before its slot. A day that
    isn't that early doesn't fit, with or without lunch.

## Other rules
- The group meets, fresh, at the start time, and the tour doesn't set off late for free. Time spent
  at the start is a wait like any other, so it counts toward the limit unless it's a rest.
- There's a time to be back by. The finish is a place and a latest time on the same day.
- The group may walk through a place without touring it, as often as it likes. That needs no slot
  and earns no interest, and it may rest there if there's seating.
- A visit is never a rest, even at a stop with seating. Only a wait is.
- A walk with no stops isn't a tour, even with lunch. If no stop fits, then nothing fits.
- A plan may reach a door exactly `early_minutes` before its slot, and may use its whole limit. No
  other margin is added.
- Spare time before a timed entry goes to the door first, up to `early_minutes`. What's left
  lengthens the rest before the entry, unless another timed entry comes between them. Otherwise the
  group waits at the door.
- Time at the door is a wait like any other, so it counts toward the limit unless it's a rest. If
  the door has seating and there's time for a rest, that's the rest which takes the spare time.
- Any walk leaves the door, even one of 0 minutes, so only the time since the last one is early.
- A stop's seating also serves its line.
- Lunch hours may begin before the day or end after it, if the meal fits in the part that's within.
- When no day has its lunch, a second search asks whether any tour fits without it, within the same
  time limit. If that one is cut short with no plan, the answer is that of any such search (exit 4).
- A slot outside the day's times is ignored, so that one file of places can serve many tours. That
  goes for a doubtful slot too, which is never moved to the afternoon.
- Each stop with a doubtful slot gets one warning, even if it has other slots within the day, and
  whether or not it's toured or can be reached. That lists only its doubtful slots, earliest first,
  each once.
- Those warnings come in the order of the places file, after any that no walks lead to a place, and
  before the search begins. So they also show when nothing fits or the search is cut short. A
  mistake in a file is reported alone, with no warnings.
- A stop with an interest of 0 is allowed, and counts as a stop.
- Names and headings match in any case. Extra columns and blank rows are ignored, but every column
  in README.md has to be there, once. The day's three lunch columns may be left out together, and on
  a day without lunch the places' `lunch` is an extra column, but for any slots in it. Semicolons,
  tabs or bars may separate the cells.
- Any Unicode space around a heading is ignored, as a no-break or zero-width one is. One that's
  inside a heading makes it a different heading.
- A filled cell with no heading is a mistake if the nearest heading to its left is one of those
  columns, since it may be a second slot, say. That goes for the day's lunch columns even when all
  three are empty. Any other such cell is ignored.
- A ditto mark is pointed out before any other mistake in its file, even if nothing closes it. Tabs
  and no-break spaces after the mark count as spaces.
- A walk that's listed twice in one direction with different times is a mistake.
- A place that no walks lead to from the start gets a warning, and the rest are still planned.
- A rest and the limit are each at least a minute.
- The time limit starts once the files are read. Getting ready to search counts toward it.
- No guide will list thousands of stops or seats. So getting ready to search can't be interrupted,
  and a huge town isn't refused, though the time and memory grow with the square of the town.
