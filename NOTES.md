# Notes

## Rules that must always hold
1. We never miss a timed entry: we're at the door for the whole `early_minutes` before the slot, and
   go in at exactly that time. A day that isn't that early doesn't fit, with or without lunch.
2. My group never goes longer than its limit without a rest. Walking, touring and standing in line
   all count, even at a stop with seating. A wait is only a rest if there's seating and it lasts
   long enough.
3. The day can be walked as it's printed: it runs from my start to my finish on time, every walk
   and visit gets its full time, and no stop is toured or counted twice.
4. If I ask for lunch, every plan that I'm given has it: in full, at a lunch place, and within the
   lunch hours.
5. No plan that keeps those rules has more interest than mine, unless I'm told that the search was
   cut short.
6. I'm told that nothing fits, or that nothing fits with my lunch, only when that's so.
7. A mistake in my files is pointed out, and never planned around.
8. I'm warned of every doubtful slot, and of no other slot. No warning changes my plan or the exit
   code.

## Other rules
### The plan
- The group meets, fresh, at the start time, and the tour doesn't set off late for free. Time spent
  at the start is a wait like any other, so it counts toward the limit unless it's a rest.
- The group may walk through a place without touring it, as often as it likes. That needs no slot
  and earns no interest, and it may rest there if there's seating.
- A walk with no stops isn't a tour, so if no stop fits, then nothing fits. A stop with an interest
  of 0 is allowed, and counts as a stop.
- A plan may reach a door exactly `early_minutes` before its slot, and may use its whole limit. No
  other margin is added.
- Any walk leaves the door, even one of 0 minutes, so only the time since the last one is early.
- A stop's seating also serves its line.
- When no day has its lunch, a second search asks whether any tour fits without it, within the same
  time limit. If that one is cut short with no plan, the answer is that of any such search (exit 4).

### The files
- Names and headings match in any case, and blank rows are ignored. Semicolons, tabs or bars may
  separate the cells.
- Every column in README.md that isn't optional has to be there, and none may be there twice. On a
  day without lunch, the places' `lunch` is an extra column, but for any slots in it.
- Any Unicode space around a heading is ignored. One that's inside a heading makes it a different
  heading.
- A filled cell with no heading is a mistake if the nearest heading to its left is one of README.md's
  columns, since it may be a second slot, say. That goes for the day's lunch columns even when all
  three are empty.
- A ditto mark is pointed out before any other mistake in its file, even if nothing closes it. Tabs
  and no-break spaces after the mark count as spaces.
- A tour finishes on the day that it starts, so `finish_by` can't be before `start_time`.
- A rest and the limit are each at least a minute.
- A walk that's listed twice in one direction with different times is a mistake.
- A place that no walks lead to from the start gets a warning, and the rest are still planned. That
  warning comes before any others.
- A mistake is reported alone, with no warnings.
