# Timed Entry Tour Planner

`tourplan` is a terminal program for a walking tour guide who has more sights than fit in a day. You
describe the day, the places and the walks between them. It picks the stops with the most interest,
puts them in order and prints a timetable. The group meets every timed entry, and never goes longer
than its limit without a rest. If you ask, the program also plans [lunch](#lunch), and has the group
[at the door early](#being-early-for-timed-entries).

## Planning a day
You write three files, in a spreadsheet or a text editor. The ones below are in [example/](example).

The first is **the day**, example/day.csv. This group meets at the Station at 9:00, and has to be at
the Harbour by 13:00. It needs a rest of 15 minutes after at most 75 on its feet.

```csv
start,start_time,finish,finish_by,rest_minutes,max_minutes_between_rests
Station,9:00,Harbour,13:00,15,75
```

The second lists **the places**, example/places.csv. A place that has an interest and a visit length
is a stop. Its slots are the fixed times when it admits a group.

```csv
name,seating,interest,visit_minutes,slots,lunch
Station,no,,,,
Market Square,yes,4,15,,yes
Cathedral,no,8,30,,
Clock Tower,no,9,25,9:20 11:20,
Rose Garden,yes,,,,yes
Castle,no,10,50,10:00 11:30,
Print Museum,yes,6,45,10:30 12:00,
Old Bridge,no,3,10,,
Harbour,yes,,,,
```

The third lists **the walks**, example/walks.csv. You needn't list every pair of places, since walks
are joined up.

```csv
from,to,minutes
Station,Market Square,8
Market Square,Clock Tower,4
Market Square,Cathedral,6
Clock Tower,Cathedral,5
Cathedral,Rose Garden,4
Rose Garden,Castle,12
Castle,Rose Garden,7
Market Square,Print Museum,7
Rose Garden,Old Bridge,6
Print Museum,Old Bridge,5
Old Bridge,Harbour,6
```

From this project's folder, build the program once, and then give it the three files in that order:

    stet build -o tmp/tourplan
    tmp/tourplan example/day.csv example/places.csv example/walks.csv

It prints this timetable:

```
Total interest: 31
No plan has more.

09:00          Meet at Station
09:00  12 min  Walk to Clock Tower, via Market Square
09:12   8 min  Wait at Clock Tower (not a rest)
09:20  25 min  Tour Clock Tower (interest 9), TIMED ENTRY at 09:20
09:45   4 min  Walk to Market Square
09:49  15 min  Tour Market Square (interest 4)
10:04  15 min  Rest at Market Square
10:19   6 min  Walk to Cathedral
10:25  30 min  Tour Cathedral (interest 8)
10:55   4 min  Walk to Rose Garden
10:59  19 min  Rest at Rose Garden
11:18  12 min  Walk to Castle
11:30  50 min  Tour Castle (interest 10), TIMED ENTRY at 11:30
12:20   7 min  Walk to Rose Garden
12:27  15 min  Rest at Rose Garden
12:42  12 min  Walk to Harbour, via Old Bridge
12:54          Finish at Harbour

Longest stretch without a rest: 69 min (limit 75 min)
Left out: Print Museum, Old Bridge
```

## What the answer means
"No plan has more." means that no day which keeps your rules has more interest. If the search is
[cut short](#a-search-thats-cut-short), you're told instead that a better plan may exist. If no stop
can be toured, you're told that nothing fits.

Of plans with the same interest, the one that finishes soonest is preferred, but **that's only a best
effort.** It has been missed with 11 stops, even with time to spare, so a longer `--time-limit` may
not help. "No plan has more." is about interest alone.

| Exit code | What happened |
|-|-|
| 0 | A plan was printed, even if the search was cut short. |
| 1 | Nothing fits, or nothing fits with this lunch. |
| 2 | There's a mistake in a file or on the command line. |
| 3 | The output couldn't be written, whether it's a plan or `--help`. |
| 4 | The search was cut short before it found any plan. |

## The columns
All three files are CSV in UTF-8, with a row of headings. Times are 24-hour, such as `14:30`, and
lengths are whole minutes.

| File | Column | Holds |
|-|-|-|
| The day, in one row | `start`, `start_time` | Where and when the group meets |
| | `finish`, `finish_by` | Where the tour ends, and the latest time to be there |
| | `rest_minutes` | How long a rest takes |
| | `max_minutes_between_rests` | The longest that the group can go without one |
| | `lunch_minutes` | How long lunch takes, which is at least a rest. Optional, with the next two |
| | `lunch_from`, `lunch_until` | The lunch hours. The meal may begin and end exactly on them |
| | `early_minutes` | How long to be at the door before a timed entry. Optional, and 0 if it's empty |
| The places | `name` | Any name, used once |
| | `seating` | `yes` if the group can sit there, or else `no` or nothing |
| | `interest`, `visit_minutes` | A stop's score, a whole number, and its length. Both are empty for a place that isn't a stop |
| | `slots` | A timed stop's entry times, as in `10:00 11:30`. Empty if it admits a group at any time |
| | `lunch` | `yes` if the group can eat there, which needs seating, or else `no` or nothing. Ignored on a day without lunch, unless it holds slots |
| The walks | `from`, `to`, `minutes` | A walk, which takes as long both ways unless the way back has its own row |

Extra columns, such as "notes", are ignored. So are spaces around a heading, including no-break and
zero-width ones.

## Lunch
To ask for lunch, fill in all three of the day's lunch columns, and give the places a `lunch`
column. For a day without it, leave all three out, or leave all three empty. This day,
example/lunch_day.csv, has 45 minutes for lunch, between 12:00 and 14:00:

```csv
start,start_time,finish,finish_by,rest_minutes,max_minutes_between_rests,lunch_minutes,lunch_from,lunch_until
Station,10:00,Harbour,14:30,15,75,45,12:00,14:00
```

It uses the same places and walks:

    tmp/tourplan example/lunch_day.csv example/places.csv example/walks.csv

```
Total interest: 25
No plan has more.

10:00          Meet at Station
10:00   8 min  Walk to Market Square
10:08  15 min  Tour Market Square (interest 4)
10:23   6 min  Walk to Cathedral
10:29  30 min  Tour Cathedral (interest 8)
10:59   4 min  Walk to Rose Garden
11:03  15 min  Rest at Rose Garden
11:18  12 min  Walk to Castle
11:30  50 min  Tour Castle (interest 10), TIMED ENTRY at 11:30
12:20   7 min  Walk to Rose Garden
12:27  45 min  Rest at Rose Garden, LUNCH from 12:27 to 13:12
13:12   6 min  Walk to Old Bridge
13:18  10 min  Tour Old Bridge (interest 3)
13:28   6 min  Walk to Harbour
13:34          Finish at Harbour

Longest stretch without a rest: 69 min (limit 75 min)
Left out: Clock Tower, Print Museum
```

Lunch is a rest at a lunch place, with at least `lunch_minutes` of it within the lunch hours. The
place and the time are chosen along with the stops. For a booked table, make the hours just as long
as the meal.
- A group that's early sits down at once. That wait is part of the same rest, and so is any spare
  time that it takes before a timed entry, even past `lunch_until`.
- The meal begins as soon as the rest and `lunch_from` allow. If several rests would do, only the
  first is marked.
- A visit is never lunch. Eating at a stop doesn't tour it, and lunch alone isn't a tour.
- Lunch may be at the start or the finish, and the group waits for it even if it could end sooner.

"No plan has more." then compares only days that have their lunch. If there are none, but a tour
would fit without lunch, the exit code is 1 and you're told:

    Nothing fits with this lunch, though a tour would fit without it.

The lunch hours may begin before the day or end after it. It's a mistake in your files if fewer than
`lunch_minutes` of them are within the day, as with 1:00 to 2:30 on the 12-hour clock, or if no place
is a lunch place.

## Being early for timed entries
Give the day `early_minutes`, and the group is at each timed stop at least that long before its slot.
It stays there, and still goes in exactly at the slot. Here's the first day again with 5 minutes, as
example/early_day.csv:

```csv
start,start_time,finish,finish_by,rest_minutes,max_minutes_between_rests,early_minutes
Station,9:00,Harbour,13:00,15,75,5
```

The Castle is now left out:

    tmp/tourplan example/early_day.csv example/places.csv example/walks.csv

```
Total interest: 30
No plan has more.

09:00          Meet at Station
09:00  12 min  Walk to Clock Tower, via Market Square
09:12   8 min  Wait at Clock Tower (not a rest)
09:20  25 min  Tour Clock Tower (interest 9), TIMED ENTRY at 09:20
09:45   4 min  Walk to Market Square
09:49  15 min  Tour Market Square (interest 4)
10:04   7 min  Walk to Print Museum
10:11  19 min  Rest at Print Museum
10:30  45 min  Tour Print Museum (interest 6), TIMED ENTRY at 10:30
11:15   7 min  Walk to Market Square
11:22  15 min  Rest at Market Square
11:37   6 min  Walk to Cathedral
11:43  30 min  Tour Cathedral (interest 8)
12:13  10 min  Walk to Old Bridge, via Rose Garden
12:23  10 min  Tour Old Bridge (interest 3)
12:33   6 min  Walk to Harbour
12:39          Finish at Harbour

Longest stretch without a rest: 71 min (limit 75 min)
Left out: Castle
```

- The time at the door is one row. It counts toward the limit, unless it's a rest.
- A rest or lunch at that stop, just before going in, counts as being early. Passing by earlier
  doesn't, and at the start the group is only there from `start_time`.
- Nobody need be early for a stop without slots, for lunch or for the finish.

"No plan has more." and "Nothing fits" then speak only of days that are early enough.

## Spare time before a slot
Spare time goes to the door first, up to any `early_minutes`. What's left lengthens the latest rest
since the last timed entry, which may be at the door itself. If there's no such rest, the group waits
at the door. When the group has to be early, and the door has seating and there's time for a rest,
it rests there and that rest takes all of the spare time.

## A search that's cut short
The search stops after 10 seconds, or after the time you give, as in `--time-limit 5m`, or at
Ctrl-C. It also stops when it grows too large, which with 40 stops is at about 600 MB of
memory. It then prints its best plan so far, and says that a better one may exist. A day is
*settled* if the search ends before then, knowing that no plan has more or that nothing fits.

**For an eight-hour day, count on 15 stops being settled in the 10 seconds, and no more than that.**
That's with or without lunch and `early_minutes`, and within two limits:
- **Up to 100 places with seating.** A town that was made to be awkward took 2 seconds with 60 of
  them, 4 with 100, 8 with 150 and 21 with 300.
- **Up to 50 unevenly spaced slots at each stop.** Another awkward town took 4 seconds with 50 random
  slots at every stop, 8 with 75, and 9 to 13 with 100 to 400. Evenly spaced slots have no limit, so
  you can give opening hours as a slot every minute. That took under 2 seconds in the same town.

Beyond 15 stops it depends on the town, and it's slowest when most of the stops fit. You still get a
plan that keeps every rule, and a town of 1,000 stops has had one in that time, with or without
lunch.

This table shows how many of 12 random towns were settled in the 10 seconds, and how long the slowest
of those took. It comes from one run of slow/settling_times.stet, and your machine may be slower.

| Stops | What to expect | Easy towns | Easy, with lunch | Hard towns | Hard, with lunch |
|-|-|-|-|-|-|
| 15 | Settled | 12, in 0.3 s | 12, in 0.6 s | 12, in 2.0 s | 12, in 1.4 s |
| 18 | Usually settled | 12, in 1.2 s | 12, in 0.9 s | 12, in 4.2 s | 12, in 7.9 s |
| 20 | May be cut short | 12, in 1.7 s | 12, in 1.3 s | 8, in 6.4 s | 9, in 7.8 s |
| 25 | Expect it to be cut short | 12, in 5.7 s | 12, in 3.5 s | 1, in 8.8 s | 1, in 3.2 s |

In those towns each place has walks to its four nearest, visits take 5 to 60 minutes, and a third of
the stops have slots every 20 to 120 minutes. A hard town has shorter walks, more seats and more
short visits. Lunch gives the search more to try. Here it takes 45 minutes between 12:00 and 14:00,
and every other seat is a lunch place. Other towns of 18 stops have taken 9 seconds, or with lunch
have been cut short.

Before it searches, the program gets ready by finding the routes and sizing up the stops. The time
limit starts once the files are read, so getting ready counts toward it, but neither the limit nor
Ctrl-C interrupts that. A huge town isn't refused, though the time and memory grow with the square of
its size. Getting ready took about a second for 3,000 stops with a few walks each, but 9 to 16
seconds and 1.6 GB for 10,000, and 4 to 10 seconds for 2,000 with every walk listed. If nothing fits
with lunch, the program gets ready a second time, to try without.

## Slots written on the 12-hour clock
A slot outside the day is ignored, so that one file of places can serve many tours. But `2:30` is
half past two at night, so you're warned of each slot that's **doubtful**, which is when all three of
these hold:
- It's from 1:00 to 7:59, however it's written (`2:30`, `02:30` or `02:30:00`).
- It's before `start_time`.
- Twelve hours later it would be within the day, from `start_time` to `finish_by`, both included.

Each stop that has one gets a line on standard error, before the search begins:

    tourplan: warning: ignoring 01:00 02:30 at Castle, since times are 24-hour. Did you mean 13:00 14:30?

The lines are in the order of your places, and each lists only that stop's doubtful slots, earliest
first and once each. A stop gets its line even if it has other slots within the day, isn't toured or
can't be reached, and even if nothing fits or the search is cut short.

A doubtful slot is still ignored, and never moved to the afternoon, so the warning changes neither
the plan nor the exit code. A slot at 8:00 or later may be a real morning one, and gets no warning.
**So 8:30 written for 20:30 goes unnoticed.**

## Slips in your files
A mistake is pointed out with its file, and its line if it's in a row. The exit code is then 2, and
nothing is planned. These slips are mistakes too, since any of them could lose you a booking:
- **Slots under `lunch`.** On a day without lunch, a place's `lunch` cell can't be one that would be
  read as slots, as in `Castle,no,10,50,,10:00 11:30`. Anything else there is ignored.
- **A heading that may have been meant for `early_minutes` or lunch.** If the day has no
  `early_minutes` column, none of its headings can have `early` in it, in any case. If it has none
  of the three lunch columns, none can have `lunch` in it.
- **A ditto mark.** In any file and column, a quoted cell can't run onto another line if its opening
  `"` stands alone, with only spaces before the next separator or the line's end. It would take in
  the rows below it. Other notes of several lines are fine.

**The program doesn't notice these slips:**
- Any other misspelled heading of an optional column, such as `erly_minutes`, is taken for an extra
  one. The day is planned without being early, or without lunch if all three of its headings are
  misspelled so.
- Any other stray pair of quotation marks, such as `"steep` in one row and `uphill"` in a later one,
  is read as one note, and the rows within it are lost.
- A slot or a number under an extra heading is ignored, since it can't be told from a note. The same
  goes for one in a column with no heading, if that column comes first or follows an extra one.
- A day's own times are read as 24-hour, so a day from 1:00 to 5:00 is planned at night.
- A slot of 8:30 that's written for 20:30 is read as a morning one.
  [Earlier ones](#slots-written-on-the-12-hour-clock) may get a warning.

## What's proved, and what's only tested
The compiler has shown that what's proved holds for every input. What's tested has only been tried on
examples, though often on thousands of them.

The proofs begin at the tour as it was read from your files. They end at the search's verdict, the
timetable's rows and figures, and a stop's doubtful slots, just before those are put into words.

So they can't tell if a column or a row went unread. **After one of the
[slips that go unnoticed](#slips-in-your-files), the day is planned and checked as it was read.**

**Every plan is checked before it's printed.** That check is proved to let no plan through that breaks
one of these rules:
- A timed stop is entered at one of its slots.
- If `early_minutes` is above 0, each timed entry comes straight after a wait or a rest at that
  stop which is at least that long.
- The group never goes longer than its limit without a seated wait of at least a rest's length.
- The day runs from the start to the finish on time, each walk and visit takes the time given for
  it, and no stop is toured twice.
- If you ask for lunch, the group has a rest at a lunch place, with the whole meal within both that
  rest and the lunch hours.

**The search is proved to miss no plan with more interest,** in a town of any size (`plan` in
src/search.stet). These hold unless it says that it was cut short:
- No day that keeps the rules above has more interest than its plan.
- If it finds that nothing fits and doesn't blame lunch, then no stop can be toured within those
  rules, with or without lunch.
- It only blames lunch if nothing fits with it, and it has found a day that passes the checks
  without it.

That covers all of its shortcuts, and takes the claims of Stet's own libraries on trust. It also
rests on three facts that are checked as the search runs: the plan has the interest that was counted
for it, plans that are filed together have toured the same stops, and a route's length is in range.
If any check fails, the program stops with an error and prints no plan.

**The timetable's rows and figures are proved to match the plan** (src/timetable.stet and
src/itinerary.stet):
- Its rows show all of the checked plan, in order, and run from start to finish with no gap.
- A walk's row takes as long as your walks by way of each "via" place, in that order.
- A wait is called a rest just when it has seating and lasts long enough.
- A visit is called a timed entry just when its stop has slots.
- If `early_minutes` is above 0, the row before a timed entry is a wait or a rest there, of at least
  that long.
- If you ask for lunch, just one row is marked with it, which is the first rest that would do. Its
  meal begins as soon as it can, takes its full time, and is within that rest and the lunch hours.
- The total is the sum of the interest beside the stops, which is the interest that you gave them.
- The longest stretch without a rest is exact, and a stop is left out just when it isn't toured.

**A stop's doubtful slots are proved to be the right ones** (src/doubt.stet):
- Every one is found, earliest first, and no other slot is.
- None of them is within the day.

**Everything else is only tested:**
- The search ends with a verdict and isn't cut short without cause, and its plan has a stop and
  passes the checks. Its totals are compared with a minute-by-minute brute force on thousands of
  small tours, and with a planner that tries every set of stops on eight-hour days of up to 18 stops.
  Both are done with lunch too, with `early_minutes`, and with frequent slots, though the second only
  has those for 9 stops.
- When lunch is blamed, the day that was found without it has a stop.
- Lunch's row has no other rest or wait next to it, and takes the spare time before a slot.
- The time at a door is all in one row, and spare time goes [where it should](#spare-time-before-a-slot).
- Of two plans with the same interest, the one that finishes sooner is chosen. That's only tried on
  small tours, and is otherwise a best effort.
- The files are read rightly, their mistakes and slips are pointed out, and you're warned of places
  that no walks lead to.
- Each stop with doubtful slots gets its warning, in order, with each slot once and the right
  afternoon times. A warning changes neither the plan nor the exit code.
- The verdict, the rows and the figures are put into the right words, with the right exit code.
  test/guide.stet follows the printed text row by row, on the small tours and on the real-sized ones.
- The time limit and Ctrl-C stop the search. Some hard towns of 15 stops are settled in time, with
  and without lunch and `early_minutes`, and with slots as often as every minute or up to 60 seats.
  A town of 1,000 stops gets a plan with its lunch. Speed and memory are otherwise only measured.

To run the proofs and the tests yourself, use `stet prove` and `stet test --scripts`.
