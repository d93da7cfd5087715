# Reviews

## 2027-01-07, after `early_minutes` was added
Two bugs were found. Nothing was found wrong with the plans for a day that was read as it was meant.

### Bug 1: an invisible space in the heading turns `early_minutes` off, with no warning
**Input.** The example's early day, with a no-break space (U+00A0) after the heading, as text that's
pasted from a web page or a mail often has. In a spreadsheet it looks just like the right file.

    sed '1s/early_minutes/&\xc2\xa0/' example/early_day.csv > tmp/day.csv
    tmp/tourplan tmp/day.csv example/places.csv example/walks.csv

**Right answer.** README.md's plan with an interest of 30, or else a mistake and exit 2. The guide
asked for 5 minutes, and rules 6 and 11 in NOTES.md say that a mistake is never planned around and
that we're early at every door. A plain space there is accepted, and so is a no-break space beside
the 5. One after a required heading exits with 2.

**What it did.** It exits with 0, with nothing on standard error, and prints "Total interest: 31",
"No plan has more." and a plan that reaches the Castle without a minute to spare:

    11:18  12 min  Walk to Castle
    11:30  50 min  Tour Castle (interest 10), TIMED ENTRY at 11:30

A no-break space before the heading, or a zero-width space (U+200B) after it, also gives 31. With a
no-break space after each of the three lunch headings in example/lunch_day.csv, the plan has no lunch.

### Bug 2: an eight-hour day of 15 stops is cut short once it has `early_minutes`
This is the lesser one, since the plan keeps the rules and the guide is told that it was cut short.

**Input.** 15 stops with slots every 10 minutes, among 60 places where the group can sit and eat.

    start,start_time,finish,finish_by,rest_minutes,max_minutes_between_rests,lunch_minutes,lunch_from,lunch_until,early_minutes
    P0,9:00,P0,17:00,15,90,30,11:30,14:30,5

This Python writes the other two files:

```python
n = 60  # A grid, five places wide. The odd places below 30 are the 15 stops.
slots = " ".join(f"{t // 60}:{t % 60:02}" for t in range(540, 1020, 10))
with open("places.csv", "w") as places, open("walks.csv", "w") as walks:
    print("name,seating,interest,visit_minutes,slots,lunch", file=places)
    print("from,to,minutes", file=walks)
    for i in range(n):
        stop = f"5,10,{slots}" if i % 2 and i < 30 else ",,"
        print(f"P{i},yes,{stop},yes", file=places)
        if i % 5: print(f"P{i - 1},P{i},3", file=walks)
        if i >= 5: print(f"P{i - 5},P{i},3", file=walks)
```

**Right answer.** "Total interest: 70" and "No plan has more." within the 10 seconds. The ticket says
that such a day "should still be settled in the 10 seconds". README.md says to count on it, sets no
limit on seats, and says that `early_minutes` "makes little difference overall".

**What it did.** "The search was cut short, so a better plan may exist", three times out of three on
an idle machine. These are the seconds that it took to settle, given longer:

| Places (`n`) | `early_minutes` 0 | `early_minutes` 5 |
|-|-|-|
| 30 | not timed | 7.7 |
| 60 | 1.5 | 12.7 |
| 100 | 2.9 | 22.7 |

With 100 places and slots every 15 minutes, it needs 22 seconds even with `early_minutes` at 0.

### For the owner to decide
README.md or NOTES.md allows each of these. Each was tried, and gives "No plan has more." with exit 0
and no warning.
- **A misspelled heading is an extra column.** With `early minutes`, `early-minutes` or
  `early_minute`, the group isn't early, and could lose its booking. With spaces for the underscores
  in all three lunch headings, it gets no lunch. Should a near miss be a mistake?
- **A number that has slipped out from under `early_minutes` can be ignored.** That happens under
  `notes`, or in a column with no heading that comes first or follows `notes`. The ticket says that
  one which "has spilled out from under its heading" exits with 2. Does it mean these too?
- **A slot under `notes` is ignored,** and so is 8:30 written for 20:30. In the example town, each
  left its stop out of the plan.
- **A whole day on the 12-hour clock is planned at night.** From `1:00` to `5:00`, with afternoon
  slots such as `13:20`, every timed stop is left out. The timetable does show 01:00.

### What else was tried
- 24,000 random tours of up to 7 places, against a separate minute-by-minute planner. They had lunch,
  `early_minutes` up to 20, walks and visits of 0 minutes, and days that begin or end at midnight.
  Every total, finishing time and verdict agreed. Every printed row kept the rules, with one row at
  each door and the spare time where NOTES.md puts it.
- About 930 awkward eight-hour days of 15 stops with `early_minutes`, in towns of up to 35 places.
  All were settled, the slowest in 9.8 seconds.
- Towns of 40, 300 and 1,000 timed stops, whose plans kept the rules, and one of 5,000 stops, which
  kept to a time limit of a second. Also Ctrl-C, a time limit of 0 and a full disk.
- `early_minutes` empty, signed, fractional, huge, twice, and spilled to the right. Files with a byte
  order mark or CRLF, cut short, doubled, linked and piped, and the output fed back in.

## 2027-01-07, a second review of the same code
This one looked at larger tours, denser slots, the other two files and the command line. It found two
more bugs, and neither gives a wrong plan. Bugs 1 and 2 above are still open.

### Bug 3: a day of 15 stops with frequent slots is never settled, however long it's given
It breaks the same promise as bug 2, but in a town of 16 places, with no lunch and no `early_minutes`.
The plan keeps the rules, and the guide is told that it was cut short.

**Input.** 15 stops that admit a group every minute. Listing slots is the only way that a guide can
give a stop's opening hours.

    start,start_time,finish,finish_by,rest_minutes,max_minutes_between_rests
    P0,9:00,P0,17:00,10,60

This Python writes the other two files:

```python
every = 1
slots = " ".join(f"{t // 60}:{t % 60:02}" for t in range(540, 1020, every))
with open("places.csv", "w") as places, open("walks.csv", "w") as walks:
    print("name,seating,interest,visit_minutes,slots", file=places)
    print("from,to,minutes", file=walks)
    for i in range(16):  # A grid, four places wide, with seats down one side.
        stop = f"5,10,{slots}" if i else ",,"
        print(f"P{i},{'no' if i % 4 else 'yes'},{stop}", file=places)
        if i % 4: print(f"P{i - 1},P{i},7", file=walks)
        if i >= 4: print(f"P{i - 4},P{i},7", file=walks)
```

**Right answer.** "Total interest: 70" and "No plan has more." within the 10 seconds. README.md says
"For an eight-hour day, count on 15 stops being settled in the 10 seconds", and sets no limit on
slots. A separate exact planner confirms the 70. With no slots, this town is settled at 70 in 1.3 s.

**What it did.** It prints a plan of 70, and says that the search was cut short and to "Give it
longer". Given `--time-limit 1h`, on an idle machine:

| Slots every | Seconds | Verdict |
|-|-|-|
| 1 minute | 28 to 31 | "The search was cut short by its size, so a better plan may exist. Try fewer stops." |
| 2 minutes | 16 | The same |
| 3 minutes | 13 | The same |
| 5 minutes | 9 to 10 | "No plan has more." |
| 10 minutes | 6 | "No plan has more." |

One random town of 16 places with slots every 5 minutes, and again with no lunch or `early_minutes`,
was also cut short at 10 seconds, and needed 13.6.

### Bug 4 (slight): `--help` exits with 101 if it can't be written
**Input.** `tmp/tourplan --help > /dev/full`

**Right answer.** Exit 3, which README.md gives for "The output couldn't be written". It has no 101.

**What it did.** It says "The program couldn't write its standard output." and exits with 101.

### For the owner to decide
Each was tried, and gives "No plan has more." with exit 0 and no warning. The first two can lose a
booking.
- **Slots that have slipped into the `lunch` column make a timed stop an untimed one.** In
  example/places.csv, `lunch` is the next column after `slots`. Change the Castle's row to
  `Castle,no,10,50,,10:00 11:30`, and with example/day.csv the total is 34 and the group tours the
  Castle at 10:41, when it admits nobody. With `Castle,no,10,50,10:00,11:30`, the second slot is lost
  and the total is 30, not 31. NOTES.md allows it, since a day without lunch ignores that column. On a
  day with lunch, a time there exits with 2. Should it get a warning on any day?
- **Two ditto marks in a column of notes swallow a row.** Give example/walks.csv a `notes` column,
  and type these rows by hand. The 12-minute walk is then lost, and the way back is used in its place.
  The plan leaves for the Castle's 11:30 entry at 11:23, so the group would be 5 minutes late. It's
  valid CSV for a note of two lines. Should a note that holds what looks like a row get a warning?

      Clock Tower,Cathedral,5,cobbles
      Cathedral,Rose Garden,4,"
      Rose Garden,Castle,12,"

- **The soonest finish is already missed at 11 stops.** NOTES.md says that it's only a best effort "in
  a large search". Of about 2,000 random tours of 11 to 13 stops, 129 finished later than they had to,
  by up to 39 minutes. That one took 0.2 of its 10 seconds. For an example, take bug 3's grid with 12
  places, all of them seated lunch places, walks of 3 minutes, visits of 20 and slots every 15. With
  rests of 15, a limit of 90 and 45 minutes of lunch from 12:00 to 14:00, it finishes at 16:08, even
  with `--time-limit 1h`. 15:53 would do. Is that a large search?

### What else was tried
- 4,000 random tours of 8 to 13 stops and 4 to 10 hours, with and without lunch and `early_minutes`,
  against a separate minute-by-minute planner. Every total and verdict agreed, and every printed row
  kept the rules. Up to 10 stops, so did every finishing time.
- The 1,016 of those with `early_minutes` at 0 gave the same output and exit code as the program from
  before the ticket (58555e2), byte for byte.
- 90 towns of 300 or 1,000 stops with lunch, some with one lunch place and a booked table. Each took
  at most 10.1 seconds. 88 got a plan that kept the rules, and two were told that lunch doesn't fit.
- 20 towns of 40 stops, given two minutes each, used at most 432 MB.
- Names with commas, quotes, line breaks, accents typed both ways, and right-to-left text. Those are
  planned or refused rightly, though a line break or a direction mark in a name is printed as U+FFFD.
- Slots written as ranges, lists or with AM, files in UTF-16 or with a title row, every separator, and
  the largest interest, walk, rest and limit. Odd time limits, a folder for a file, and a closed
  standard output or a full standard error.
