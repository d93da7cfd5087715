import /test/guide { follow }
import /test/towns { random_town }
import ./itinerary { Step }
import ./model { TourKind }
import ./sample { cafe, corner, sight, street, with_lunch }

test "the guide is told that a better plan may exist just when the search was cut short" {
  found = search.plan(street([corner(), sight(1, 5)]), () => false).best
  ending = each(Ending.all)
  text = describe(Outcome { best: each(found, none), ending })
  expect (text.contains("cut short") and text.contains("may exist")) == (ending != :complete)
  expect (text.contains("No plan has more") or text.contains("Nothing fits"))
    == (ending == :complete)
}

test "what's printed can be followed, and its figures are right, on many tours" {
  set_time_limit(120s)
  batch = each(0..8)
  var seen = Set<Text>()
  for seed in batch * 500..(batch + 1) * 500 {
    for kind in TourKind.all {
      tour = kind.draw(u64(seed), max_places: 8)
      outcome = search.plan(tour, () => false)
      day = outcome.best else continue
      text = describe(outcome)
      expect (seed, follow(text, tour)) == (seed, day.interest())
      for words in kinds_of_row {
        if text.contains(words) { seen.add(words) }
      }
    }
  }

  expect seen.size == kinds_of_row.size
}

const kinds_of_row: [Str] = [
  "Rest at", "(not a rest)", "TIMED ENTRY", " 0 min  Walk", ", via", "Left out", "LUNCH",
]

test "lunch is only blamed if a tour would fit without it" {
  tour = with_lunch(street([sight(1, 5), cafe()]), 30, from: 0, until: 30)
  expect describe(search.plan(tour, () => false))
    == "Nothing fits with this lunch, though a tour would fit without it.\n"
  expect describe(search.plan(Tour { ..tour, max_between_rests: 14 }, () => false))
    == "Nothing fits: no stop can be toured within these times and limits.\n"
}

test "of the rests that would do for lunch, only the first is marked" {
  tour = with_lunch(street([cafe(), cafe(), cafe()]), 20, from: 10, until: 200)
  day = Itinerary.check(tour, [
    Step { activity: :wait, place: 0, begins: 0, ends: 29 },
    Step { activity: :walk, place: 1, begins: 29, ends: 39 },
    Step { activity: :wait, place: 1, begins: 39, ends: 70 },
    Step { activity: :walk, place: 2, begins: 70, ends: 80 },
    Step { activity: :wait, place: 2, begins: 80, ends: 100 },
  ])
  expect timetable(day).lines().filter(line => line.contains("Rest")) == [
    "00:00  29 min  Rest at Cafe",
    "00:39  31 min  Rest at Cafe, LUNCH from 00:39 to 00:59",
    "01:20  20 min  Rest at Cafe",
  ]
}

test "a plan can't be followed once any of its digits is changed" {
  tour = random_town(26, 10)
  text = describe(search.plan(tour, () => false))
  expect text.contains(", via") and text.contains("TIMED ENTRY") and text.contains("Left out")
  expect follow(text, tour) succeeds
  for at, byte in text.bytes {
    digit = byte.to_digit(10) else continue
    expect follow("{text[..at]}{(digit + 1) % 10}{text[at + 1..]}", tour) fails _
  }
}
