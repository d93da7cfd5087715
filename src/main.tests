// These tests run the real main on a simulated machine.
import server/scenarios { CommandResult, run_command, write_file }
import /test/files { File, Files, day_file, lunch_headings, places_file, walks_file }

fn run(files: Files, arguments: Str = "day places walks") -> CommandResult {
  var answer = CommandResult {}
  scenarios.run(main, autostart: false, () => {
    for file in File.all { write_file(file.name, "{files.text(file)}\n") }
    answer = run_command(arguments)
  })

  answer
}

fn expect_plan(files: Files, plan: Str, warnings: Str = "") {
  expect run(files) == CommandResult { stdout: "{plan}\n", stderr: warnings }
}

fn expect_mistake(files: Files, message: Str) {
  expect run(files) == CommandResult { exit_code: 2, stderr: "tourplan: {message}\n" }
}

fn expect_nothing_fits(files: Files, warnings: Str = "") {
  expect run(files) == CommandResult {
    exit_code: 1,
    stdout: "Nothing fits: no stop can be toured within these times and limits.\n",
    stderr: warnings,
  }
}

fn expect_no_verdict_without_time(files: Files, warnings: Str = "") {
  expect run(files, "day places walks --time-limit 0s") == CommandResult {
    exit_code: 4,
    stdout: "The search was cut short with no plan, but one may exist. Give it longer (see --time-limit).\n",
    stderr: warnings,
  }
}

// Plans, verdicts and exit codes.

const mill_town = Files {
  day: day_file("Gate,9:00,Mill,11:00,10,40"),
  places: places_file("""
    Gate,,,,
    Bridge,,,,
    Park,yes,,,
    Tower,,7,20,9:15
    Crypt,,5,10,10:30
    Mill,,4,15,
    Zoo,yes,9,240,
    """),
  walks: walks_file("""
    Gate,Bridge,4
    Bridge,Tower,6
    Tower,Park,5
    Park,Crypt,5
    Crypt,Mill,3
    Gate,Zoo,1
    """),
}

const mill_town_plan = """
  Total interest: 16
  No plan has more.

  09:00          Meet at Gate
  09:00  10 min  Walk to Tower, via Bridge
  09:10   5 min  Wait at Tower (not a rest)
  09:15  20 min  Tour Tower (interest 7), TIMED ENTRY at 09:15
  09:35   5 min  Walk to Park
  09:40  24 min  Rest at Park
  10:04   8 min  Walk to Mill, via Crypt
  10:12  15 min  Tour Mill (interest 4)
  10:27   3 min  Walk to Crypt
  10:30  10 min  Tour Crypt (interest 5), TIMED ENTRY at 10:30
  10:40   3 min  Walk to Mill
  10:43          Finish at Mill

  Longest stretch without a rest: 40 min (limit 40 min)
  Left out: Zoo
  """

test "the best plan is printed" with scenarios { expect_plan(mill_town, mill_town_plan) }

test "the guide is told when nothing fits" with scenarios {
  // The finish is out of reach, or there's only time to walk to it, or the limit is too low.
  row = each("Gate,9:00,Mill,9:20,10,40", "Gate,9:00,Mill,9:23,10,40", "Gate,9:00,Mill,11:00,10,12")
  expect_nothing_fits(Files { ..mill_town, day: day_file(row) })
}

test "a search that has no time doesn't say that nothing fits" with scenarios {
  expect_no_verdict_without_time(mill_town)
}

test "nor does one that runs out of room" {
  expect exit_for(Outcome { best: none, ending: :out_of_room }).code == 4
}

test "a missing file and a mistake in a file exit with 2" with scenarios {
  expect run(mill_town, "day places nowhere")
    == CommandResult { exit_code: 2, stderr: "tourplan: nowhere: no such file or folder\n" }
  expect run(mill_town, "day walks places")
    == CommandResult { exit_code: 2, stderr: "tourplan: walks: there's no column named name\n" }
}

test "a slot in the cell beside the slots is pointed out, and not planned around" with scenarios {
  // A spreadsheet saves the spare cell's column with an empty heading.
  (rows, expected) = each(
    ("Gate,,7,20,8:00,9:15\nCastle,,,,,", `line 2: "9:15"`),
    ("Gate,no,,,,\nCastle,no,10,50,09:05,10:30", `line 3: "10:30"`),
  )
  files = Files {
    day: day_file("Gate,09:00,Gate,12:00,15,90"),
    places: places_file(rows, more_headings: ""),
    walks: walks_file("Gate,Castle,10"),
  }

  advice = "Move it into slots, or give its column a heading"
  expect_mistake(files, "places: {expected} has no heading. {advice}")
}

test "places that no walks lead to are pointed out, and the rest are planned" with scenarios {
  var files = mill_town
  files.places.add("\nPier,yes,,,\nIsland,,9,5,")
  files.walks.add("\nPier,Island,2")
  warnings = "tourplan: warning: no walks lead from Gate to Pier, Island\n"
  expect_plan(files, "{mill_town_plan}, Island", warnings)
}

test "a stop with an interest of 0 makes a tour" with scenarios {
  files = Files {
    day: day_file("Gate,09:00,Gate,12:00,15,90"),
    places: places_file("Gate,no,,,\nFountain,no,0,10,\nPier,yes,,,\nIsland,no,9,20,"),
    walks: walks_file("Gate,Fountain,4\nPier,Island,2"),
  }

  plan = """
    Total interest: 0
    No plan has more.

    09:00          Meet at Gate
    09:00   4 min  Walk to Fountain
    09:04  10 min  Tour Fountain (interest 0)
    09:14   4 min  Walk to Gate
    09:18          Finish at Gate

    Longest stretch without a rest: 18 min (limit 90 min)
    Left out: Island
    """
  expect_plan(files, plan, "tourplan: warning: no walks lead from Gate to Pier, Island\n")
}

test "the group rests as often as it needs on the way to a stop" with scenarios {
  files = Files {
    day: day_file("Gate,09:00,Abbey,12:00,10,25"),
    places: places_file("Gate,no,,,\nGreen,yes,,,\nWell,yes,,,\nAbbey,no,7,15,"),
    walks: walks_file("Gate,Green,20\nGreen,Well,20\nWell,Abbey,10"),
  }

  expect_plan(files, """
    Total interest: 7
    No plan has more.

    09:00          Meet at Gate
    09:00  20 min  Walk to Green
    09:20  10 min  Rest at Green
    09:30  20 min  Walk to Well
    09:50  10 min  Rest at Well
    10:00  10 min  Walk to Abbey
    10:10  15 min  Tour Abbey (interest 7)
    10:25          Finish at Abbey

    Longest stretch without a rest: 25 min (limit 25 min)
    """)
}

test "a stop's slot is put off, so that there's less standing at the next" with scenarios {
  slots = "9:20 9:30 9:40 9:50 10:00 10:10 10:20 10:30 10:40 10:50 11:00"
  files = Files {
    day: day_file("Park,09:00,Tower,11:25,15,65"),
    places: places_file("Park,yes,,,\nGallery,no,5,20,{slots}\nTower,no,9,20,11:05"),
    walks: walks_file("Park,Gallery,10\nGallery,Park,60\nGallery,Tower,10"),
  }

  expect_plan(files, """
    Total interest: 14
    No plan has more.

    09:00          Meet at Park
    09:00  80 min  Rest at Park
    10:20  10 min  Walk to Gallery
    10:30  20 min  Tour Gallery (interest 5), TIMED ENTRY at 10:30
    10:50  10 min  Walk to Tower
    11:00   5 min  Wait at Tower (not a rest)
    11:05  20 min  Tour Tower (interest 9), TIMED ENTRY at 11:05
    11:25          Finish at Tower

    Longest stretch without a rest: 65 min (limit 65 min)
    """)
}

test "each file may have its own separator, and be saved by a spreadsheet" with scenarios {
  files = Files {
    day: "\u{feff}Start;Start_Time;Finish;Finish_By;Rest_Minutes;Max_Minutes_Between_Rests\r\n"
      + "GATE;09:00:00;gate;12:00:00;15;120\r",
    places: "name\tseating\tinterest\tvisit_minutes\tslots\nGate\t\t\t\t\n\t\t\t\t\n"
      + "Church, St Mary's\tNo\t6\t30\t",
    walks: "from|to|minutes\nGate|Church, St Mary's|12\nchurch, st mary's|Gate|7",
  }

  expect_plan(files, """
    Total interest: 6
    No plan has more.

    09:00          Meet at Gate
    09:00  12 min  Walk to Church, St Mary's
    09:12  30 min  Tour Church, St Mary's (interest 6)
    09:42   7 min  Walk to Gate
    09:49          Finish at Gate

    Longest stretch without a rest: 49 min (limit 120 min)
    """)
}

test "a name can't send commands to the terminal" with scenarios {
  var files = mill_town
  files.places.add("\nEvil\u{1b}[2J,,1,1,")
  expect run(files).stdout.ends_with("Left out: Zoo, Evil\u{fffd}[2J\n")
}

// Doubtful slots.

// A walk from Gate to Bridge, by way of a Castle with these slots.
fn castle_town(start: Str, finish_by: Str, slots: Str, others: Str = "Bridge,no,3,10,") -> Files {
  Files {
    day: day_file("Gate,{start},Bridge,{finish_by},15,90"),
    places: places_file("Gate,no,,,\nCastle,no,10,50,{slots}\n{others}"),
    walks: walks_file("Gate,Castle,10\nCastle,Bridge,5"),
  }
}

fn warning_at(place: Str, written: Str, meant: Str) -> Text {
  "tourplan: warning: ignoring {written} at {place}, since times are 24-hour. Did you mean {meant}?\n"
}

fn plan_without_castle(hour: Int) -> Text {
  """
    Total interest: 3
    No plan has more.

    {hour}:00          Meet at Gate
    {hour}:00  15 min  Walk to Bridge, via Castle
    {hour}:15  10 min  Tour Bridge (interest 3)
    {hour}:25          Finish at Bridge

    Longest stretch without a rest: 25 min (limit 90 min)
    Left out: Castle
    """
}

fn plan_with_castle(hour: Int) -> Text {
  first = hour.zero_pad(2)
  later = (hour + 1).zero_pad(2)
  """
    Total interest: 13
    No plan has more.

    {first}:00          Meet at Gate
    {first}:00  10 min  Walk to Castle
    {first}:10  50 min  Tour Castle (interest 10), TIMED ENTRY at {first}:10
    {later}:00   5 min  Walk to Bridge
    {later}:05  10 min  Tour Bridge (interest 3)
    {later}:15          Finish at Bridge

    Longest stretch without a rest: 75 min (limit 90 min)
    """
}

test "doubtful slots are pointed out, and aren't moved to the afternoon" with scenarios {
  expect_plan(
    castle_town("12:00", "16:00", "1:00 2:30"),
    plan_without_castle(12),
    "tourplan: warning: ignoring 01:00 02:30 at Castle, since times are 24-hour. Did you mean 13:00 14:30?\n",
  )

  expect_plan(
    castle_town("12:00", "22:00", "0:59 1:00 7:59 8:00"),
    plan_without_castle(12),
    warning_at("Castle", "01:00 07:59", "13:00 19:59"),
  )
}

test "a toured stop's warning has just its doubtful slots, in order, each once" with scenarios {
  expect_plan(
    castle_town("12:00", "16:00", "12:10 02:30:00 1:00 2:30 5:00"),
    plan_with_castle(12),
    warning_at("Castle", "01:00 02:30", "13:00 14:30"),
  )

  expect_plan(
    castle_town("7:00", "20:00", "6:59 7:00 7:10"),
    plan_with_castle(7),
    warning_at("Castle", "06:59", "18:59"),
  )
}

test "a real morning slot on an evening tour gets no warning" with scenarios {
  expect_plan(castle_town("18:00", "22:00", "8:00 9:30 23:00"), plan_without_castle(18))
}

test "doubtful slots are pointed out when nothing fits or the search is cut short" with scenarios {
  expect_nothing_fits(
    castle_town("14:00", "16:00", "1:59 2:00 4:00 4:01", others: "Bridge,no,,,"),
    warning_at("Castle", "02:00 04:00", "14:00 16:00"),
  )

  expect_no_verdict_without_time(
    castle_town("12:00", "16:00", "1:00"),
    warning_at("Castle", "01:00", "13:00"),
  )
}

test "slot warnings follow the one about walks, in the order of the places" with scenarios {
  others = "Island,,0,5,3:00\nBridge,,3,10,1:00 12:15"
  expect run(castle_town("12:00", "16:00", "2:30", others)).stderr
    == "tourplan: warning: no walks lead from Gate to Island\n"
      + warning_at("Castle", "02:30", "14:30")
      + warning_at("Island", "03:00", "15:00")
      + warning_at("Bridge", "01:00", "13:00")
}

test "a mistake in a file is reported with no warning of doubtful slots" with scenarios {
  var files = castle_town("12:00", "16:00", "1:00")
  files.day.add("\nGate,12:00,Bridge,17:00,15,90")
  expect_mistake(files, "day: line 3: there must be only one row below the headings")
}

test "a name can't break a warning's line, or send commands through it" with scenarios {
  files = castle_town("12:00", "16:00", "", others: "Bridge,,,,\n\"Evil\n\u{1b}[2J\",,1,1,1:00")
  expect run(files).stderr.ends_with(warning_at("Evil\u{fffd}\u{fffd}[2J", "01:00", "13:00"))
}

test "a slot under an extra heading is ignored, with no warning" with scenarios {
  places = places_file("Gate,no,,,,\nBridge,no,3,10,,\nCastle,no,10,50,9:00,1:00 12:10", "notes")
  expect_plan(Files { ..castle_town("12:00", "16:00", ""), places }, plan_without_castle(12))
}

// Lunch.

// A walk from Gate to Bridge, with a Cafe between a Museum and a Castle.
fn cafe_town(
  day: Str,
  museum_slot: Str = "",
  castle_slot: Str = "",
  can_eat: Str = "yes",
) -> Files {
  Files {
    day: day_file(day, lunch_headings),
    places: places_file(
      "Gate,no,,,,\nMuseum,no,8,60,{museum_slot},\nCafe,yes,,,,{can_eat}\n"
        + "Castle,no,10,50,{castle_slot},\nBridge,no,,,,",
      "lunch",
    ),
    walks: walks_file("Gate,Museum,10\nMuseum,Cafe,5\nCafe,Castle,10\nCastle,Bridge,5"),
  }
}

test "lunch is the rest between two stops" with scenarios {
  files = cafe_town("Gate,11:00,Bridge,15:00,15,90,45,12:00,14:00")
  expect_plan(files, """
    Total interest: 18
    No plan has more.

    11:00          Meet at Gate
    11:00  10 min  Walk to Museum
    11:10  60 min  Tour Museum (interest 8)
    12:10   5 min  Walk to Cafe
    12:15  45 min  Rest at Cafe, LUNCH from 12:15 to 13:00
    13:00  10 min  Walk to Castle
    13:10  50 min  Tour Castle (interest 10)
    14:00   5 min  Walk to Bridge
    14:05          Finish at Bridge

    Longest stretch without a rest: 75 min (limit 90 min)
    """)
}

test "an early arrival and spare time before a slot are part of lunch's row" with scenarios {
  files = cafe_town(
    "Gate,10:40,Bridge,15:00,15,75,45,12:00,13:00",
    museum_slot: "10:50",
    castle_slot: "13:30",
  )
  expect_plan(files, """
    Total interest: 18
    No plan has more.

    10:40          Meet at Gate
    10:40  10 min  Walk to Museum
    10:50  60 min  Tour Museum (interest 8), TIMED ENTRY at 10:50
    11:50   5 min  Walk to Cafe
    11:55  85 min  Rest at Cafe, LUNCH from 12:00 to 12:45
    13:20  10 min  Walk to Castle
    13:30  50 min  Tour Castle (interest 10), TIMED ENTRY at 13:30
    14:20   5 min  Walk to Bridge
    14:25          Finish at Bridge

    Longest stretch without a rest: 75 min (limit 75 min)
    """)
}

test "a stop is left out if it would cut lunch short by a minute" with scenarios {
  files = cafe_town("Gate,11:00,Bridge,15:00,15,90,45,12:15,13:00", castle_slot: "13:09")
  expect_plan(files, """
    Total interest: 8
    No plan has more.

    11:00          Meet at Gate
    11:00  10 min  Walk to Museum
    11:10  60 min  Tour Museum (interest 8)
    12:10   5 min  Walk to Cafe
    12:15  45 min  Rest at Cafe, LUNCH from 12:15 to 13:00
    13:00  15 min  Walk to Bridge, via Castle
    13:15          Finish at Bridge

    Longest stretch without a rest: 75 min (limit 90 min)
    Left out: Castle
    """)
}

test "eating at a stop doesn't tour it" with scenarios {
  files = Files {
    day: day_file("Gate,11:40,Bridge,15:00,15,90,30,12:00,12:30", lunch_headings),
    places: places_file(
      "Gate,no,,,,\nBench,yes,,,,\nMarket,yes,4,30,,yes\nCafe,yes,,,,yes\nBridge,no,,,,",
      "lunch",
    ),
    walks: walks_file("Gate,Bench,10\nBench,Market,10\nGate,Cafe,15\nMarket,Bridge,5"),
  }

  expect_plan(files, """
    Total interest: 4
    No plan has more.

    11:40          Meet at Gate
    11:40  20 min  Walk to Market, via Bench
    12:00  30 min  Rest at Market, LUNCH from 12:00 to 12:30
    12:30  30 min  Tour Market (interest 4)
    13:00   5 min  Walk to Bridge
    13:05          Finish at Bridge

    Longest stretch without a rest: 35 min (limit 90 min)
    """)
}

test "the group waits for its lunch at the finish" with scenarios {
  files = Files {
    day: day_file("Gate,10:00,Cafe,12:45,15,90,45,12:00,14:00", lunch_headings),
    places: places_file("Gate,no,,,,\nMuseum,no,8,60,10:10,\nCafe,yes,,,,yes", "lunch"),
    walks: walks_file("Gate,Museum,10\nMuseum,Cafe,5"),
  }

  expect_plan(files, """
    Total interest: 8
    No plan has more.

    10:00          Meet at Gate
    10:00  10 min  Walk to Museum
    10:10  60 min  Tour Museum (interest 8), TIMED ENTRY at 10:10
    11:10   5 min  Walk to Cafe
    11:15  90 min  Rest at Cafe, LUNCH from 12:00 to 12:45
    12:45          Finish at Cafe

    Longest stretch without a rest: 75 min (limit 90 min)
    """)
}

test "the guide is told when it's lunch that doesn't fit" with scenarios {
  files = cafe_town(
    "Gate,11:00,Bridge,15:00,15,90,45,12:00,12:59",
    museum_slot: "11:10",
    castle_slot: "12:30",
  )
  expect run(files) == CommandResult {
    exit_code: 1,
    stdout: "Nothing fits with this lunch, though a tour would fit without it.\n",
  }

  expect_no_verdict_without_time(files)
}

test "lunch isn't blamed when nothing fits without it either" with scenarios {
  files = cafe_town("Gate,11:00,Bridge,15:00,15,40,45,12:00,14:00")
  expect_nothing_fits(files)
}

test "nor is it when the only stop is a minute too long for the group" with scenarios {
  expect_nothing_fits(Files {
    day: day_file("Gate,11:00,Gate,15:00,15,40,45,12:00,14:00", lunch_headings),
    places: places_file("Gate,no,,,,\nCafe,yes,,,,yes\nCastle,no,10,31,,", "lunch"),
    walks: walks_file("Gate,Cafe,5\nCafe,Castle,5"),
  })
}

test "lunch hours on the 12-hour clock are a mistake" with scenarios {
  files = cafe_town("Gate,11:00,Bridge,15:00,15,90,45,01:00,02:30")
  expect_mistake(
    files,
    "day: line 2: fewer than lunch_minutes from lunch_from to lunch_until are within the day. Times are 24-hour",
  )
}

test "a day whose lunch cells are empty has no lunch" with scenarios {
  files = cafe_town("Gate,11:00,Bridge,15:00,15,90,,,", can_eat: "closed on Mondays")
  expect_plan(files, """
    Total interest: 18
    No plan has more.

    11:00          Meet at Gate
    11:00  10 min  Walk to Museum
    11:10  60 min  Tour Museum (interest 8)
    12:10   5 min  Walk to Cafe
    12:15  15 min  Rest at Cafe
    12:30  10 min  Walk to Castle
    12:40  50 min  Tour Castle (interest 10)
    13:30   5 min  Walk to Bridge
    13:35          Finish at Bridge

    Longest stretch without a rest: 75 min (limit 90 min)
    """)
}

// Being early for timed entries.

const station_town = Files {
  day: day_file("Station,09:00,Station,13:00,15,180"),
  places: places_file("Station,no,,,\nCastle,no,10,50,09:12 09:21 09:22 09:40"),
  walks: walks_file("Station,Castle,12"),
}

test "exactly early_minutes at the door is enough" with scenarios {
  files = station_town.with_day_columns("early_minutes", "10")
  expect_plan(files, """
    Total interest: 10
    No plan has more.

    09:00          Meet at Station
    09:00  12 min  Walk to Castle
    09:12  10 min  Wait at Castle (not a rest)
    09:22  50 min  Tour Castle (interest 10), TIMED ENTRY at 09:22
    10:12  12 min  Walk to Station
    10:24          Finish at Station

    Longest stretch without a rest: 84 min (limit 180 min)
    """)
}

test "a day whose early_minutes is empty needn't be early" with scenarios {
  files = station_town.with_day_columns("early_minutes", "")
  expect_plan(files, """
    Total interest: 10
    No plan has more.

    09:00          Meet at Station
    09:00  12 min  Walk to Castle
    09:12  50 min  Tour Castle (interest 10), TIMED ENTRY at 09:12
    10:02  12 min  Walk to Station
    10:14          Finish at Station

    Longest stretch without a rest: 74 min (limit 180 min)
    """)
}

test "a stop is left out if it would take from the time at the door" with scenarios {
  files = Files {
    day: day_file("Station,09:00,Castle,10:30,15,180,10", "early_minutes"),
    places: places_file("Station,no,,,\nFountain,no,3,10,\nCastle,no,10,50,09:30"),
    walks: walks_file("Station,Fountain,5\nFountain,Castle,10"),
  }

  expect_plan(files, """
    Total interest: 10
    No plan has more.

    09:00          Meet at Station
    09:00  15 min  Walk to Castle, via Fountain
    09:15  15 min  Wait at Castle (not a rest)
    09:30  50 min  Tour Castle (interest 10), TIMED ENTRY at 09:30
    10:20          Finish at Castle

    Longest stretch without a rest: 80 min (limit 180 min)
    Left out: Fountain
    """)
}

test "spare time goes to the door first, and what's left to lunch" with scenarios {
  files = Files {
    day: day_file(
      "Station,11:30,Castle,14:30,15,180,45,12:00,12:45,10",
      "{lunch_headings},early_minutes",
    ),
    places: places_file(
      "Station,no,,,,\nMarket,no,4,15,,\nCafe,yes,,,,yes\nCastle,no,10,50,13:15,",
      "lunch",
    ),
    walks: walks_file("Station,Market,5\nMarket,Cafe,5\nCafe,Castle,10"),
  }

  expect_plan(files, """
    Total interest: 14
    No plan has more.

    11:30          Meet at Station
    11:30   5 min  Walk to Market
    11:35  15 min  Tour Market (interest 4)
    11:50   5 min  Walk to Cafe
    11:55  60 min  Rest at Cafe, LUNCH from 12:00 to 12:45
    12:55  10 min  Walk to Castle
    13:05  10 min  Wait at Castle (not a rest)
    13:15  50 min  Tour Castle (interest 10), TIMED ENTRY at 13:15
    14:05          Finish at Castle

    Longest stretch without a rest: 70 min (limit 180 min)
    """)
}

test "lunch at the stop itself counts as being early" with scenarios {
  files = Files {
    day: day_file(
      "Station,11:50,Station,15:00,15,180,45,12:00,12:45,10",
      "{lunch_headings},early_minutes",
    ),
    places: places_file("Station,no,,,,\nMuseum,yes,6,40,12:45 13:15,yes", "lunch"),
    walks: walks_file("Station,Museum,10"),
  }

  expect_plan(files, """
    Total interest: 6
    No plan has more.

    11:50          Meet at Station
    11:50  10 min  Walk to Museum
    12:00  45 min  Rest at Museum, LUNCH from 12:00 to 12:45
    12:45  40 min  Tour Museum (interest 6), TIMED ENTRY at 12:45
    13:25  10 min  Walk to Station
    13:35          Finish at Station

    Longest stretch without a rest: 50 min (limit 180 min)
    """)
}

test "a long wait at a door with seating is one rest" with scenarios {
  files = Files {
    day: day_file("Station,09:00,Station,12:00,15,180,20", "early_minutes"),
    places: places_file("Station,no,,,\nMuseum,yes,6,40,09:15 09:25 09:35"),
    walks: walks_file("Station,Museum,10"),
  }

  expect_plan(files, """
    Total interest: 6
    No plan has more.

    09:00          Meet at Station
    09:00  10 min  Walk to Museum
    09:10  25 min  Rest at Museum
    09:35  40 min  Tour Museum (interest 6), TIMED ENTRY at 09:35
    10:15  10 min  Walk to Station
    10:25          Finish at Station

    Longest stretch without a rest: 50 min (limit 180 min)
    """)
}

test "a rest at the door takes the spare time, and an earlier rest doesn't" with scenarios {
  files = Files {
    day: day_file("Station,09:00,Museum,12:00,15,60,5", "early_minutes"),
    places: places_file("Station,no,,,\nPark,yes,,,\nMuseum,yes,6,30,11:00"),
    walks: walks_file("Station,Park,40\nPark,Museum,25"),
  }

  expect_plan(files, """
    Total interest: 6
    No plan has more.

    09:00          Meet at Station
    09:00  40 min  Walk to Park
    09:40  15 min  Rest at Park
    09:55  25 min  Walk to Museum
    10:20  40 min  Rest at Museum
    11:00  30 min  Tour Museum (interest 6), TIMED ENTRY at 11:00
    11:30          Finish at Museum

    Longest stretch without a rest: 40 min (limit 60 min)
    """)
}

// The search has the group stand at the Museum for the slot at 10:46, and later puts that off to
// 11:04 to suit the Tower. Only then is there time for a rest.
test "so does a rest that there's only time for once its slot has been put off" with scenarios {
  slots = "10:46 10:48 10:50 10:52 10:54 10:56 10:58 11:00 11:02 11:04"
  files = Files {
    day: day_file(
      "Cafe,9:00,Museum,12:51,20,67,26,10:07,10:33,10",
      "{lunch_headings},early_minutes",
    ),
    places: places_file("Cafe,yes,,,,yes\nMuseum,yes,1,35,{slots},\nTower,no,5,10,11:49,", "lunch"),
    walks: walks_file("Cafe,Museum,2\nMuseum,Tower,0"),
  }

  expect_plan(files, """
    Total interest: 6
    No plan has more.

    09:00          Meet at Cafe
    09:00  93 min  Rest at Cafe, LUNCH from 10:07 to 10:33
    10:33   2 min  Walk to Museum
    10:35  29 min  Rest at Museum
    11:04  35 min  Tour Museum (interest 1), TIMED ENTRY at 11:04
    11:39   0 min  Walk to Tower
    11:39  10 min  Wait at Tower (not a rest)
    11:49  10 min  Tour Tower (interest 5), TIMED ENTRY at 11:49
    11:59   0 min  Walk to Museum
    11:59          Finish at Museum

    Longest stretch without a rest: 55 min (limit 67 min)
    """)
}

test "the group is only at the start from start_time" with scenarios {
  files = Files {
    day: day_file("Tower,09:00,Station,12:00,15,180,10", "early_minutes"),
    places: places_file("Station,no,,,\nTower,no,9,25,09:00 09:09"),
    walks: walks_file("Station,Tower,10"),
  }

  expect_nothing_fits(files)
}

test "an early_minutes that can't be read is a mistake" with scenarios {
  expect_mistake(
    station_town.with_day_columns("early_minutes", "ten"),
    "day: line 2: early_minutes must be a whole number from 0 to 4,294,967,295, but is \"ten\"",
  )
}

// Slips in the files.

const castle_morning = Files {
  day: day_file("Station,09:00,Station,13:00,15,180"),
  places: places_file("Station,no,,,,\nCafe,yes,,,,yes\nCastle,no,10,50,09:20 09:30,", "lunch"),
  walks: walks_file("Castle,Cafe,7\nStation,Cafe,5\nCafe,Castle,12"),
}

// With 5 for early_minutes.
const castle_morning_plan = """
  Total interest: 10
  No plan has more.

  09:00          Meet at Station
  09:00  17 min  Walk to Castle, via Cafe
  09:17  13 min  Wait at Castle (not a rest)
  09:30  50 min  Tour Castle (interest 10), TIMED ENTRY at 09:30
  10:20  12 min  Walk to Station, via Cafe
  10:32          Finish at Station

  Longest stretch without a rest: 92 min (limit 180 min)
  """

test "slots that have slipped under lunch are pointed out on a day without it" with scenarios {
  advice = "is under lunch, but looks like slots. Move it into slots, or reword it"
  var files = castle_morning
  files.places = castle_morning.places.replace("09:20 09:30,", ",09:20 09:30")
  expect_mistake(files, "places: line 4: \"09:20 09:30\" {advice}")

  files = castle_morning.with_day_columns(lunch_headings, ",,")
  files.places = castle_morning.places.replace("09:20 09:30,", "09:20,09:30")
  expect_mistake(files, "places: line 4: \"09:30\" {advice}")
}

test "invisible spaces around a heading are ignored" with scenarios {
  var files = castle_morning.with_day_columns("early_minutes\u{a0}", "5")
  expect_plan(files, castle_morning_plan)

  files.places = files.places.replace("slots", "\u{a0}slots")
  files.walks = files.walks.replace("minutes", "minutes\u{200b}")
  expect_plan(files, castle_morning_plan)
}

test "a heading that may have been meant for early_minutes or lunch is a mistake" with scenarios {
  for heading in ["Minutes Early", "early minutes", "early_mins"] {
    expect_mistake(
      castle_morning.with_day_columns(heading, "5"),
      "day: there's no column named early_minutes, but there's \"{heading}\". "
        + "Correct that heading, or take \"early\" out of it",
    )
  }

  expect_mistake(
    castle_morning.with_day_columns("lunch minutes,lunch from,lunch until", "30,11:00,12:00"),
    "day: there's no column named lunch_minutes, but there's \"lunch minutes\". "
      + "Correct that heading, or take \"lunch\" out of it",
  )
}

test "ditto marks are pointed out, and don't swallow a row" with scenarios {
  walks = each(
    walks_file("Castle,Cafe,7,cobbles\nStation,Cafe,5,\"\nCafe,Castle,12,\"", "notes"),
    walks_file(
      "Castle,Cafe,7,cobbles,May\nStation,Cafe,5,\" ,May\nCafe,Castle,12,\",June",
      "notes,checked",
    ),
  )
  expect_mistake(
    Files { ..castle_morning, walks },
    "walks: line 3: a quotation mark on its own takes in the lines below it. "
      + "If it's a ditto mark, write the words out",
  )
}

test "so is a ditto mark that hides the headings" with scenarios {
  expect_mistake(
    Files { ..station_town, walks: "notes;\";from;to;minutes\r\ncobbles;\";Station;Castle;10\r" },
    "walks: line 1: a quotation mark on its own takes in the lines below it. "
      + "If it's a ditto mark, write the words out",
  )
}

test "notes that only look like slips are read as they were" with scenarios {
  var files = castle_morning
    .with_day_columns("early_minutes,why_early", "5,tickets")
    .with_day_columns("{lunch_headings},lunch_notes", ",,,none today")
  files.places = files.places.replace("Cafe,yes,,,,yes", "Cafe,yes,,,,opens at 12:30")
  files.walks = walks_file(
    "Castle,Cafe,7,\"cobbles,\nthen steps\"\n"
      + "Station,Cafe,5,\", or by tram\"\nCafe,Castle,12,\"\"\"\"",
    "notes",
  )
  expect_plan(files, castle_morning_plan)
}

// The help and README.md.

test "a wrong command line exits with 2, and --help names the columns" with scenarios {
  expect run(mill_town, "day places").exit_code == 2
  expect run(mill_town, "day places walks --time-limit soon").exit_code == 2

  help = run(mill_town, "--help").stdout
  expect help.contains("name, seating, interest, visit_minutes, slots")
  for words in ["lunch_minutes", "lunch_from", "lunch_until", "lunch column", "early_minutes"] {
    expect help.contains(words)
  }
}

const readme: [u8] = embed "../README.md"
const example_files: [(Str, [u8])] = embed "../example/"

test "README.md shows each of the example files as it is" {
  for (_, contents) in example_files {
    expect readme.contains(concat(["```csv\n", contents, "```\n"]))
  }
}

test "the examples print what README.md shows" with scenarios {
  scenarios.run(main, autostart: false, files: example_files, () => {
    output = run_command("{each("day", "lunch_day", "early_day")}.csv places.csv walks.csv").stdout
    expect readme.contains("```\n{output}```\n")
  })
}
