// These tests run the real main on a simulated machine.
import server/scenarios { CommandResult, read_file, run_command, write_file }

const places = """
  name,seating,interest,visit_minutes,slots
  Gate,,,,
  Bridge,,,,
  Park,yes,,,
  Tower,,7,20,9:15
  Crypt,,5,10,10:30
  Mill,,4,15,
  Zoo,yes,9,240,
  """

const walks = """
  from,to,minutes
  Gate,Bridge,4
  Bridge,Tower,6
  Tower,Park,5
  Park,Crypt,5
  Crypt,Mill,3
  Gate,Zoo,1
  """

fn set_day(row: Str) {
  headings = "start,start_time,finish,finish_by,rest_minutes,max_minutes_between_rests"
  write_file("day", "{headings}\n{row}\n")
}

fn with_tool(scene: fn()) {
  scenarios.run(main, autostart: false, files: [("places", places), ("walks", walks)], () => {
    set_day("Gate,9:00,Mill,11:00,10,40")
    scene()
  })
}

const best_timetable = """
  09:00          Meet at Gate
  09:00  10 min  Walk to Tower, via Bridge
  09:10   5 min  Wait at Tower (not a rest)
  09:15  20 min  Tour Tower (interest 7), TIMED ENTRY at 09:15
  09:35   5 min  Walk to Park
  09:40  24 min  Rest at Park
  10:04   8 min  Walk to Mill, via Crypt
  10:12  15 min  Tour Mill (interest 4)
  10:27   3 min  Walk to Crypt
  10:30  10 min  Tour Crypt (interest 5), TIMED ENTRY at 10:30
  10:40   3 min  Walk to Mill
  10:43          Finish at Mill

  Longest stretch without a rest: 40 min (limit 40 min)
  Left out: Zoo
  """

test "the best plan is printed" with scenarios {
  with_tool(() => {
    expect run_command("day places walks")
      == CommandResult { stdout: "Total interest: 16\nNo plan has more.\n\n{best_timetable}\n" }
  })
}

test "the guide is told when nothing fits" with scenarios {
  with_tool(() => {
    // The finish is out of reach, or there's only time to walk to it, or the limit is too low.
    set_day(
      each("Gate,9:00,Mill,9:20,10,40", "Gate,9:00,Mill,9:23,10,40", "Gate,9:00,Mill,11:00,10,12")
    )
    expect run_command("day places walks") == CommandResult {
      exit_code: 1,
      stdout: "Nothing fits: no stop can be toured within these times and limits.\n",
    }
  })
}

test "a search that has no time doesn't say that nothing fits" with scenarios {
  with_tool(() => {
    expect run_command("day places walks --time-limit 0s") == CommandResult {
      exit_code: 4,
      stdout: "The search was cut short with no plan, but one may exist. Give it longer (see --time-limit).\n",
    }
  })
}

test "nor does one that runs out of room" {
  expect exit_for(Outcome { best: none, ending: :out_of_room }).code == 4
}

test "a missing file and a mistake in a file exit with 2" with scenarios {
  with_tool(() => {
    expect run_command("day places nowhere")
      == CommandResult { exit_code: 2, stderr: "tourplan: nowhere: no such file or folder\n" }
    expect run_command("day walks places")
      == CommandResult { exit_code: 2, stderr: "tourplan: walks: there's no column named name\n" }
  })
}

test "a slot in the cell beside the slots is pointed out, and not planned around" with scenarios {
  with_tool(() => {
    // A spreadsheet saves the spare cell's column with an empty heading.
    write_file("places", "name,seating,interest,visit_minutes,slots,\nGate,,7,20,8:00,9:15\n")
    write_file("walks", "from,to,minutes\n")
    set_day("Gate,9:00,Gate,11:00,10,40")
    expect run_command("day places walks") == CommandResult {
      exit_code: 2,
      stderr: "tourplan: places: line 2: \"9:15\" has no heading. Move it into slots, or give its column a heading\n",
    }
  })
}

test "places that no walks lead to are pointed out, and the rest are planned" with scenarios {
  with_tool(() => {
    write_file("places", "{places}\nPier,yes,,,\nIsland,,9,5,")
    write_file("walks", "{walks}\nPier,Island,2")
    expect run_command("day places walks") == CommandResult {
      stdout: "Total interest: 16\nNo plan has more.\n\n{best_timetable}, Island\n",
      stderr: "tourplan: warning: no walks lead from Gate to Pier, Island\n",
    }
  })
}

test "a name can't send commands to the terminal" with scenarios {
  with_tool(() => {
    write_file("places", "{places}\nEvil\u{1b}[2J,,1,1,")
    expect run_command("day places walks").stdout.ends_with("Left out: Zoo, Evil\u{fffd}[2J\n")
  })
}

// A walk from Gate to Bridge, by way of a Castle with these slots.
fn set_castle_day(start_time: Str, finish_by: Str, slots: Str, others: Str = "Bridge,no,3,10,") {
  set_day("Gate,{start_time},Bridge,{finish_by},15,90")
  write_file("walks", "from,to,minutes\nGate,Castle,10\nCastle,Bridge,5\n")
  write_file(
    "places",
    "name,seating,interest,visit_minutes,slots\nGate,no,,,\nCastle,no,10,50,{slots}\n{others}\n",
  )
}

fn warning_at(place: Str, written: Str, meant: Str) -> Text {
  "tourplan: warning: ignoring {written} at {place}, since times are 24-hour. Did you mean {meant}?\n"
}

fn plan_without_castle(hour: Int) -> Text {
  """
    Total interest: 3
    No plan has more.

    {hour}:00          Meet at Gate
    {hour}:00  15 min  Walk to Bridge, via Castle
    {hour}:15  10 min  Tour Bridge (interest 3)
    {hour}:25          Finish at Bridge

    Longest stretch without a rest: 25 min (limit 90 min)
    Left out: Castle

    """
}

fn plan_with_castle(hour: Int) -> Text {
  first = hour.zero_pad(2)
  later = (hour + 1).zero_pad(2)
  """
    Total interest: 13
    No plan has more.

    {first}:00          Meet at Gate
    {first}:00  10 min  Walk to Castle
    {first}:10  50 min  Tour Castle (interest 10), TIMED ENTRY at {first}:10
    {later}:00   5 min  Walk to Bridge
    {later}:05  10 min  Tour Bridge (interest 3)
    {later}:15          Finish at Bridge

    Longest stretch without a rest: 75 min (limit 90 min)

    """
}

test "doubtful slots are pointed out, and aren't moved to the afternoon" with scenarios {
  with_tool(() => {
    set_castle_day("12:00", "16:00", "1:00 2:30")
    expect run_command("day places walks") == CommandResult {
      stdout: plan_without_castle(12),
      stderr: "tourplan: warning: ignoring 01:00 02:30 at Castle, since times are 24-hour. Did you mean 13:00 14:30?\n",
    }

    set_castle_day("12:00", "22:00", "0:59 1:00 7:59 8:00")
    expect run_command("day places walks") == CommandResult {
      stdout: plan_without_castle(12),
      stderr: warning_at("Castle", "01:00 07:59", "13:00 19:59"),
    }
  })
}

test "a toured stop's warning has just its doubtful slots, in order, each once" with scenarios {
  with_tool(() => {
    set_castle_day("12:00", "16:00", "12:10 02:30:00 1:00 2:30 5:00")
    expect run_command("day places walks") == CommandResult {
      stdout: plan_with_castle(12),
      stderr: warning_at("Castle", "01:00 02:30", "13:00 14:30"),
    }

    set_castle_day("7:00", "20:00", "6:59 7:00 7:10")
    expect run_command("day places walks") == CommandResult {
      stdout: plan_with_castle(7),
      stderr: warning_at("Castle", "06:59", "18:59"),
    }
  })
}

test "a real morning slot on an evening tour gets no warning" with scenarios {
  with_tool(() => {
    set_castle_day("18:00", "22:00", "8:00 9:30 23:00")
    expect run_command("day places walks") == CommandResult { stdout: plan_without_castle(18) }
  })
}

test "doubtful slots are pointed out when nothing fits or the search is cut short" with scenarios {
  with_tool(() => {
    set_castle_day("14:00", "16:00", "1:59 2:00 4:00 4:01", others: "Bridge,no,,,")
    expect run_command("day places walks") == CommandResult {
      exit_code: 1,
      stdout: "Nothing fits: no stop can be toured within these times and limits.\n",
      stderr: warning_at("Castle", "02:00 04:00", "14:00 16:00"),
    }

    set_castle_day("12:00", "16:00", "1:00")
    expect run_command("day places walks --time-limit 0s") == CommandResult {
      exit_code: 4,
      stdout: "The search was cut short with no plan, but one may exist. Give it longer (see --time-limit).\n",
      stderr: warning_at("Castle", "01:00", "13:00"),
    }
  })
}

test "slot warnings follow the one about walks, in the order of the places" with scenarios {
  with_tool(() => {
    set_castle_day("12:00", "16:00", "2:30", others: "Island,,0,5,3:00\nBridge,,3,10,1:00 12:15")
    expect run_command("day places walks").stderr
      == "tourplan: warning: no walks lead from Gate to Island\n"
        + warning_at("Castle", "02:30", "14:30")
        + warning_at("Island", "03:00", "15:00")
        + warning_at("Bridge", "01:00", "13:00")
  })
}

test "a mistake in a file is reported with no warning of doubtful slots" with scenarios {
  with_tool(() => {
    set_castle_day("12:00", "16:00", "1:00")
    set_day("Gate,12:00,Bridge,16:00,15,90\nGate,12:00,Bridge,17:00,15,90")
    expect run_command("day places walks") == CommandResult {
      exit_code: 2,
      stderr: "tourplan: day: line 3: there must be only one row below the headings\n",
    }
  })
}

test "a name can't break a warning's line, or send commands through it" with scenarios {
  with_tool(() => {
    set_castle_day("12:00", "16:00", "", others: "Bridge,,,,\n\"Evil\n\u{1b}[2J\",,1,1,1:00")
    stderr = run_command("day places walks").stderr
    expect stderr.ends_with(warning_at("Evil\u{fffd}\u{fffd}[2J", "01:00", "13:00"))
  })
}

test "a slot under an extra heading is ignored, with no warning" with scenarios {
  with_tool(() => {
    set_castle_day("12:00", "16:00", "")
    write_file(
      "places",
      """
        name,seating,interest,visit_minutes,slots,notes
        Gate,no,,,,
        Bridge,no,3,10,,
        Castle,no,10,50,9:00,1:00 12:10
        """,
    )
    expect run_command("day places walks") == CommandResult { stdout: plan_without_castle(12) }
  })
}

// Writes the files of a day with the lunch columns, given the rows below their headings.
fn set_lunch_day(day_row: Str, place_rows: Str, walk_rows: Str) {
  headings = "start,start_time,finish,finish_by,rest_minutes,max_minutes_between_rests"
  write_file("day", "{headings},lunch_minutes,lunch_from,lunch_until\n{day_row}\n")
  write_file("places", "name,seating,interest,visit_minutes,slots,lunch\n{place_rows}\n")
  write_file("walks", "from,to,minutes\n{walk_rows}\n")
}

// A walk from Gate to Bridge, with a Cafe between a Museum and a Castle.
fn set_cafe_day(day_row: Str, museum_slot: Str = "", castle_slot: Str = "", can_eat: Str = "yes") {
  set_lunch_day(
    day_row,
    "Gate,no,,,,\nMuseum,no,8,60,{museum_slot},\nCafe,yes,,,,{can_eat}\n"
      + "Castle,no,10,50,{castle_slot},\nBridge,no,,,,",
    "Gate,Museum,10\nMuseum,Cafe,5\nCafe,Castle,10\nCastle,Bridge,5",
  )
}

fn expect_plan(text: Str) {
  expect run_command("day places walks") == CommandResult { stdout: "{text}\n" }
}

test "lunch is the rest between two stops" with scenarios {
  with_tool(() => {
    set_cafe_day("Gate,11:00,Bridge,15:00,15,90,45,12:00,14:00")
    expect_plan("""
      Total interest: 18
      No plan has more.

      11:00          Meet at Gate
      11:00  10 min  Walk to Museum
      11:10  60 min  Tour Museum (interest 8)
      12:10   5 min  Walk to Cafe
      12:15  45 min  Rest at Cafe, LUNCH from 12:15 to 13:00
      13:00  10 min  Walk to Castle
      13:10  50 min  Tour Castle (interest 10)
      14:00   5 min  Walk to Bridge
      14:05          Finish at Bridge

      Longest stretch without a rest: 75 min (limit 90 min)
      """)
  })
}

test "an early arrival and spare time before a slot are part of lunch's row" with scenarios {
  with_tool(() => {
    set_cafe_day(
      "Gate,10:40,Bridge,15:00,15,75,45,12:00,13:00",
      museum_slot: "10:50",
      castle_slot: "13:30",
    )
    expect_plan("""
      Total interest: 18
      No plan has more.

      10:40          Meet at Gate
      10:40  10 min  Walk to Museum
      10:50  60 min  Tour Museum (interest 8), TIMED ENTRY at 10:50
      11:50   5 min  Walk to Cafe
      11:55  85 min  Rest at Cafe, LUNCH from 12:00 to 12:45
      13:20  10 min  Walk to Castle
      13:30  50 min  Tour Castle (interest 10), TIMED ENTRY at 13:30
      14:20   5 min  Walk to Bridge
      14:25          Finish at Bridge

      Longest stretch without a rest: 75 min (limit 75 min)
      """)
  })
}

test "a stop is left out if it would cut lunch short by a minute" with scenarios {
  with_tool(() => {
    set_cafe_day("Gate,11:00,Bridge,15:00,15,90,45,12:15,13:00", castle_slot: "13:09")
    expect_plan("""
      Total interest: 8
      No plan has more.

      11:00          Meet at Gate
      11:00  10 min  Walk to Museum
      11:10  60 min  Tour Museum (interest 8)
      12:10   5 min  Walk to Cafe
      12:15  45 min  Rest at Cafe, LUNCH from 12:15 to 13:00
      13:00  15 min  Walk to Bridge, via Castle
      13:15          Finish at Bridge

      Longest stretch without a rest: 75 min (limit 90 min)
      Left out: Castle
      """)
  })
}

test "eating at a stop doesn't tour it" with scenarios {
  with_tool(() => {
    set_lunch_day(
      "Gate,11:40,Bridge,15:00,15,90,30,12:00,12:30",
      "Gate,no,,,,\nBench,yes,,,,\nMarket,yes,4,30,,yes\nCafe,yes,,,,yes\nBridge,no,,,,",
      "Gate,Bench,10\nBench,Market,10\nGate,Cafe,15\nMarket,Bridge,5",
    )
    expect_plan("""
      Total interest: 4
      No plan has more.

      11:40          Meet at Gate
      11:40  20 min  Walk to Market, via Bench
      12:00  30 min  Rest at Market, LUNCH from 12:00 to 12:30
      12:30  30 min  Tour Market (interest 4)
      13:00   5 min  Walk to Bridge
      13:05          Finish at Bridge

      Longest stretch without a rest: 35 min (limit 90 min)
      """)
  })
}

test "the group waits for its lunch at the finish" with scenarios {
  with_tool(() => {
    set_lunch_day(
      "Gate,10:00,Cafe,12:45,15,90,45,12:00,14:00",
      "Gate,no,,,,\nMuseum,no,8,60,10:10,\nCafe,yes,,,,yes",
      "Gate,Museum,10\nMuseum,Cafe,5",
    )
    expect_plan("""
      Total interest: 8
      No plan has more.

      10:00          Meet at Gate
      10:00  10 min  Walk to Museum
      10:10  60 min  Tour Museum (interest 8), TIMED ENTRY at 10:10
      11:10   5 min  Walk to Cafe
      11:15  90 min  Rest at Cafe, LUNCH from 12:00 to 12:45
      12:45          Finish at Cafe

      Longest stretch without a rest: 75 min (limit 90 min)
      """)
  })
}

test "the guide is told when it's lunch that doesn't fit" with scenarios {
  with_tool(() => {
    set_cafe_day(
      "Gate,11:00,Bridge,15:00,15,90,45,12:00,12:59",
      museum_slot: "11:10",
      castle_slot: "12:30",
    )
    expect run_command("day places walks") == CommandResult {
      exit_code: 1,
      stdout: "Nothing fits with this lunch, though a tour would fit without it.\n",
    }

    expect run_command("day places walks --time-limit 0s") == CommandResult {
      exit_code: 4,
      stdout: "The search was cut short with no plan, but one may exist. Give it longer (see --time-limit).\n",
    }
  })
}

test "lunch isn't blamed when nothing fits without it either" with scenarios {
  with_tool(() => {
    set_cafe_day("Gate,11:00,Bridge,15:00,15,40,45,12:00,14:00")
    expect run_command("day places walks") == CommandResult {
      exit_code: 1,
      stdout: "Nothing fits: no stop can be toured within these times and limits.\n",
    }
  })
}

test "lunch hours on the 12-hour clock are a mistake" with scenarios {
  with_tool(() => {
    set_cafe_day("Gate,11:00,Bridge,15:00,15,90,45,01:00,02:30")
    expect run_command("day places walks") == CommandResult {
      exit_code: 2,
      stderr: "tourplan: day: line 2: fewer than lunch_minutes from lunch_from to lunch_until are within the day. Times are 24-hour\n",
    }
  })
}

test "a day whose lunch cells are empty has no lunch" with scenarios {
  with_tool(() => {
    set_cafe_day("Gate,11:00,Bridge,15:00,15,90,,,", can_eat: "closed on Mondays")
    expect_plan("""
      Total interest: 18
      No plan has more.

      11:00          Meet at Gate
      11:00  10 min  Walk to Museum
      11:10  60 min  Tour Museum (interest 8)
      12:10   5 min  Walk to Cafe
      12:15  15 min  Rest at Cafe
      12:30  10 min  Walk to Castle
      12:40  50 min  Tour Castle (interest 10)
      13:30   5 min  Walk to Bridge
      13:35          Finish at Bridge

      Longest stretch without a rest: 75 min (limit 90 min)
      """)
  })
}

// Adds the column to the day that has been written.
fn set_early_minutes(cell: Str) {
  day = read_file("day") else panic("the day has been written")
  [headings, row] = day.lines() else panic("a day has one row")
  write_file("day", "{headings},early_minutes\n{row},{cell}\n")
}

// Writes the files of a day without lunch, given the rows below their headings.
fn set_plain_day(day_row: Str, place_rows: Str, walk_rows: Str) {
  set_day(day_row)
  write_file("places", "name,seating,interest,visit_minutes,slots\n{place_rows}\n")
  write_file("walks", "from,to,minutes\n{walk_rows}\n")
}

test "exactly early_minutes at the door is enough" with scenarios {
  with_tool(() => {
    set_plain_day(
      "Station,09:00,Station,13:00,15,180",
      "Station,no,,,\nCastle,no,10,50,09:12 09:21 09:22 09:40",
      "Station,Castle,12",
    )
    set_early_minutes("10")
    expect_plan("""
      Total interest: 10
      No plan has more.

      09:00          Meet at Station
      09:00  12 min  Walk to Castle
      09:12  10 min  Wait at Castle (not a rest)
      09:22  50 min  Tour Castle (interest 10), TIMED ENTRY at 09:22
      10:12  12 min  Walk to Station
      10:24          Finish at Station

      Longest stretch without a rest: 84 min (limit 180 min)
      """)
  })
}

test "a day whose early_minutes is empty needn't be early" with scenarios {
  with_tool(() => {
    set_plain_day(
      "Station,09:00,Station,13:00,15,180",
      "Station,no,,,\nCastle,no,10,50,09:12 09:21 09:22 09:40",
      "Station,Castle,12",
    )
    set_early_minutes("")
    expect_plan("""
      Total interest: 10
      No plan has more.

      09:00          Meet at Station
      09:00  12 min  Walk to Castle
      09:12  50 min  Tour Castle (interest 10), TIMED ENTRY at 09:12
      10:02  12 min  Walk to Station
      10:14          Finish at Station

      Longest stretch without a rest: 74 min (limit 180 min)
      """)
  })
}

test "a stop is left out if it would take from the time at the door" with scenarios {
  with_tool(() => {
    set_plain_day(
      "Station,09:00,Castle,10:30,15,180",
      "Station,no,,,\nFountain,no,3,10,\nCastle,no,10,50,09:30",
      "Station,Fountain,5\nFountain,Castle,10",
    )
    set_early_minutes("10")
    expect_plan("""
      Total interest: 10
      No plan has more.

      09:00          Meet at Station
      09:00  15 min  Walk to Castle, via Fountain
      09:15  15 min  Wait at Castle (not a rest)
      09:30  50 min  Tour Castle (interest 10), TIMED ENTRY at 09:30
      10:20          Finish at Castle

      Longest stretch without a rest: 80 min (limit 180 min)
      Left out: Fountain
      """)
  })
}

test "spare time goes to the door first, and what's left to lunch" with scenarios {
  with_tool(() => {
    set_lunch_day(
      "Station,11:30,Castle,14:30,15,180,45,12:00,12:45",
      "Station,no,,,,\nMarket,no,4,15,,\nCafe,yes,,,,yes\nCastle,no,10,50,13:15,",
      "Station,Market,5\nMarket,Cafe,5\nCafe,Castle,10",
    )
    set_early_minutes("10")
    expect_plan("""
      Total interest: 14
      No plan has more.

      11:30          Meet at Station
      11:30   5 min  Walk to Market
      11:35  15 min  Tour Market (interest 4)
      11:50   5 min  Walk to Cafe
      11:55  60 min  Rest at Cafe, LUNCH from 12:00 to 12:45
      12:55  10 min  Walk to Castle
      13:05  10 min  Wait at Castle (not a rest)
      13:15  50 min  Tour Castle (interest 10), TIMED ENTRY at 13:15
      14:05          Finish at Castle

      Longest stretch without a rest: 70 min (limit 180 min)
      """)
  })
}

test "lunch at the stop itself counts as being early" with scenarios {
  with_tool(() => {
    set_lunch_day(
      "Station,11:50,Station,15:00,15,180,45,12:00,12:45",
      "Station,no,,,,\nMuseum,yes,6,40,12:45 13:15,yes",
      "Station,Museum,10",
    )
    set_early_minutes("10")
    expect_plan("""
      Total interest: 6
      No plan has more.

      11:50          Meet at Station
      11:50  10 min  Walk to Museum
      12:00  45 min  Rest at Museum, LUNCH from 12:00 to 12:45
      12:45  40 min  Tour Museum (interest 6), TIMED ENTRY at 12:45
      13:25  10 min  Walk to Station
      13:35          Finish at Station

      Longest stretch without a rest: 50 min (limit 180 min)
      """)
  })
}

test "a long wait at a door with seating is one rest" with scenarios {
  with_tool(() => {
    set_plain_day(
      "Station,09:00,Station,12:00,15,180",
      "Station,no,,,\nMuseum,yes,6,40,09:15 09:25 09:35",
      "Station,Museum,10",
    )
    set_early_minutes("20")
    expect_plan("""
      Total interest: 6
      No plan has more.

      09:00          Meet at Station
      09:00  10 min  Walk to Museum
      09:10  25 min  Rest at Museum
      09:35  40 min  Tour Museum (interest 6), TIMED ENTRY at 09:35
      10:15  10 min  Walk to Station
      10:25          Finish at Station

      Longest stretch without a rest: 50 min (limit 180 min)
      """)
  })
}

test "the group is only at the start from start_time" with scenarios {
  with_tool(() => {
    set_plain_day(
      "Tower,09:00,Station,12:00,15,180",
      "Station,no,,,\nTower,no,9,25,09:00 09:09",
      "Station,Tower,10",
    )
    set_early_minutes("10")
    expect run_command("day places walks") == CommandResult {
      exit_code: 1,
      stdout: "Nothing fits: no stop can be toured within these times and limits.\n",
    }
  })
}

test "an early_minutes that can't be read is a mistake" with scenarios {
  with_tool(() => {
    set_plain_day(
      "Station,09:00,Station,13:00,15,180",
      "Station,no,,,\nCastle,no,10,50,09:40",
      "Station,Castle,12",
    )
    set_early_minutes("ten")
    expect run_command("day places walks") == CommandResult {
      exit_code: 2,
      stderr: "tourplan: day: line 2: early_minutes must be a whole number from 0 to 4,294,967,295, but is \"ten\"\n",
    }
  })
}

// A morning with a Cafe and a Castle, for the slips that a guide can make in the files.
fn set_castle_morning(
  more_headings: Str = "",
  more_cells: Str = "",
  castle_cells: Str = "09:20 09:30,",
) {
  headings = "start,start_time,finish,finish_by,rest_minutes,max_minutes_between_rests"
  write_file("day", "{headings}{more_headings}\nStation,09:00,Station,13:00,15,180{more_cells}\n")
  write_file(
    "places",
    "name,seating,interest,visit_minutes,slots,lunch\nStation,no,,,,\nCafe,yes,,,,yes\n"
      + "Castle,no,10,50,{castle_cells}\n",
  )
  write_file("walks", "from,to,minutes\nCastle,Cafe,7\nStation,Cafe,5\nCafe,Castle,12\n")
}

fn expect_mistake(message: Str) {
  expect run_command("day places walks")
    == CommandResult { exit_code: 2, stderr: "tourplan: {message}\n" }
}

test "slots that have slipped under lunch are pointed out on a day without it" with scenarios {
  with_tool(() => {
    advice = "is under lunch, but looks like slots. Move it into slots, or reword it"
    set_castle_morning(castle_cells: ",09:20 09:30")
    expect_mistake("places: line 4: \"09:20 09:30\" {advice}")

    set_castle_morning(",lunch_minutes,lunch_from,lunch_until", ",,,", castle_cells: "09:20,09:30")
    expect_mistake("places: line 4: \"09:30\" {advice}")
  })
}

const castle_morning = """
  Total interest: 10
  No plan has more.

  09:00          Meet at Station
  09:00  17 min  Walk to Castle, via Cafe
  09:17  13 min  Wait at Castle (not a rest)
  09:30  50 min  Tour Castle (interest 10), TIMED ENTRY at 09:30
  10:20  12 min  Walk to Station, via Cafe
  10:32          Finish at Station

  Longest stretch without a rest: 92 min (limit 180 min)
  """

fn replace_in(file: Str, written: Str, typed: Str) {
  text = read_file(file) else panic("the file has been written")
  write_file(file, text.replace(written, typed))
}

test "invisible spaces around a heading are ignored" with scenarios {
  with_tool(() => {
    set_castle_morning(",early_minutes\u{a0}", ",5")
    expect_plan(castle_morning)

    replace_in("places", "slots", "\u{a0}slots")
    replace_in("walks", "minutes", "minutes\u{200b}")
    expect_plan(castle_morning)
  })
}

test "a heading that may have been meant for early_minutes or lunch is a mistake" with scenarios {
  with_tool(() => {
    for heading in ["Minutes Early", "early minutes", "early_mins"] {
      set_castle_morning(",{heading}", ",5")
      expect_mistake(
        "day: there's no column named early_minutes, but there's \"{heading}\". "
          + "Correct that heading, or take \"early\" out of it"
      )
    }

    set_castle_morning(",lunch minutes,lunch from,lunch until", ",30,11:00,12:00")
    expect_mistake(
      "day: there's no column named lunch_minutes, but there's \"lunch minutes\". "
        + "Correct that heading, or take \"lunch\" out of it"
    )
  })
}

test "ditto marks are pointed out, and don't swallow a row" with scenarios {
  with_tool(() => {
    set_castle_morning()
    write_file(
      "walks",
      each(
        "from,to,minutes,notes\nCastle,Cafe,7,cobbles\nStation,Cafe,5,\"\nCafe,Castle,12,\"\n",
        "from,to,minutes,notes,checked\nCastle,Cafe,7,cobbles,May\nStation,Cafe,5,\" ,May\n"
          + "Cafe,Castle,12,\",June\n",
      ),
    )
    expect_mistake(
      "walks: line 3: a quotation mark on its own takes in the lines below it. "
        + "If it's a ditto mark, write the words out"
    )
  })
}

test "notes that only look like slips are read as they were" with scenarios {
  with_tool(() => {
    set_castle_morning(
      ",early_minutes,why_early,lunch_minutes,lunch_from,lunch_until,lunch_notes",
      ",5,tickets,,,,none today",
    )
    replace_in("places", "Cafe,yes,,,,yes", "Cafe,yes,,,,opens at 12:30")
    write_file(
      "walks",
      "from,to,minutes,notes\nCastle,Cafe,7,\"cobbles,\nthen steps\"\n"
        + "Station,Cafe,5,\", or by tram\"\nCafe,Castle,12,\"\"\"\"\n",
    )
    expect_plan(castle_morning)
  })
}

test "a wrong command line exits with 2, and --help names the columns" with scenarios {
  with_tool(() => {
    expect run_command("day places").exit_code == 2
    expect run_command("day places walks --time-limit soon").exit_code == 2
    expect run_command("--help").stdout.contains("name, seating, interest, visit_minutes, slots")
    for words in ["lunch_minutes", "lunch_from", "lunch_until", "lunch column", "early_minutes"] {
      expect run_command("--help").stdout.contains(words)
    }
  })
}

const readme: [u8] = embed "../README.md"
const example_files: [(Str, [u8])] = embed "../example/"

test "the examples print what README.md shows" with scenarios {
  with_tool(() => {
    for (name, contents) in example_files { write_file(name, contents) }
    output = run_command("{each("day", "lunch_day", "early_day")}.csv places.csv walks.csv").stdout
    expect readme.contains("```\n{output}```\n")
  })
}
