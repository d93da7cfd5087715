// These tests run the real main on a simulated machine.
import server/scenarios { CommandResult, run_command, write_file }

const places = """
  name,seating,interest,visit_minutes,slots
  Gate,,,,
  Bridge,,,,
  Park,yes,,,
  Tower,,7,20,9:15
  Crypt,,5,10,10:30
  Mill,,4,15,
  Zoo,yes,9,240,
  """

const walks = """
  from,to,minutes
  Gate,Bridge,4
  Bridge,Tower,6
  Tower,Park,5
  Park,Crypt,5
  Crypt,Mill,3
  Gate,Zoo,1
  """

fn set_day(row: Str) {
  headings = "start,start_time,finish,finish_by,rest_minutes,max_minutes_between_rests"
  write_file("day", "{headings}\n{row}\n")
}

fn with_tool(scene: fn()) {
  scenarios.run(main, autostart: false, files: [("places", places), ("walks", walks)], () => {
    set_day("Gate,9:00,Mill,11:00,10,40")
    scene()
  })
}

const best_timetable = """
  09:00          Meet at Gate
  09:00  10 min  Walk to Tower, via Bridge
  09:10   5 min  Wait at Tower (not a rest)
  09:15  20 min  Tour Tower (interest 7), TIMED ENTRY at 09:15
  09:35   5 min  Walk to Park
  09:40  24 min  Rest at Park
  10:04   8 min  Walk to Mill, via Crypt
  10:12  15 min  Tour Mill (interest 4)
  10:27   3 min  Walk to Crypt
  10:30  10 min  Tour Crypt (interest 5), TIMED ENTRY at 10:30
  10:40   3 min  Walk to Mill
  10:43          Finish at Mill

  Longest stretch without a rest: 40 min (limit 40 min)
  Left out: Zoo
  """

test "the best plan is printed" with scenarios {
  with_tool(() => {
    expect run_command("day places walks")
      == CommandResult { stdout: "Total interest: 16\nNo plan has more.\n\n{best_timetable}\n" }
  })
}

test "the guide is told when nothing fits" with scenarios {
  with_tool(() => {
    // The finish is out of reach, or there's only time to walk to it, or the limit is too low.
    set_day(
      each("Gate,9:00,Mill,9:20,10,40", "Gate,9:00,Mill,9:23,10,40", "Gate,9:00,Mill,11:00,10,12")
    )
    expect run_command("day places walks") == CommandResult {
      exit_code: 1,
      stdout: "Nothing fits: no stop can be toured within these times and limits.\n",
    }
  })
}

test "a search that has no time doesn't say that nothing fits" with scenarios {
  with_tool(() => {
    expect run_command("day places walks --time-limit 0s") == CommandResult {
      exit_code: 4,
      stdout: "The search was cut short with no plan, but one may exist. Give it longer (see --time-limit).\n",
    }
  })
}

test "nor does one that runs out of room" {
  expect exit_for(Outcome { best: none, ending: :out_of_room }).code == 4
}

test "a missing file and a mistake in a file exit with 2" with scenarios {
  with_tool(() => {
    expect run_command("day places nowhere")
      == CommandResult { exit_code: 2, stderr: "tourplan: nowhere: no such file or folder\n" }
    expect run_command("day walks places")
      == CommandResult { exit_code: 2, stderr: "tourplan: walks: there's no column named name\n" }
  })
}

test "a slot in the cell beside the slots is pointed out, and not planned around" with scenarios {
  with_tool(() => {
    // A spreadsheet saves the spare cell's column with an empty heading.
    write_file("places", "name,seating,interest,visit_minutes,slots,\nGate,,7,20,8:00,9:15\n")
    write_file("walks", "from,to,minutes\n")
    set_day("Gate,9:00,Gate,11:00,10,40")
    expect run_command("day places walks") == CommandResult {
      exit_code: 2,
      stderr: "tourplan: places: line 2: \"9:15\" has no heading. Move it into slots, or give its column a heading\n",
    }
  })
}

test "places that no walks lead to are pointed out, and the rest are planned" with scenarios {
  with_tool(() => {
    write_file("places", "{places}\nPier,yes,,,\nIsland,,9,5,")
    write_file("walks", "{walks}\nPier,Island,2")
    expect run_command("day places walks") == CommandResult {
      stdout: "Total interest: 16\nNo plan has more.\n\n{best_timetable}, Island\n",
      stderr: "tourplan: warning: no walks lead from Gate to Pier, Island\n",
    }
  })
}

test "a name can't send commands to the terminal" with scenarios {
  with_tool(() => {
    write_file("places", "{places}\nEvil\u{1b}[2J,,1,1,")
    expect run_command("day places walks").stdout.ends_with("Left out: Zoo, Evil\u{fffd}[2J\n")
  })
}

test "a wrong command line exits with 2, and --help names the columns" with scenarios {
  with_tool(() => {
    expect run_command("day places").exit_code == 2
    expect run_command("day places walks --time-limit soon").exit_code == 2
    expect run_command("--help").stdout.contains("name, seating, interest, visit_minutes, slots")
  })
}

const readme: [u8] = embed "../README.md"
const example_files: [(Str, [u8])] = embed "../example/"

test "the example prints what README.md shows" with scenarios {
  with_tool(() => {
    for (name, contents) in example_files { write_file(name, contents) }
    output = run_command("day.csv places.csv walks.csv").stdout
    expect readme.contains("```\n{output}```\n")
  })
}
