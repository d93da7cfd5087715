// Runs the built program, $PROGRAM, on a tour, and checks what it prints.
import error
import exec
import io
import /src/tour { Tour }
import ./exhaustive { most_interest }
import ./files { File, files_for }
import ./guide { follow }

pub fn check(title: Str, tour: Tour) { check_against(title, tour, most_interest(tour)) }

pub fn output_for(tour: Tour, in_usual_time: Bool) -> Text {
  files = files_for(tour)
  for file in File.all { io.save("./{file.name}.csv", "{files.text(file)}\n") }
  program = Env.get("PROGRAM") else fail error.other("PROGRAM isn't set")
  run = if in_usual_time {
    exec.run("{program} day.csv places.csv walks.csv", timeout: 1m)
  } else {
    exec.run("{program} day.csv places.csv walks.csv --time-limit 5m", timeout: 6m)
  }

  run.unchecked_output.utf8_lossy()
}

pub fn check_against(title: Str, tour: Tour, most: Int?, in_usual_time: Bool = false) {
  output = output_for(tour, in_usual_time)
  expected = if most is some(total) {
    "Total interest: {total}\nNo plan has more.\n"
  } else if tour.lunch is not none and most_interest(tour.without_lunch()) is not none {
    "Nothing fits with this lunch"
  } else {
    "Nothing fits:"
  }

  if not output.starts_with(expected) {
    fail error.other("{title}: expected {expected}, but got {output}")
  }

  if expected.starts_with("Total") {
    _ = follow(output, tour) catch e { fail error.other("{title}: {e}, in {output}") }
  }
}
