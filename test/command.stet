// Runs the built program, $PROGRAM, on a tour, and checks what it prints.
import error
import exec
import io
import /src/tour { Tour }
import ./exhaustive { most_interest }
import ./files { File, files_for }
import ./guide { follow }

pub data Answer { output: Text, took: Duration }

// Writes the tour's files to the working folder, and runs the program on them.
pub fn answer_for(tour: Tour, in_usual_time: Bool) -> Answer {
  files = files_for(tour)
  for file in File.all { io.save("./{file.name}.csv", "{files.text(file)}\n") }

  program = Env.get("PROGRAM") else fail error.other("PROGRAM isn't set")
  began = Clock.monotonic()
  run = if in_usual_time {
    exec.run("{program} day.csv places.csv walks.csv", timeout: 1m)
  } else {
    exec.run("{program} day.csv places.csv walks.csv --time-limit 5m", timeout: 6m)
  }

  Answer { output: run.unchecked_output.utf8_lossy(), took: Clock.monotonic() - began }
}

// Checks the verdict against the planner that tries every set of stops, and follows any plan.
pub fn check(title: Str, tour: Tour) {
  if most_interest(tour) is some(most) {
    check_plan(title, tour, best_total(most), in_usual_time: false)
    return
  }

  is_only_lunch = tour.lunch is not none and most_interest(tour.without_lunch()) is not none
  verdict = if is_only_lunch { "Nothing fits with this lunch" } else { "Nothing fits:" }
  output = answer_for(tour, in_usual_time: false).output
  if not output.starts_with(verdict) {
    fail error.other("{title}: expected {verdict}, but got {output}")
  }
}

// Checks that the tour is settled in the usual time, and with this total if it's known.
pub fn check_settled(title: Str, tour: Tour, most: Int? = none) {
  check_plan(title, tour, if most is some(total) { best_total(total) } else { "No plan has more." })
}

// Checks that the program prints a plan that has these words in it, and can be followed.
pub fn check_plan(title: Str, tour: Tour, words: Str, in_usual_time: Bool = true) {
  output = answer_for(tour, in_usual_time).output
  if not output.contains(words) {
    fail error.other("{title}: expected {words}, but got {output}")
  }

  _ = follow(output, tour) catch e { fail error.other("{title}: {e}, in {output}") }
}

fn best_total(total: Int) -> Text { "Total interest: {total}\nNo plan has more.\n" }
