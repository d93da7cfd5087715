// tourplan DAY PLACES WALKS [--time-limit DURATION]
import cli
import io
import sockets
import system
import ./input
import ./report
import ./search { Outcome }
import ./sheet { Mistake, Sheet }
import ./tour { Tour }

// Picks and orders a walking tour's stops for the most interest, while meeting timed entries and
// resting the group often enough. The three files are CSV, with the columns below.
// To have lunch planned, also give the day lunch_minutes, lunch_from and lunch_until, and give the
// places a lunch column, with yes where the group can eat.
// To be at the door some minutes before each timed entry, give the day early_minutes.
data Options {
  day: cli.File,  // start, start_time, finish, finish_by, rest_minutes, max_minutes_between_rests
  places: cli.File,  // name, seating, interest, visit_minutes, slots
  walks: cli.File,  // from, to, minutes
  time_limit: Duration = 10s,  // how long to search, such as 30s or 5m
}

Options is cli.Cli { day as "DAY", places as "PLACES", walks as "WALKS" }

table Exit     | code: u8 {
  planned      | 0
  nothing_fits | 1
  bad_input    | 2
  output_lost  | 3
  undecided    | 4  // The search was cut short before it found any plan.
}

fn load(file: cli.File) -> Sheet { Sheet { name: file.text(), text: io.read_text(file.path()) } }

// Ctrl-C cuts the search short just as the time limit does, so the guide still gets a plan.
fn search_for(time_limit: Duration, tour: Tour) -> Outcome {
  began = Clock.monotonic()
  sockets.receive_signals([:int], signals => {
    search.plan(tour, () => {
      Clock.monotonic() - began >= time_limit or signals.next(wait: 0s) is not none
    })
  })
}

fn exit_for(outcome: Outcome) -> Exit {
  if outcome.best is not none { return :planned }
  if outcome.ending is :complete { :nothing_fits } else { :undecided }
}

fn complain(exit: Exit, message: Str) -> u8 {
  io.report(exit.code, "tourplan: {system.unquoted_line(message)}")
}

// Returns `code`, unless the text can't be written.
fn finish_with(text: Str, code: u8) -> u8 {
  io.write_stdout(text) catch e {
    return complain(:output_lost, "the output is incomplete: {e.text()}")
  }

  code
}

fn main() -> u8 {
  options = cli.read<Options>("tourplan", prints_help: false) catch e {
    if e.reason is not :help { return cli.report(e) }
    return finish_with(e.help.map(line => "{line}\n").join(""), 0)
  }

  tour = input.read_tour(load(options.day), load(options.places), load(options.walks)) catch e {
    return match e {
      Mistake(mistake) => complain(:bad_input, mistake.describe())
      io.Error(error) => complain(:bad_input, error.unquoted())
    }
  }

  for warning in report.warnings(tour) {
    Log.line("tourplan: warning: {system.unquoted_line(warning)}")
  }

  outcome = search_for(options.time_limit, tour)
  finish_with(report.describe(outcome), exit_for(outcome).code)
}
