// tourplan DAY PLACES WALKS
import cli
import io
import system
import ./input
import ./report
import ./search
import ./sheet { Mistake, Sheet }

// Picks and orders a walking tour's stops for the most interest, while meeting timed entries and
// resting the group often enough. The three files are CSV, with these columns.
data Options {
  day: cli.File,  // start, start_time, finish, finish_by, rest_minutes, max_minutes_between_rests
  places: cli.File,  // name, seating, interest, visit_minutes, slots
  walks: cli.File,  // from, to, minutes
}

Options is cli.Cli { day as "DAY", places as "PLACES", walks as "WALKS" }

table Exit     | code: u8 {
  planned      | 0
  nothing_fits | 1
  bad_input    | 2
  output_lost  | 3
}

fn load(file: cli.File) -> Sheet { Sheet { name: file.text(), text: io.read_text(file.path()) } }

fn complain(exit: Exit, message: Str) -> u8 {
  io.report(exit.code, "tourplan: {system.unquoted_line(message)}")
}

fn main() -> u8 {
  options = cli.read<Options>("tourplan") catch e { return cli.report(e) }
  tour = input.read_tour(load(options.day), load(options.places), load(options.walks)) catch e {
    return match e {
      Mistake(mistake) => complain(:bad_input, mistake.describe())
      io.Error(error) => complain(:bad_input, error.unquoted())
    }
  }

  plan = search.plan(tour)
  io.with_stdout(add => add(report.describe(plan))) catch e {
    return complain(:output_lost, "the output is incomplete: {e.text()}")
  }

  if plan is none { Exit.nothing_fits.code } else { Exit.planned.code }
}
