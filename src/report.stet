// What the guide reads.
import printf
import unicode
import ./clock
import ./doubt { doubtful_slots, half_day }
import ./itinerary { Itinerary, longest_stretch }
import ./routes { cut_off_places }
import ./search { Ending, Outcome }
import ./timetable { Row, left_out, rows_of }
import ./tour { PlaceId, Stop, Tour }

pub fn describe(outcome: Outcome) -> Text {
  if outcome.without_lunch is not none {
    return "Nothing fits with this lunch, though a tour would fit without it.\n"
  }

  verdict = verdict_on(outcome.ending, outcome.best is not none)
  day = outcome.best else return "{verdict}\n"
  "Total interest: {day.interest()}\n{verdict}\n\n{timetable(day)}\n{footnotes(day)}"
}

table verdict_on(ending: Ending, has_plan: Bool) -> Str {
  :complete    | true  => "No plan has more."
  :complete    | false => "Nothing fits: no stop can be toured within these times and limits."
  :stopped     | true  => "The search was cut short, so a better plan may exist. Give it longer (see --time-limit)."
  :stopped     | false => "The search was cut short with no plan, but one may exist. Give it longer (see --time-limit)."
  :out_of_room | true  => "The search was cut short by its size, so a better plan may exist. Try fewer stops."
  :out_of_room | false => "The search was cut short by its size with no plan, but one may exist. Try fewer stops."
}

pub fn warnings(tour: Tour) -> List<Text> {
  var lines = List<Text>()
  if cut_off_warning(tour) is some(line) { lines.push(line) }
  for (place, stop) in tour.stops() {
    if slot_warning(tour, place, stop) is some(line) { lines.push(line) }
  }

  lines
}

// A place that can't be reached at all most likely has its walks missing from the file.
fn cut_off_warning(tour: Tour) -> Text? {
  places = cut_off_places(tour)
  if places.is_empty() { return none }
  "no walks lead from {name(tour, tour.start)} to {names(tour, places)}"
}

fn slot_warning(tour: Tour, place: PlaceId, stop: Stop) -> Text? {
  slots = doubtful_slots(tour, stop)
  if slots.is_empty() { return none }
  written = slots.map(slot => clock.text(slot)).join(" ")
  meant = slots.map(slot => clock.text(slot + half_day)).join(" ")
  "ignoring {written} at {name(tour, place)}, since times are 24-hour. Did you mean {meant}?"
}

fn timetable(day: Itinerary) -> Text {
  tour = day.tour
  rows = rows_of(day)
  var lines: List<List<Text>> = [
    [clock.text(tour.start_time), "", "Meet at {name(tour, tour.start)}"],
  ]
  for row in rows {
    lines.push([clock.text(row.begins), "{row.ends - row.begins} min", instruction(row, tour)])
  }

  finish_time = rows.last()?.ends else tour.start_time
  lines.push([clock.text(finish_time), "", "Finish at {name(tour, tour.finish)}"])
  unicode.format_table(lines, [:left, :right])
}

fn instruction(row: Row, tour: Tour) -> Text {
  place = name(tour, row.place)
  match row.task {
    :walk([]) => "Walk to {place}"
    :walk(via) => "Walk to {place}, via {names(tour, via)}"
    :rest(none) => "Rest at {place}"
    :rest(some(meal)) =>
      "Rest at {place}, LUNCH from {clock.text(meal.begins)} to {clock.text(meal.ends)}"
    :wait => "Wait at {place} (not a rest)"
    :visit(interest, is_timed) => {
      entry = if is_timed { ", TIMED ENTRY at {clock.text(row.begins)}" } else { "" }
      "Tour {place} (interest {interest}){entry}"
    }
  }
}

fn footnotes(day: Itinerary) -> Text {
  tour = day.tour
  longest = longest_stretch(tour, day.steps)
  var text = "Longest stretch without a rest: {longest} min (limit {tour.max_between_rests} min)\n"
  missed = left_out(day)
  if not missed.is_empty() { text.add("Left out: {names(tour, missed)}\n") }
  text
}

fn names(tour: Tour, places: [PlaceId]) -> Text {
  places.map(place => name(tour, place)).join(", ")
}

fn name(tour: Tour, place: PlaceId) -> Text {
  printf.replace_control_chars(tour.places[place].name)
}
