// What the guide reads.
import printf
import unicode
import ./clock
import ./itinerary { Itinerary, Step, longest_stretch }
import ./routes { cut_off_places }
import ./search { Ending, Outcome }
import ./tour { PlaceId, Tour }

pub fn describe(outcome: Outcome) -> Text {
  verdict = verdict_on(outcome.ending, outcome.best is not none)
  day = outcome.best else return "{verdict}\n"
  "Total interest: {day.interest()}\n{verdict}\n\n{timetable(day)}\n{footnotes(day)}"
}

table verdict_on(ending: Ending, has_plan: Bool) -> Str {
  :complete    | true  => "No plan has more."
  :complete    | false => "Nothing fits: no stop can be toured within these times and limits."
  :stopped     | true  => "The search was cut short, so a better plan may exist. Give it longer (see --time-limit)."
  :stopped     | false => "The search was cut short with no plan, but one may exist. Give it longer (see --time-limit)."
  :out_of_room | true  => "The search was cut short by its size, so a better plan may exist. Try fewer stops."
  :out_of_room | false => "The search was cut short by its size with no plan, but one may exist. Try fewer stops."
}

// A place that can't be reached at all most likely has its walks missing from the file.
pub fn warning(tour: Tour) -> Text? {
  names = cut_off_places(tour).map(place => name(tour, place))
  if names.is_empty() { return none }
  "no walks lead from {name(tour, tour.start)} to {names.join(", ")}"
}

fn timetable(day: Itinerary) -> Text {
  tour = day.tour
  var rows: List<List<Text>> = [
    [clock.text(tour.start_time), "", "Meet at {name(tour, tour.start)}"],
  ]
  var now = tour.start_time, passed = List<Text>()
  for at, step in day.steps {
    // Walks that follow each other share a row.
    if step.activity is :walk and day.steps.get(at + 1)?.activity == :walk {
      passed.push(name(tour, step.place))
      continue
    }

    via = if passed.is_empty() { "" } else { ", via {passed.join(", ")}" }
    rows.push([clock.text(now), "{step.ends - now} min", "{instruction(step, tour)}{via}"])
    now = step.ends
    passed.clear()
  }

  rows.push([clock.text(now), "", "Finish at {name(tour, tour.finish)}"])
  unicode.format_table(rows, [:left, :right])
}

fn instruction(step: Step, tour: Tour) -> Text {
  place = name(tour, step.place)
  match step.activity {
    :walk => "Walk to {place}"
    :wait if step.is_rest(tour) => "Rest at {place}"
    :wait => "Wait at {place} (not a rest)"
    :visit => {
      stop = tour.places[step.place].stop else panic("an itinerary only visits stops")
      entry = if stop.slots.is_empty() { "" } else { ", TIMED ENTRY at {clock.text(step.begins)}" }
      "Tour {place} (interest {stop.interest}){entry}"
    }
  }
}

fn footnotes(day: Itinerary) -> Text {
  tour = day.tour
  longest = longest_stretch(tour, day.steps)
  var text = "Longest stretch without a rest: {longest} min (limit {tour.max_between_rests} min)\n"

  var left_out = List<Text>()
  for id, place in tour.places {
    is_toured = day.steps.any(step => step.activity is :visit and step.place == id)
    if place.stop is not none and not is_toured { left_out.push(name(tour, id)) }
  }

  if not left_out.is_empty() { text.add("Left out: {left_out.join(", ")}\n") }
  text
}

fn name(tour: Tour, place: PlaceId) -> Text {
  printf.replace_control_chars(tour.places[place].name)
}
