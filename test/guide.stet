// Follows a printed plan as a guide would, and checks each word of it against the tour. It's
// written from SPEC.md and README.md, and uses none of the code that makes or prints a plan.
import error
import /src/tour { Tour }

// Fails, and says why, unless the day can be walked as it's printed and every figure is right.
// Returns the total interest. The places need different names, with no commas or brackets.
pub fn follow(output: Str, tour: Tour) -> Int {
  [heading, timetable, footnotes] =
    output.split_text("\n\n").list() else fail error.other("a plan has three parts")

  var day = Day { tour, here: tour.start, now: tour.start_time }
  rows = timetable.lines()
  for at, row in rows {
    must_be(row.first_bytes(5), day.clock())
    words = row[5..].trim()
    if at == 0 {
      must_be(words, "Meet at {day.name()}")
    } else if at == rows.size - 1 {
      must_be(words, "Finish at {day.name()}")
    } else {
      (digits, some(instruction)) =
        words.cut_text(" min  ") else fail error.other("no length: {row}")
      day.obey(instruction, digits.to_int() else fail error.other("no length: {row}"))
    }
  }

  must(day.here == tour.finish and day.now <= tour.finish_by, "the day ends at the finish, on time")
  must(day.longest <= tour.max_between_rests, "the group rests often enough")
  must(day.has_eaten == (tour.lunch is not none), "the group has lunch if it was asked for")
  must(not day.toured.is_empty(), "a plan has a stop")
  must_be(heading.cut('\n').0, "Total interest: {day.interest}")

  left_out = tour.stops().filter_map(((id, _)) => {
    if day.toured.has(id) { none } else { tour.places[id].name }
  })

  must_be(
    footnotes,
    "Longest stretch without a rest: {day.longest} min (limit {tour.max_between_rests} min)\n"
      + if left_out.is_empty() { "" } else { "Left out: {left_out.join(", ")}\n" },
  )

  day.interest
}

type Day {
  tour: read Tour,
  here: Size,
  now: Int,
  on_feet: Int = 0,
  longest: Int = 0,
  toured: Set<Size> = Set(),
  interest: Int = 0,
  has_eaten: Bool = false,
  waited: Int = 0,           // The length of the last row, if it was a rest or a wait.
  has_rested: Bool = false,  // Whether there has been a rest since the last timed entry.
}

fn Day.obey(edit self, instruction: Str, minutes: Int) {
  var is_rest = false, is_waiting = false
  if instruction.strip_prefix("Walk to ") is some(route) {
    @walk(route, minutes)
  } else if instruction.starts_with("Tour ") {
    @visit(instruction, minutes)
  } else {
    is_rest = @tour.places[@here].has_seating and minutes >= @tour.rest_minutes
    is_waiting = true
    must(minutes > 0, "a wait takes time")
    must(@waited == 0, "a rest or a wait is one row")
    must_be(
      instruction,
      if is_rest { "Rest at {@name()}{@eat(minutes)}" } else { "Wait at {@name()} (not a rest)" },
    )
  }

  @now += minutes
  @waited = if is_waiting { minutes } else { 0 }
  if is_rest { @has_rested = true }
  @on_feet = if is_rest { 0 } else { @on_feet + minutes }
  @longest = max(@longest, @on_feet)
}

// Has lunch if this rest is the first that would do, and returns the words that mark it.
fn Day.eat(edit self, minutes: Int) -> Text {
  lunch = @tour.lunch else return ""
  if @has_eaten or not @tour.places[@here].is_lunch_place { return "" }
  begins = max(@now, lunch.from)
  ends = begins + lunch.minutes
  if ends > @now + minutes or ends > lunch.until { return "" }
  @has_eaten = true
  ", LUNCH from {clock_at(begins)} to {clock_at(ends)}"
}

fn Day.walk(edit self, route: Str, minutes: Int) {
  (goal, via) = route.cut_text(", via ")
  var names: List<Str> = if via is some(passed) { passed.split_text(", ").list() } else { [] }
  names.push(goal)

  var total = 0
  for name in names {
    next = @tour.places.find_where(place => place.name == name)
      else fail error.other("there's no {name}")
    total += @tour.walks.get((@here, next)) else fail error.other("no walk leads on to {name}")
    @here = next
  }

  must(total == minutes, "the walk to {route} takes {total} minutes")
}

fn Day.visit(edit self, instruction: Str, minutes: Int) {
  stop = @tour.places[@here].stop else fail error.other("{@name()} isn't a stop")
  entry = if stop.slots.is_empty() { "" } else { ", TIMED ENTRY at {@clock()}" }
  must_be(instruction, "Tour {@name()} (interest {stop.interest}){entry}")
  must(stop.slots.is_empty() or stop.slots.any(slot => slot == @now), "we go in at a slot")
  if not stop.slots.is_empty() { @check_time_at_door() }
  must(minutes == stop.visit_minutes, "a visit gets its full time")
  must(@toured.add(@here), "no stop is toured twice")
  @interest += stop.interest
}

fn Day.check_time_at_door(edit self) {
  must(@waited >= @tour.early_minutes, "we're at the door early enough")
  if @has_rested and @on_feet > 0 {
    must(@waited == @tour.early_minutes, "the last rest takes the spare time that's left")
  }

  @has_rested = false
}

fn Day.name(self) -> Text { @tour.places[@here].name }

fn Day.clock(self) -> Text { clock_at(@now) }

fn clock_at(time: Int) -> Text { "{(time / 60).zero_pad(2)}:{(time % 60).zero_pad(2)}" }

fn must(holds: Bool, rule: Str) {
  if not holds { fail error.other("this is false: {rule}") }
}

fn must_be(printed: Str, expected: Str) {
  if printed != expected {
    fail error.other("expected {expected} but it says {printed}")
  }
}
