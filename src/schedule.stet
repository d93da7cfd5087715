// Turns the choices that a search makes into steps with times.
import ./group { Pastime }
import ./itinerary { Activity, Step }
import ./routes { Routes }
import ./tour { PlaceId, Time, Tour }

// Each move begins with the quickest walk to its place.
pub data Move { place: PlaceId, action: Action }

// A timed entry has its slot, and what the group does at the door until then. A rest or a lunch
// that counts toward being early is that pastime, and has no move of its own.
pub type Action = rest | lunch | visit | visit_at(Time, Pastime)

pub fn Action.includes_rest(self) -> Bool {
  match self {
    :rest | :lunch => true
    :visit => false
    :visit_at(_, pastime) => pastime is not :stand
  }
}

type Schedule {
  steps: List<Step> = [],
  place: PlaceId,
  now: Time,
  // The position of the latest rest, unless a timed entry has followed it.
  open_rest: Size? = none,
}

// Returns the steps that make these moves and then walk to the finish.
pub fn steps_for(moves: [Move], tour: Tour, routes: Routes) -> List<Step> {
  var schedule = Schedule { place: tour.start, now: tour.start_time }
  for move in moves {
    schedule.walk_to(move.place, tour, routes)
    match move.action {
      :rest => schedule.rest_until(schedule.now + tour.rest_minutes)
      :lunch => {
        lunch = tour.lunch else panic("only a day with lunch has it")
        schedule.rest_until(lunch.begins(schedule.now) + lunch.minutes)
      }
      :visit => schedule.visit(tour)
      :visit_at(slot, planned) => {
        schedule.spend_spare_time(slot, schedule.pastime_until(slot, planned, tour), tour)
        schedule.visit(tour)
      }
    }
  }

  schedule.walk_to(tour.finish, tour, routes)
  schedule.steps
}

fn Schedule.add(edit self, activity: Activity, minutes: Int) {
  @steps.push(Step { activity, place: @place, begins: @now, ends: @now + minutes })
  @now += minutes
}

fn Schedule.rest_until(edit self, time: Int) {
  @open_rest = @steps.size
  @add(:wait, time - @now)
}

fn Schedule.visit(edit self, tour: Tour) {
  stop = tour.places[@place].stop else panic("only a stop is visited")
  @add(:visit, stop.visit_minutes)
}

fn Schedule.walk_to(edit self, goal: PlaceId, tour: Tour, routes: Routes) {
  way = routes.places(@place, goal) else panic("a move has a route")
  for next in way[1..] {
    minutes = tour.walks[(@place, next)]
    @place = next
    @add(:walk, minutes)
  }
}

// A rest that the search planned at the door is always kept. But it planned for the soonest slot
// that it could, and `Partial.moves` may have put that off. If there's now time for a rest, a group
// that was to stand has one, which only leaves it fresher than the search counted on.
fn Schedule.pastime_until(self, slot: Time, planned: Pastime, tour: Tour) -> Pastime {
  if planned is not :stand or tour.early_minutes == 0 { return planned }
  if tour.places[@place].has_seating and slot - @now >= tour.rest_minutes { :rest } else { :stand }
}

// README.md's rule on spare time. A group that rests at the door spends all of it there. One that
// stands only needs `early_minutes` there, so what's left lengthens the latest rest since the last
// timed entry, if there is one. That's the lingering that `Group.at_slot` counts on.
fn Schedule.spend_spare_time(edit self, slot: Time, pastime: Pastime, tour: Tour) {
  if @open_rest.take() is some(rest) and pastime is :stand {
    @lengthen(rest, slot - tour.early_minutes - @now)
  }

  if slot > @now { @add(:wait, slot - @now) }
}

// Makes the step at this position longer, and puts off the ones after it.
fn Schedule.lengthen(edit self, at: Size, minutes: Int) {
  @steps[at].ends += minutes
  for edit step in @steps[at + 1..] {
    step = Step { ..step, begins: step.begins + minutes, ends: step.ends + minutes }
  }

  @now += minutes
}
