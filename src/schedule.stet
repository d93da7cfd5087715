// Turns the choices that a search makes into steps with times.
import ./itinerary { Activity, Step }
import ./routes { Routes }
import ./tour { PlaceId, Time, Tour }

// Each move begins with the quickest walk to its place.
pub data Move { place: PlaceId, action: Action }
pub type Action = rest | lunch | visit | visit_at(Time)

type Schedule {
  steps: List<Step> = [],
  place: PlaceId,
  now: Time,
  // The position of the latest rest, unless a timed entry has followed it.
  open_rest: Size? = none,
}

// Returns the steps that make these moves and then walk to the finish. Time to spare before a timed
// entry goes to the door first. What's left is added to the rest before it where it can be, as
// `Group.at_slot` supposes.
pub fn steps_for(moves: [Move], tour: Tour, routes: Routes) -> List<Step> {
  var schedule = Schedule { place: tour.start, now: tour.start_time }
  for move in moves {
    schedule.walk_to(move.place, tour, routes)
    match move.action {
      :rest => schedule.rest_until(schedule.now + tour.rest_minutes)
      :lunch => {
        lunch = tour.lunch else panic("only a day with lunch has it")
        schedule.rest_until(lunch.begins(schedule.now) + lunch.minutes)
      }
      :visit => schedule.visit(tour)
      :visit_at(slot) => {
        schedule.wait_for(slot, tour)
        schedule.visit(tour)
      }
    }
  }

  schedule.walk_to(tour.finish, tour, routes)
  schedule.steps
}

fn Schedule.add(edit self, activity: Activity, minutes: Int) {
  @steps.push(Step { activity, place: @place, begins: @now, ends: @now + minutes })
  @now += minutes
}

fn Schedule.rest_until(edit self, time: Int) {
  @open_rest = @steps.size
  @add(:wait, time - @now)
}

fn Schedule.visit(edit self, tour: Tour) {
  stop = tour.places[@place].stop else panic("only a stop is visited")
  @add(:visit, stop.visit_minutes)
}

fn Schedule.walk_to(edit self, goal: PlaceId, tour: Tour, routes: Routes) {
  way = routes.places(@place, goal) else panic("a move has a route")
  for next in way[1..] {
    minutes = tour.walks[(@place, next)]
    @place = next
    @add(:walk, minutes)
  }
}

fn Schedule.wait_for(edit self, slot: Time, tour: Tour) {
  // A rest or a lunch that counts toward being early has no move of its own.
  rests_at_door =
    tour.early_minutes > 0 and tour.places[@place].has_seating and slot - @now >= tour.rest_minutes

  if @open_rest.take() is some(rest) and not rests_at_door {
    spare = slot - tour.early_minutes - @now
    @steps[rest].ends += spare
    for edit step in @steps[rest + 1..] {
      step = Step { ..step, begins: step.begins + spare, ends: step.ends + spare }
    }

    @now += spare
  }

  if slot > @now { @add(:wait, slot - @now) }
}
