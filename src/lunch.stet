// Whether a group that still needs its lunch can get to it in time. The search gives up on one that
// can't, or else such plans, which have lost no time to eating, would crowd out the others.
import ./group { Group }
import ./itinerary { Itinerary }
import ./rival
import ./routes { Routes }
import ./tour { PlaceId, Stop, Tour }

// For each stop from which a lunch place can be reached, the walk to the nearest.
pub type LunchWalks { minutes: Map<PlaceId, Size> }

pub fn LunchWalks.new(stops: [(PlaceId, Stop)], tour: Tour, routes: Routes) -> LunchWalks {
  claim every (place, _) in stops { result.are_fair_from(place, tour, routes) }

  lunch_places = tour.seats().filter(seat => tour.is_lunch_place(seat))
  var minutes = Map<PlaceId, Size>()
  for (place, _) in stops {
    if lunch_places.filter_map(seat => routes.minutes(place, seat)).min() is some(least) {
      minutes[place] = least
    }
  }

  LunchWalks { minutes }
}

// No walk from this place to somewhere that the group could sit and eat is shorter.
pub spec fn LunchWalks.are_fair_from(self, from: PlaceId, tour: Tour, routes: Routes) -> Bool {
  opaque
  every to, place in tour.places {
    if place.has_seating and place.is_lunch_place and routes.distance(from, to) is some(walk) {
      @minutes.get(from) is some(least) and least <= walk
    }
  }
}

// Whether a group that has just toured `here` is sure to miss its lunch.
pub fn LunchWalks.is_too_late(self, here: PlaceId, group: Group, tour: Tour) -> Bool {
  if not group.needs_lunch { return false }
  lunch = tour.lunch else return false
  walk = @minutes.get(here) else return true
  rest = if group.strain + walk > tour.max_between_rests { tour.rest_minutes } else { 0 }
  group.time + walk + rest + lunch.minutes > min(lunch.until, tour.finish_by)
}

// If the rival's step `at` is a visit, a group that has toured that stop and is no worse off isn't
// too late.
pub proof fn LunchWalks.give_up_on_no_rival(
  self,
  day: Itinerary,
  at: Int,
  group: Group,
  routes: Routes,
) {
  require routes.are_quickest(day.tour), rival.is_visit(day, at)
  require @are_fair_from(day.steps[at].place, day.tour, routes)
  require group.is_no_worse_off(rival.group_at(day, at + 1))

  claim not @is_too_late(day.steps[at].place, group, day.tour)

  if group.needs_lunch {
    meal = rival.next_lunch(day, at + 1)
    rival.walks_at_least_the_route(day, at, meal, routes)
    rival.needs_its_rests(day, at + 1, meal)
    rival.stays_within_limits(day, meal)
    rival.stays_within_limits(day, meal + 1)
  }
}
