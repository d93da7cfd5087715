// A second planner for tests, which is quick enough for 18 stops on a real day. It tries every set
// of stops, and has no ceilings, no passes and none of the search's code. src/search.tests compares
// it with the minute-by-minute model.
//
// It sees a day as stretches between rests. Once a stretch has begun its deadline is fixed, so
// within it sooner is always better. So is a sooner rest, since a rest can be made longer.
import /src/tour { Time, Tour }

// This is later, and longer, than any day.
const too_late = 1 << 30

const lunch_bit = 1

// The most interest that any plan has, or none if no stop fits.
pub fn most_interest(tour: Tour) -> Int? {
  town = Town(tour)
  seats = tour.seats()
  interests = tour.stops().map(((_, stop)) => stop.interest)
  from_seats = seats.map(seat => town.stretches_from(seat, tour.finish_by))

  // A group that has sat at a timed stop for `early_minutes` can go straight in.
  from_doors = seats.map(seat => {
    is_timed = tour.places[seat].stop is some(stop) and not stop.slots.is_empty()
    if not is_timed or tour.early_minutes == 0 { return List<Stretch>() }
    town.stretches_from(seat, tour.finish_by, is_early: true)
  })

  // For each set of stops, how soon a group that has toured them can be at each of `town.ends`.
  // Lunch counts as one more stop, which has the lowest bit. A day without lunch begins with that
  // bit set.
  var soonest = List.filled(2 << interests.size, List.filled(town.ends.size, too_late))
  at_first = if tour.lunch is none { lunch_bit } else { 0 }
  for stretch in town.stretches_from(tour.start, tour.start_time) {
    improve(edit soonest[at_first | stretch.toured], stretch.arrivals[tour.start_time])
  }

  var most: Int? = none
  for toured in 0..soonest.size {
    // A stretch with no stops can lead to any seat, so take the seats in order of arrival.
    var waiting = List.filled_by(seats.size, seat => seat)
    while waiting.find_min_by(seat => soonest[toured][seat]) is some(at) {
      seat = waiting.swap_remove(at)
      rested = soonest[toured][seat] + tour.rest_minutes
      if rested > tour.finish_by { break }
      fed = if (toured & lunch_bit) == 0 {
        lunch_ends(seats[seat], soonest[toured][seat], tour)
      } else {
        too_late
      }

      early = soonest[toured][seat] + tour.early_minutes
      for (done, time) in [(toured, rested), (toured | lunch_bit, fed)] {
        set_off(edit soonest, done, time, from_seats[seat])
        set_off(edit soonest, done, max(time, early), from_doors[seat])
      }
    }

    if (toured & lunch_bit) != 0
        and toured != lunch_bit
        and soonest[toured][seats.size] <= tour.finish_by {
      var total = 0
      for bit, interest in interests { total += ((toured >> (bit + 1)) & 1) * interest }
      most = max(most else 0, total)
    }
  }

  most
}

// Tries each of the stretches that repeats no stop, unless the day is over by `time`.
fn set_off(edit soonest: [List<Int>], toured: Int, time: Int, stretches: [Stretch]) {
  for stretch in stretches {
    if (stretch.toured & toured) == 0 and stretch.arrivals.get(time) is some(arrivals) {
      improve(edit soonest[toured | stretch.toured], arrivals)
    }
  }
}

fn lunch_ends(seat: Int, arrival: Int, tour: Tour) -> Int {
  lunch = tour.lunch else return too_late
  ends = max(arrival, lunch.from) + lunch.minutes
  if tour.places[seat].is_lunch_place and ends <= lunch.until { ends } else { too_late }
}

fn improve(edit times: [Int], others: [Int]) {
  for end, other in others { times[end] = min(times[end], other) }
}

// `arrivals[time][end]` is how soon a group that sets off at `time` or later can get to that end,
// having toured these stops with no rest.
type Stretch { toured: Int, arrivals: List<List<Int>> }

type Town {
  tour: read Tour,
  walks: List<List<Int>>,  // The minutes from any place to any other.
  bits: List<Int>,         // For each place, its bit in a set of stops, or 0 if it isn't a stop.
  ends: List<Int>,         // Where a stretch can end: the seats, and then the finish.
}

fn Town.new(tour: Tour) -> Town {
  count = tour.places.size
  var walks = List.filled_by(count, from => {
    List.filled_by(count, to => if from == to {
      0
    } else {
      tour.walks.get((from, to)) else too_late
    })
  })

  for via in 0..count {
    for from in 0..count {
      for to in 0..count {
        walks[from][to] = min(walks[from][to], walks[from][via] + walks[via][to])
      }
    }
  }

  var bits = List.filled(count, 0)
  for bit, (place, _) in tour.stops() { bits[place] = 2 << bit }
  Town { tour, walks, bits, ends: tour.seats().map(seat => Int(seat)) + [tour.finish] }
}

// The stretches that begin at `origin`, at any minute up to `latest`. `is_early` is whether the
// group has been there for `early_minutes` already.
fn Town.stretches_from(self, origin: Int, latest: Int, is_early: Bool = false) -> List<Stretch> {
  var arrivals = Map<Int, List<List<Int>>>()
  for begins in @tour.start_time..=latest {
    deadline = min(begins + @tour.max_between_rests, @tour.finish_by)

    // How soon each set of stops can be done, by the last of them. Smaller sets come first.
    var soonest = Map.of_pairs([((origin, 0), begins)]), pending = Deque<(Int, Int)>()
    pending.push_back((origin, 0))
    while pending.pop_front() is some((here, toured)) {
      now = soonest[(here, toured)]
      edit by_time = arrivals.get_or_insert_by(toured, () => {
        List.filled(latest + 1, List.filled(@ends.size, too_late))
      })

      for end, place in @ends {
        arrival = now + @walks[here][place]
        if arrival <= deadline { by_time[begins][end] = min(by_time[begins][end], arrival) }
      }

      for next, place in @tour.places {
        stop = place.stop else continue
        at_door = now + @walks[here][next]
        has_waited = is_early and toured == 0 and next == origin
        ready = if has_waited { at_door } else { at_door + @tour.early_minutes }
        entry = if stop.slots.is_empty() { at_door } else { first_from(stop.slots, ready) }
        done = entry + stop.visit_minutes
        if (toured & @bits[next]) != 0 or done > deadline { continue }

        state = (next, toured | @bits[next])
        if not soonest.has(state) { pending.push_back(state) }
        soonest[state] = min(soonest.get(state) else done, done)
      }
    }
  }

  for _, edit by_time in arrivals {
    for time in reverse 0..latest { improve(edit by_time[time], by_time[time + 1]) }
  }

  arrivals.map((toured, by_time) => Stretch { toured, arrivals: by_time })
}

fn first_from(slots: [Time], time: Int) -> Int {
  if slots.first_where(slot => slot >= time) is some(slot) { slot } else { too_late }
}
