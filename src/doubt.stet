// Slots that may be afternoon times written on the 12-hour clock, as 2:30 is for 14:30.
import ./tour { Stop, Time, Tour }

pub const half_day = 12 * 60

pub fn doubtful_slots(tour: Tour, stop: Stop) -> List<Time> {
  // These are all of the stop's doubtful slots and no others, earliest first.
  claim every time: Time {
    result.has(time) == (stop.slots.has(time) and is_doubtful(tour, time))
  }

  claim result.is_sorted()

  // The guide is never told that we're ignoring a slot which a plan could use.
  claim every slot in result { not (tour.start_time <= slot <= tour.finish_by) }

  stop.slots.filter(slot => {
    1 * 60 <= slot < 8 * 60 and slot < tour.start_time <= slot + half_day <= tour.finish_by
  })
}

// The rule in README.md.
pub spec fn is_doubtful(tour: Tour, slot: Time) -> Bool {
  hour = slot / 60
  afternoon = (hour + 12) * 60 + slot % 60
  1 <= hour <= 7 and slot < tour.start_time and tour.start_time <= afternoon <= tour.finish_by
}
