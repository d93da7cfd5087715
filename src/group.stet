// The group's state partway through a plan. Each change returns none if it would take the group
// past its limit or past the finish time.
import ./tour { Minutes, Place, Time, Tour }

pub data Group {
  time: Time,
  strain: Minutes,  // The minutes since the last rest.
  // True if no timed entry has come since the last rest. That rest can then still be made longer,
  // so the group can be here at any later time with no more strain.
  can_linger: Bool,
  needs_lunch: Bool = false,
}

pub fn Group.at_start(tour: Tour) -> Group {
  Group { time: tour.start_time, strain: 0, can_linger: false, needs_lunch: tour.lunch is not none }
}

// The group after it has walked, toured or stood for this long.
pub fn Group.after(self, minutes: Size, tour: Tour) -> Group? {
  time = @time + minutes
  strain = @strain + minutes
  if time > tour.finish_by or strain > tour.max_between_rests { return none }
  Group { ..self, time, strain }
}

pub fn Group.after_rest(self, tour: Tour) -> Group? {
  time = @time + tour.rest_minutes
  if time > tour.finish_by { return none }
  Group { ..self, time, strain: 0, can_linger: true }
}

// The group after it has sat down at once, waited for the lunch hours if it's early, and eaten.
pub fn Group.after_lunch(self, tour: Tour) -> Group? {
  lunch = try tour.lunch
  time = lunch.begins(@time) + lunch.minutes
  if time > lunch.until or time > tour.finish_by { return none }
  Group { time, strain: 0, can_linger: true, needs_lunch: false }
}

// What a group does at the door while it's early for a timed entry.
pub type Pastime = stand | rest | lunch

// The group once it has been at `door` for `early_minutes`, and has finished any rest or lunch.
pub fn Group.after_being_early(self, pastime: Pastime, door: Place, tour: Tour) -> Group? {
  rested = match pastime {
    :stand => return @after(tour.early_minutes, tour)
    :rest if door.has_seating => try @after_rest(tour)
    :lunch if door.has_seating and door.is_lunch_place => try @after_lunch(tour)
    else => return none
  }

  time = max(rested.time, @time + tour.early_minutes)
  if time > tour.finish_by { return none }
  Group { ..rested, time }
}

// The group as it's admitted at `slot`, having lingered over its last rest or else stood in line.
pub fn Group.at_slot(self, slot: Time, tour: Tour) -> Group? {
  strain = if @can_linger { @strain } else { @strain + slot - @time }
  if slot < @time or slot > tour.finish_by or strain > tour.max_between_rests { return none }
  Group { ..self, time: slot, strain, can_linger: false }
}

// Whether this group can do all that `other` can, from the same place. Being earlier and fresher
// isn't enough, since a group that can't linger may have to stand for the time that it's ahead.
pub fn Group.is_as_good_as(self, other: Group) -> Bool {
  if @time > other.time or (@needs_lunch and not other.needs_lunch) { return false }
  if @can_linger { return @strain <= other.strain }
  not other.can_linger and @strain + (other.time - @time) <= other.strain
}

// The search drops a group when it has one that's as good. This is why that loses no plan: whatever
// the dropped one could do next, the kept one can do too, and is still as good afterward.
pub proof fn keeps_its_lead(kept: Group, dropped: Group, tour: Tour, minutes: Size, slot: Time) {
  require kept.is_as_good_as(dropped)

  claim stays_ahead(kept.after(minutes, tour), dropped.after(minutes, tour))
  claim stays_ahead(kept.after_rest(tour), dropped.after_rest(tour))
  claim stays_ahead(kept.after_lunch(tour), dropped.after_lunch(tour))
  claim stays_ahead(kept.at_slot(slot, tour), dropped.at_slot(slot, tour))
  claim every door in tour.places {
    every pastime: Pastime {
      stays_ahead(
        kept.after_being_early(pastime, door, tour),
        dropped.after_being_early(pastime, door, tour),
      )
    }
  }
}

// Whether this group is as early and as fresh as `other`, and has had lunch if that one has.
pub spec fn Group.is_no_worse_off(self, other: Group) -> Bool {
  @time <= other.time and @strain <= other.strain and (other.needs_lunch or not @needs_lunch)
}

spec fn stays_ahead(kept: Group?, dropped: Group?) -> Bool {
  if dropped is some(behind) {
    kept is some(ahead) and ahead.time <= behind.time and ahead.is_as_good_as(behind)
  } else {
    true
  }
}
