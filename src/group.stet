// The group's state partway through a plan. Each change returns none if it would take the group
// past its limit or past the finish time.
import ./run { Gap, remainders_add_up }
import ./tour { Minutes, Place, Time, Tour }

pub data Group {
  time: Time,
  strain: Minutes,  // The minutes since the last rest.
  // By lingering over that rest, the group can also be here every `gap` minutes until `latest`,
  // with no more strain. Any time will do at first, but each timed entry since has to be at a slot.
  latest: Time,
  gap: Gap = 1,
  needs_lunch: Bool = false,
} where time <= latest

pub fn Group.at_start(tour: Tour) -> Group {
  time = tour.start_time
  Group { time, strain: 0, latest: time, needs_lunch: tour.lunch is not none }
}

// The group as it gets up from a rest that can end at this time.
pub fn Group.rested(time: Int, needs_lunch: Bool, tour: Tour) -> Group? {
  if time > tour.finish_by { return none }
  Group { time, strain: 0, latest: tour.finish_by, needs_lunch }
}

// When its last rest ended, or else when it met.
pub fn Group.fresh_at(self) -> Int { @time - @strain }

// The group after it has walked, toured or stood for this long.
pub fn Group.after(self, minutes: Size, tour: Tour) -> Group? {
  time = @time + minutes
  strain = @strain + minutes
  if time > tour.finish_by or strain > tour.max_between_rests { return none }
  Group { ..self, time, strain, latest: min(@latest + minutes, tour.finish_by) }
}

pub fn Group.after_rest(self, tour: Tour) -> Group? {
  Group.rested(@time + tour.rest_minutes, @needs_lunch, tour)
}

// The group after it has sat down at once, waited for the lunch hours if it's early, and eaten.
pub fn Group.after_lunch(self, tour: Tour) -> Group? {
  lunch = try tour.lunch
  time = lunch.begins(@time) + lunch.minutes
  if time > lunch.until { none } else { Group.rested(time, needs_lunch: false, tour: tour) }
}

// What a group does at the door while it's early for a timed entry. If it needn't be early, it
// stands, since any rest there is then a move of its own.
pub type Pastime = stand | rest | lunch

// The group once it has been at `door` for `early_minutes`, and has finished any rest or lunch.
pub fn Group.after_being_early(self, pastime: Pastime, door: Place, tour: Tour) -> Group? {
  rested = match pastime {
    :stand => return @after(tour.early_minutes, tour)
    :rest if door.has_seating => try @after_rest(tour)
    :lunch if door.has_seating and door.is_lunch_place => try @after_lunch(tour)
    else => return none
  }

  Group.rested(max(rested.time, @time + tour.early_minutes), rested.needs_lunch, tour)
}

// How long the group has to stand here until `time`, if it has lingered as long as it can.
pub fn Group.standing_until(self, time: Time) -> Int {
  max(time - @latest, if @gap == 1 { 0 } else { (time - @time) % @gap })
}

// The group as it's admitted at `slot`, having lingered over its last rest and then stood in line.
pub fn Group.at_slot(self, slot: Time, tour: Tour) -> Group? {
  if slot < @time or slot > tour.finish_by { return none }
  strain = @strain + @standing_until(slot)
  if strain > tour.max_between_rests { return none }
  Group { time: slot, strain, latest: slot, needs_lunch: @needs_lunch }
}

// As `at_slot`, where there's another slot every `gap` minutes until `last`. That's a multiple of
// the group's own gap, so it would stand as long for each one that it can linger for.
pub fn Group.at_slots(self, slot: Time, gap: Int, last: Time, tour: Tour) -> Group? {
  admitted = try @at_slot(slot, tour)
  spare = min(last, @latest + @standing_until(slot)) - slot
  if spare < gap { return admitted }
  Group { ..admitted, latest: min(slot + spare.round_down(gap), tour.finish_by), gap }
}

// Whether this group can do all that `other` can, from the same place. Being earlier and fresher
// isn't enough, since it may have to stand until a time that the other can linger for.
pub fn Group.is_as_good_as(self, other: Group) -> Bool {
  if @time > other.time or (@needs_lunch and not other.needs_lunch) { return false }
  spare = other.strain - @strain
  if spare < 0 or other.latest - @latest > spare { return false }
  if @gap - 1 <= spare { return true }

  // It stands this long for the other's first time, and for the rest too if they keep in step.
  standing = (other.time - @time) % @gap
  standing + (other.latest - other.time) <= spare or (standing <= spare and other.gap % @gap == 0)
}

// The search drops a group when it has one that's as good. This is why that loses no plan: whatever
// the dropped one could do next, the kept one can do too, and is still as good afterward.
pub proof fn keeps_its_lead(kept: Group, dropped: Group, tour: Tour, minutes: Size, slot: Time) {
  require kept.is_as_good_as(dropped)

  claim stays_ahead(kept.after(minutes, tour), dropped.after(minutes, tour))
  claim stays_ahead(kept.after_rest(tour), dropped.after_rest(tour))
  claim stays_ahead(kept.after_lunch(tour), dropped.after_lunch(tour))
  claim stays_ahead(kept.at_slot(slot, tour), dropped.at_slot(slot, tour))
  claim every door in tour.places {
    every pastime: Pastime {
      stays_ahead(
        kept.after_being_early(pastime, door, tour),
        dropped.after_being_early(pastime, door, tour),
      )
    }
  }

  if dropped.time <= slot { stands_no_longer(kept, dropped, slot) }
}

// Whatever the time, a group that's as good is no more tired once it has stood until then.
pub proof fn stands_no_longer(kept: Group, dropped: Group, time: Time) {
  require kept.is_as_good_as(dropped), dropped.time <= time

  claim kept.strain + kept.standing_until(time) <= dropped.strain + dropped.standing_until(time)

  remainders_add_up(dropped.time - kept.time, time - dropped.time, kept.gap, dropped.gap)
}

pub proof fn passes_on_its_lead(first: Group, second: Group, third: Group) {
  require first.is_as_good_as(second), second.is_as_good_as(third)

  claim first.is_as_good_as(third)

  remainders_add_up(second.time - first.time, third.time - second.time, first.gap, second.gap)
}

// Whether this group is as early and as fresh as `other`, and has had lunch if that one has.
pub spec fn Group.is_no_worse_off(self, other: Group) -> Bool {
  @time <= other.time and @strain <= other.strain and (other.needs_lunch or not @needs_lunch)
}

spec fn stays_ahead(kept: Group?, dropped: Group?) -> Bool {
  if dropped is some(behind) {
    kept is some(ahead) and ahead.time <= behind.time and ahead.is_as_good_as(behind)
  } else {
    true
  }
}
