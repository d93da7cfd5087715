// Where a partial plan's group can get to, in the terms that the claims use.
part of partial

pub spec fn Partial.arrival_at(self, goal: PlaceId, tour: Tour, routes: Routes) -> Group? {
  @group.after(try routes.distance(@place, goal), tour)
}

// Whether the group can be at `goal` at just this time with no more than this strain, and no rest.
pub spec fn Partial.can_be_at(
  self,
  goal: PlaceId,
  time: Time,
  strain: Int,
  routes: Routes,
) -> Bool {
  routes.distance(@place, goal) is some(walk)
    and @group.time + walk <= time
    and @group.strain + walk + @group.standing_until(time - walk) <= strain
}
