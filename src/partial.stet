// A partial plan, and the moves that it's made of. rest.stet and visit.stet find the ways to extend
// one.
part proofs/partial

import ./group { Group }
import ./routes { Routes }
import ./schedule { Action, Move }
import ./tour { PlaceId, Time, Tour }

// A plan so far. Plans that begin alike share that beginning.
pub type Partial {
  pub readonly place: PlaceId,
  pub readonly group: Group,
  came_by: (Frozen<Partial>, Action)?,
}

pub fn Partial.at_start(tour: Tour) -> Partial {
  Partial { place: tour.start, group: Group.at_start(tour), came_by: none }
}

// The plan that makes one more move than `earlier`, which leaves the group like this.
pub fn Partial.following(take earlier: Frozen<Partial>, move: Move, group: Group) -> Partial {
  Partial { place: move.place, group, came_by: (earlier, move.action) }
}

// The group on reaching `goal`, if it can walk there without a rest.
pub fn Partial.walk_to(self, goal: PlaceId, tour: Tour, routes: Routes) -> Group? {
  claim result == @arrival_at(goal, tour, routes)

  @group.after(try routes.minutes(@place, goal), tour)
}

// The moves that have the group here `delay` minutes after its time, which it can linger for.
//
// A timed entry is recorded at the soonest of the slots that it stands for, so the one that's taken
// depends on what follows. Say that a plan gets up from a rest at 9:20, for a Gallery that admits
// at 9:30 and every ten minutes after. The next plan goes on to a Tower at 11:05, and to get in it
// was last fresh at 10:20. So the group lingers for an hour, and the Gallery is put off to 10:30.
pub fn Partial.moves(self, delay: Int = 0) -> List<Move> {
  (earlier, action) = @came_by else return []

  // A rest in this move takes up the delay. Otherwise, the two plans have the same last rest.
  lingering = if action.includes_rest() {
    0
  } else {
    @group.fresh_at() + delay - earlier.group.fresh_at()
  }

  delayed: Action = if action is :visit_at(slot, pastime) {
    :visit_at(slot + delay, pastime)
  } else {
    action
  }

  earlier.moves(lingering) + [Move { place: @place, action: delayed }]
}
