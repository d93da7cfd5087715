import ./group { Pastime }
import ./sample { bench, street }

test "a slot is put off by as long as a later move lingers, unless that move has a rest" {
  (pastime, gallery_slot) = each((Pastime.stand, 630), (Pastime.rest, 570))
  plans = [
    (Action.rest, Group { time: 555, strain: 0, latest: 685 }),
    (Action.visit_at(570, :stand), Group { time: 590, strain: 30, latest: 680, gap: 10 }),
    (Action.visit_at(665, pastime), Group { time: 685, strain: 65, latest: 685 }),
  ]

  var plan = Partial.at_start(street([bench()]))
  for place, (action, group) in plans {
    plan = Partial.following(Frozen.of(plan), Move { place, action }, group)
  }

  expect plan.moves().map(move => move.action)
    == [:rest, :visit_at(gallery_slot, :stand), :visit_at(665, pastime)]
}
