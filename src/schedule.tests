import ./sample { bench, cafe, corner, sight, street, with_lunch, with_seats }

fn timetable(moves: [Move], tour: Tour) -> Text {
  steps = steps_for(moves, tour, Routes(tour))
  steps.map(step => "{step.begins}-{step.ends} {step.activity.name} {step.place}").join(", ")
}

test "a walk has a step for each place on its way" {
  tour = street([corner(), corner(), sight(1, 5), corner()])
  expect timetable([Move { place: 2, action: :visit }], tour)
    == "0-10 walk 1, 10-20 walk 2, 20-25 visit 2, 25-35 walk 3"
}

test "with no rest before it, the group stands in line for a slot" {
  tour = street([corner(), sight(1, 5, [10, 25])])
  expect timetable([Move { place: 1, action: :visit_at(10, :stand) }], tour)
    == "0-10 walk 1, 10-15 visit 1"
  expect timetable([Move { place: 1, action: :visit_at(25, :stand) }], tour)
    == "0-10 walk 1, 10-25 wait 1, 25-30 visit 1"
}

test "spare time goes to the last rest, but never moves an earlier timed entry" {
  tour = street([bench(), sight(1, 5), sight(1, 5, [60]), sight(1, 5, [80])])
  moves = [
    Move { place: 0, action: :rest },
    Move { place: 1, action: :visit },
    Move { place: 2, action: :visit_at(60, :stand) },
    Move { place: 3, action: :visit_at(80, :stand) },
  ]
  expect timetable(moves, tour)
    == "0-35 wait 0, 35-45 walk 1, 45-50 visit 1, 50-60 walk 2, 60-65 visit 2, 65-75 walk 3, "
      + "75-80 wait 3, 80-85 visit 3"
}

test "lunch is one wait, which begins on arrival and takes any spare time before a slot" {
  tour = with_lunch(street([bench(), cafe(), sight(1, 5, [100])]), 20, from: 40, until: 60)
  lunch = Move { place: 1, action: :lunch }
  expect timetable([lunch], tour) == "0-10 walk 1, 10-60 wait 1, 60-70 walk 2"

  moves = [
    Move { place: 0, action: :rest },
    lunch,
    Move { place: 2, action: :visit_at(100, :stand) },
  ]
  expect timetable(moves, tour)
    == "0-10 wait 0, 10-20 walk 1, 20-90 wait 1, 90-100 walk 2, 100-105 visit 2"
}

test "spare time goes to the door first, and what's left to the last rest or else the door" {
  tour = Tour { ..street([bench(), sight(1, 5, [60]), sight(1, 5, [90])]), early_minutes: 4 }
  moves = [
    Move { place: 0, action: :rest },
    Move { place: 1, action: :visit_at(60, :stand) },
    Move { place: 2, action: :visit_at(90, :stand) },
  ]
  expect timetable(moves, tour)
    == "0-46 wait 0, 46-56 walk 1, 56-60 wait 1, 60-65 visit 1, 65-75 walk 2, 75-90 wait 2, "
      + "90-95 visit 2"
}

test "a door with seating takes all of the spare time, once that makes a rest" {
  tour = Tour { ..street([bench(), with_seats(sight(1, 5, [29, 30]))]), early_minutes: 4 }
  rest = Move { place: 0, action: :rest }
  expect timetable([rest, Move { place: 1, action: :visit_at(29, :stand) }], tour)
    == "0-15 wait 0, 15-25 walk 1, 25-29 wait 1, 29-34 visit 1"
  expect timetable([rest, Move { place: 1, action: :visit_at(30, each(:stand, :rest)) }], tour)
    == "0-10 wait 0, 10-20 walk 1, 20-30 wait 1, 30-35 visit 1"
}

test "it doesn't on a day when the group needn't be early" {
  tour = street([bench(), with_seats(sight(1, 5, [30]))])
  moves = [Move { place: 0, action: :rest }, Move { place: 1, action: :visit_at(30, :stand) }]
  expect timetable(moves, tour) == "0-20 wait 0, 20-30 walk 1, 30-35 visit 1"
}
