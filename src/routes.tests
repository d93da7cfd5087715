import ./sample { bench, corner, street }

test "a route goes through other places when that's quicker" {
  var tour = street([corner(), corner(), bench()])
  tour.walks[(0, 2)] = 21
  tour.walks[(2, 0)] = 20
  routes = Routes(tour)
  expect routes.minutes(0, 2) == 20 and routes.places(0, 2) == [0, 1, 2]
  expect routes.minutes(2, 0) == 20 and routes.places(2, 0) == [2, 0]
  expect routes.minutes(0, 0) == 0 and routes.places(0, 0) == [0]
}

test "there's no route to a place that no walk leads to" {
  var tour = street([corner(), corner()])
  tour.places.push(bench())
  routes = Routes(tour)
  expect routes.minutes(0, 2) is none and routes.places(0, 2) is none
  expect routes.minutes(2, 0) is none
}
