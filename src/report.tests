import ./sample { corner, sight, street }

test "the guide is told that a better plan may exist just when the search was cut short" {
  found = search.plan(street([corner(), sight(1, 5)]), () => false).best
  ending = each(Ending.all)
  text = describe(Outcome { best: each(found, none), ending })
  expect (text.contains("cut short") and text.contains("may exist")) == (ending != :complete)
  expect (text.contains("No plan has more") or text.contains("Nothing fits"))
    == (ending == :complete)
}
