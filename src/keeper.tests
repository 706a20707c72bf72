fn wait(edit keeper: Keeper, ticks: Int, has_loiterer: Bool) {
  for _ in 0..ticks { keeper.tick(has_loiterer) }
}

test "three seconds of loitering bring a warning, and then light until the children have gone" {
  var keeper = Keeper.new(Square.fountain.kiosks()[0])
  wait(edit keeper, 500, false)
  wait(edit keeper, 59, true)
  expect keeper.mood is :watching(_)
  wait(edit keeper, 30, true)
  expect keeper.mood is :warning(_) and keeper.light() is none
  wait(edit keeper, each(1, 500), true)
  wait(edit keeper, 59, false)
  expect keeper.light() is not none
  wait(edit keeper, 1, false)
  expect keeper.light() is none
}

test "stepping out for a moment doesn't start the wait again" {
  var keeper = Keeper.new(Square.fountain.kiosks()[0])
  wait(edit keeper, 50, true)
  wait(edit keeper, 6, false)
  wait(edit keeper, 16, true)
  expect keeper.mood is :warning(_)
}

test "there's no shade that a keeper can't light" {
  place = each(Square.all)
  for cell in square.cells_where(cell => cell.is_open(place) and light.is_shade(cell, place)) {
    expect place.kiosks().any(kiosk => Keeper.new(kiosk).minds(cell, place))
  }
}

// Otherwise a child could step to and fro in the dark, and never use up either keeper's patience.
test "no step leads from one keeper's shade into another's" {
  place = each(Square.all)
  for keeper in place.kiosks().map(kiosk => Keeper.new(kiosk)) {
    for cell in square.cells_where(cell => cell.is_open(place) and keeper.minds(cell, place)) {
      for next in square.Direction.all.filter_map(direction => cell.step(direction, place)) {
        expect keeper.minds(next, place) == light.is_shade(next, place)
      }
    }
  }
}
