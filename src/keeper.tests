fn wait(edit keeper: Keeper, ticks: Int, has_loiterer: Bool) {
  for _ in 0..ticks { keeper.tick(has_loiterer) }
}

test "three seconds of loitering bring a warning, and then light until the children have gone" {
  var keeper = Keeper.new(Square.fountain.kiosks()[0])
  wait(edit keeper, 500, false)
  wait(edit keeper, 59, true)
  expect keeper.mood is :watching(_)
  wait(edit keeper, 30, true)
  expect keeper.mood is :warning(_) and keeper.light() is none
  wait(edit keeper, each(1, 500), true)
  wait(edit keeper, 59, false)
  expect keeper.light() is not none
  wait(edit keeper, 1, false)
  expect keeper.light() is none
}

test "stepping out for a moment doesn't start the wait again" {
  var keeper = Keeper.new(Square.fountain.kiosks()[0])
  wait(edit keeper, 50, true)
  wait(edit keeper, 6, false)
  wait(edit keeper, 16, true)
  expect keeper.mood is :warning(_)
}

test "there's no shade that a keeper can't light" {
  for cell in square.cells_where(
    cell => cell.is_open(:fountain) and light.is_shade(cell, :fountain)
  ) {
    expect Square.fountain.kiosks().any(kiosk => Keeper.new(kiosk).minds(cell, :fountain))
  }
}
