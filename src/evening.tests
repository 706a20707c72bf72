import ./staging

test "totals add up over three squares, and whoever has the least is it next" {
  set_time_limit(120s)
  var evening = Evening.new()
  expect evening.next_square() == :fountain and evening.next_chaser() is none

  evening.add(staging.finished(:fountain, :bo, [20, 30, 40, 70, 20]))
  expect evening.next_square() == :market and evening.next_chaser() == :player

  evening.add(staging.finished(:market, :player, [50, 10, 40, 30, 50]))
  expect evening.next_square() == :canal and evening.next_chaser() == :bo
  expect evening.standings() == [:bo, :player, :vi, :jo, :al] and not evening.is_over()

  evening.add(staging.finished(:canal, :bo, [15, 45, 60, 10, 50]))
  expect Name.all.map(name => evening.total(name)) == [1700, 1700, 2800, 2200, 2400]
  expect evening.is_over() and evening.leaders() == [:player, :bo]
}
