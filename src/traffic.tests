test "a beam sweeps in and out again, and never appears from nowhere" {
  car = Car { sets_off_at: 10, is_on_top_road: each(true, false) }
  lit = List
    .filled_by(journey_ticks + 20, clock => clock)
    .filter_map(clock => car.headlights(clock))
    .map(beam => { square.cells.count(cell => beam.shines_on(cell, :fountain)) })

  expect lit.size == journey_ticks and lit.first() == 0 and lit.last() == 0
  expect lit.any(cells => cells > 150)
}

test "cars come one at a time, all through a round" (seed: u64) {
  var rng = random.new(seed)
  cars = timetable(3600, edit rng)
  expect 9 <= cars.size <= 17
  for i in 1..cars.size { expect cars[i - 1].headlights(cars[i].sets_off_at) is none }
}

test "a car drives ten cells a second, and both roads are used" {
  car = Car { sets_off_at: 0, is_on_top_road: each(true, false) }
  expect car.headlights(48)?.x == if car.is_on_top_road { 39 } else { 0 }
  expect car.headlights(68)?.x == if car.is_on_top_road { 29 } else { 10 }

  var rng = random.new(1)
  cars = timetable(3600, edit rng)
  expect 0 < cars.count(passing => passing.is_on_top_road) < cars.size
}
