// Each change of a lamp's state in a round, as its tick, the lamp's column and row, and the state.
fn changes(square: Square) -> List<(Int, Int, Int, State)> {
  var found = List<(Int, Int, Int, State)>()
  for clock in 0..=3600 {
    for lamp in square.lamps() {
      before = if clock == 0 { State.lit } else { state(lamp, square, clock - 1) }
      now = state(lamp, square, clock)
      if now != before { found.push((clock, lamp.x, lamp.y, now)) }
    }
  }

  found
}

test "the Canal's lamps go out in turn, every 20 seconds up to 160, after a warning" {
  outages = [
    (400, 11, 3),
    (800, 28, 3),
    (1200, 28, 16),
    (1600, 11, 16),
    (2000, 11, 3),
    (2400, 28, 3),
    (2800, 28, 16),
    (3200, 11, 16),
  ]

  expect changes(:canal) == outages.flat_map(((tick, x, y)) => {
    [(tick - 30, x, y, State.failing), (tick, x, y, State.out), (tick + 100, x, y, State.lit)]
  })
}

test "no lamp fails in the other squares" { expect changes(each(:fountain, :market)).is_empty() }
