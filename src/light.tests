const lamp = Light { x: 11, y: 5, kind: :streetlamp }

fn shadow_of(x: square.Column, y: square.Row, is_ducking: Bool = false) -> List<(Int, Int)> {
  lamp.shadow(Cell { x, y }, is_ducking).map(cell => (Int(cell.x), Int(cell.y)))
}

test "a shadow swings round as a child passes a lamp" {
  expect shadow_of(9, 7) == [(9, 7), (8, 8)]
  expect shadow_of(11, 7) == [(11, 7), (11, 8)]
  expect shadow_of(13, 7) == [(13, 7), (14, 8)]
  expect shadow_of(17, 8) == [(17, 8), (18, 9), (19, 9), (20, 10)]
}

test "a shadow stretches with distance, until the lamp is out of reach" {
  expect [12, 15, 19, 24, 25].map(x => shadow_of(x, 5).size) == [2, 3, 5, 8, 0]
}

test "ducking shortens a shadow" {
  expect [12, 15, 19, 24, 25].map(x => shadow_of(x, 5, true).size) == [1, 1, 2, 3, 0]
}

test "a shadow stops at a kiosk and at the edge" {
  expect shadow_of(7, 5) == [(7, 5)]
  expect shadow_of(11, 1) == [(11, 1), (11, 0)]
}

test "a kiosk hides just the cells whose ray, followed in small steps, goes through it" {
  for light in streetlamps {
    for cell in square.cells {
      var is_blocked = false
      for step in 0..=400 {
        x = F64(light.x) + F64((cell.x - light.x) * step) / 400
        y = F64(light.y) + F64((cell.y - light.y) * step) / 400
        for kiosk in square.kiosks {
          if F64(kiosk.left) - 0.5 < x < F64(kiosk.right) + 0.5
              and F64(kiosk.top) - 0.5 < y < F64(kiosk.bottom) + 0.5 {
            is_blocked = true
          }
        }
      }

      if light.distance_squared(cell) <= 13 * 13 { expect light.shines_on(cell) == not is_blocked }
    }
  }
}

test "all of the shade is behind a kiosk, and there's room in it for every child" {
  shade = square.cells.filter(cell => cell.is_open() and is_shade(cell))
  expect shade.size >= 20
  for cell in shade {
    expect streetlamps.any(
      light => light.distance_squared(cell) <= 13 * 13 and light.is_hidden_from(cell)
    )
  }
}

test "headlights only shine ahead, and throw a longer shadow than a lamp does" {
  beam = Light { x: 10, y: 20, kind: :headlights, facing: :right }
  expect not beam.shines_on(each(Cell { x: 5, y: 19 }, Cell { x: 14, y: 15 }))
  expect beam.shines_on(Cell { x: 15, y: 15 })
  expect beam.shadow(Cell { x: 20, y: 18 }, false).last() == Cell { x: 30, y: 16 }
  expect beam.shadow(Cell { x: 20, y: 18 }, true).size == 4
}
