const lamp = Light { x: 11, y: 5, kind: :streetlamp }

fn shadow_of(x: square.Column, y: square.Row, is_ducking: Bool = false) -> List<(Int, Int)> {
  lamp.shadow(Cell { x, y }, is_ducking, :fountain).map(cell => (Int(cell.x), Int(cell.y)))
}

test "a shadow swings round as a child passes a lamp" {
  expect shadow_of(9, 7) == [(9, 7), (8, 8)]
  expect shadow_of(11, 7) == [(11, 7), (11, 8)]
  expect shadow_of(13, 7) == [(13, 7), (14, 8)]
  expect shadow_of(17, 8) == [(17, 8), (18, 9), (19, 9), (20, 10)]
}

test "a shadow stretches with distance, until the lamp is out of reach" {
  expect [12, 15, 19, 24, 25].map(x => shadow_of(x, 5).size) == [2, 3, 5, 8, 0]
}

test "ducking shortens a shadow" {
  expect [12, 15, 19, 24, 25].map(x => shadow_of(x, 5, true).size) == [1, 1, 2, 3, 0]
}

test "a shadow stops at a kiosk and at the edge" {
  expect shadow_of(7, 5) == [(7, 5)]
  expect shadow_of(11, 1) == [(11, 1), (11, 0)]
}

test "a kiosk hides just the cells whose ray, followed in small steps, goes through it" {
  place = each(Square.all)
  for light in streetlamps(place) {
    for cell in square.cells {
      var is_blocked = false
      for step in 0..=400 {
        x = F64(light.x) + F64((cell.x - light.x) * step) / 400
        y = F64(light.y) + F64((cell.y - light.y) * step) / 400
        for kiosk in place.kiosks() {
          if F64(kiosk.left) - 0.5 < x < F64(kiosk.right) + 0.5
              and F64(kiosk.top) - 0.5 < y < F64(kiosk.bottom) + 0.5 {
            is_blocked = true
          }
        }
      }

      if light.distance_squared(cell) <= 13 * 13 {
        expect light.shines_on(cell, place) == not is_blocked
      }
    }
  }
}

test "all of the shade is behind a kiosk, and there's room in it for every child" {
  place = each(Square.all)
  shade = square.cells.filter(cell => cell.is_open(place) and is_shade(cell, place))
  expect shade.size >= 20
  for cell in shade {
    expect streetlamps(place)
      .any(light => light.distance_squared(cell) <= 13 * 13 and light.is_hidden_from(cell, place))
  }
}

test "headlights only shine ahead, and throw a longer shadow than a lamp does" {
  beam = Light { x: 10, y: 20, kind: :headlights, facing: :right }
  expect not beam.shines_on(each(Cell { x: 5, y: 19 }, Cell { x: 14, y: 15 }), :fountain)
  expect beam.shines_on(Cell { x: 15, y: 15 }, :fountain)
  expect beam.shadow(Cell { x: 20, y: 18 }, false, :fountain).last() == Cell { x: 30, y: 16 }
  expect beam.shadow(Cell { x: 20, y: 18 }, true, :fountain).size == 4
}

// Every lamp and kiosk bulb, and headlights all along both roads.
fn lights_of_a_round(place: Square) -> List<Light> {
  bulbs: List<(Coordinate, Coordinate)> = match place {
    :fountain => [(5, 4), (34, 14)]
    :market => [(7, 3), (30, 4), (9, 14), (32, 15)]
    :canal => [(4, 3), (35, 15)]
  }

  var all_lights = streetlamps(place) + bulbs.map(((x, y)) => Light { x, y, kind: :kiosk })
  for x in -24..=42 {
    all_lights.push(Light { x, y: 20, kind: :headlights, facing: :right })
    all_lights.push(Light { x: 39 - x, y: -1, kind: :headlights, facing: :left })
  }

  all_lights
}

// What follows is a plain model of the light. It uses floats, and none of the code's helpers.

// The part of a ray, as fractions of its length, that lies within some columns or some rows.
fn part_within(from: Int, to: Int, first: Int, last: Int) -> (F64, F64) {
  if from == to {
    return if first <= from <= last { (0, 1) } else { (1, 0) }
  }

  (a, b) = ((F64(first - from) - 0.5) / F64(to - from), (F64(last - from) + 0.5) / F64(to - from))
  (max(min(a, b), 0), min(max(a, b), 1))
}

fn plain_is_blocked(source: Light, cell: Cell, place: Square) -> Bool {
  place.kiosks().any(kiosk => {
    across = part_within(source.x, cell.x, kiosk.left, kiosk.right)
    down = part_within(source.y, cell.y, kiosk.top, kiosk.bottom)

    // A ray that starts inside comes from the kiosk's own bulb.
    0 < max(across.0, down.0) < min(across.1, down.1)
  })
}

fn plain_is_lit(source: Light, cell: Cell, place: Square) -> Bool {
  (across, down) = (F64(cell.x - source.x), F64(cell.y - source.y))
  reach: F64 = match source.kind {
    :streetlamp => 13
    :headlights => 24
    :kiosk => 8
  }

  is_in_beam = match source.facing {
    some(:right) => across >= down.abs()
    some(:left) => -across >= down.abs()
    else => true
  }

  (across * across + down * down).sqrt() <= reach
    and is_in_beam
    and not plain_is_blocked(source, cell, place)
}

fn plain_shadow(source: Light, feet: Cell, is_ducking: Bool, place: Square) -> List<Cell> {
  if not plain_is_lit(source, feet, place) { return [] }
  (across, down) = (F64(feet.x - source.x), F64(feet.y - source.y))
  distance = max(across.abs(), down.abs())
  length = match (source.kind, is_ducking) {
    (:headlights, true) => min(distance, 3)
    (:headlights, false) => min(distance, 10)
    (_, true) => (distance / 5).floor()
    (_, false) => (distance / 2).ceil()
  }

  var covered: List<Cell> = [feet]
  while F64(covered.size) <= length {
    x = (across * F64(covered.size) / distance).round().to_int() else panic("it's small")
    y = (down * F64(covered.size) / distance).round().to_int() else panic("it's small")
    cell = square.cell_at(feet.x + x, feet.y + y) else break
    if plain_is_blocked(source, cell, place) { break }
    covered.push(cell)
  }

  covered
}

test "every light of a round reaches the cells, and throws the shadows, that a plain model says" {
  set_time_limit(120s)
  place = each(Square.all)
  for source in lights_of_a_round(place) {
    for cell in square.cells {
      expect source.shines_on(cell, place) == plain_is_lit(source, cell, place)
      expect source.shadow(cell, false, place) == plain_shadow(source, cell, false, place)
      expect source.shadow(cell, true, place) == plain_shadow(source, cell, true, place)
    }
  }
}

test "a shadow is unbroken, leads away from its light, and never lies on a kiosk" {
  set_time_limit(120s)
  place = each(Square.all)
  paving = square.cells_where(cell => cell.is_open(place))
  for source in lights_of_a_round(place) {
    for feet in paving {
      covered = source.shadow(feet, false, place)
      for i in 1..covered.size {
        (near, far) = (covered[i - 1], covered[i])
        expect (far.x - near.x).abs() <= 1 and (far.y - near.y).abs() <= 1
        expect source.distance_squared(far) > source.distance_squared(near)
        expect far.ground(place) is not :kiosk
      }
    }
  }
}
