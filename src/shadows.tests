import ./staging { in_shade }

// The other children are in the shade.
fn shadows_of(player: Cell, bo: Cell = in_shade, chaser: Name = :vi) -> Shadows {
  var children = [Child.new(in_shade); child.count]
  children[0] = Child.new(player)
  children[1] = Child.new(bo)
  cast(children, light.streetlamps(:fountain), :fountain, chaser)
}

fn owner_at(shadows: Shadows, x: square.Column, y: square.Row) -> Name? {
  shadows.at(Cell { x, y })?.owner
}

test "each lamp casts its own shadow" {
  shadows = shadows_of(Cell { x: 20, y: 5 })
  expect shadows.at(Cell { x: 25, y: 5 }) == Shadow { owner: :player, to_tip: 0 }
  expect shadows.at(Cell { x: 15, y: 5 }) == Shadow { owner: :player, to_tip: 0 }
  expect shadows.at(Cell { x: 16, y: 0 }) == Shadow { owner: :player, to_tip: 0 }
  expect shadows.at(Cell { x: 20, y: 5 }) == Shadow { owner: :player, to_tip: 5 }
  expect square.cells.count(cell => shadows.at(cell) is not none) == 16
}

test "a child in the shade has no shadow, and any other has one underfoot" {
  for feet in square.cells.filter(cell => cell.is_open(:fountain)) {
    shadows = shadows_of(feet)
    if light.is_shade(feet, :fountain) {
      expect square.cells.all(cell => shadows.at(cell) is none)
    } else {
      expect shadows.at(feet)?.owner == :player
    }
  }
}

test "where two shadows overlap, the nearer child's shows" {
  shadows = shadows_of(Cell { x: 19, y: 5 }, Cell { x: 22, y: 5 })
  expect owner_at(shadows, 20, 5) == :player and owner_at(shadows, 21, 5) == :bo
}

test "the chaser's shadow never hides another" {
  expect owner_at(shadows_of(Cell { x: 19, y: 5 }, Cell { x: 22, y: 5 }, :bo), 22, 5) == :player
}

test "of two children on one cell, it isn't always the player whose shadow shows" {
  together = [Child.new(Cell { x: 20, y: 5 }); child.count]
  owners = Name.all.filter_map(
    chaser => owner_at(cast(together, light.streetlamps(:fountain), :fountain, chaser), 25, 5)
  )
  expect owners == [:bo, :jo, :al, :vi, :player]
}

test "every kind of light throws every child's shadow, whoever is it" {
  (name, chaser) = (each(Name.all), each(Name.all))
  (source, feet, tip) = each(
    (light.streetlamps(:fountain)[0], Cell { x: 20, y: 5 }, Cell { x: 25, y: 5 }),
    (
      Light { x: 10, y: 20, kind: :headlights, facing: :right },
      Cell { x: 20, y: 18 },
      Cell { x: 30, y: 16 },
    ),
    (Light { x: 34, y: 14, kind: :kiosk }, Cell { x: 34, y: 10 }, Cell { x: 34, y: 8 }),
  )

  var children = [Child.new(in_shade); child.count]
  children[Int(name)] = Child.new(feet)
  shadows = cast(children, [source], :fountain, chaser)
  expect shadows.at(feet)?.owner == name and shadows.at(tip) == Shadow { owner: name, to_tip: 0 }
}
