// What `cast` means for the children, and the terms that its loops are described in.
part of shadows

// A cell that a runner throws a shadow on always has one that the chaser can catch.
pub proof fn no_shadow_is_lost(
  children: [Child; child.count],
  lights: [Light],
  square: Square,
  chaser: Name,
  name: Name,
  cell: Cell,
) {
  require is_thrown_on(cell, children[Int(name)], lights, square)

  claim cast(children, lights, square, chaser).at(cell) is some(shadow)
    and (shadow.owner != chaser or name == chaser)
}

pub proof fn an_unlit_child_has_no_shadow(
  children: [Child; child.count],
  lights: [Light],
  square: Square,
  chaser: Name,
  name: Name,
) {
  require every source in lights { not source.shines_on(children[Int(name)].at, square) }

  claim every cell: Cell {
    cast(children, lights, square, chaser).at(cell)?.owner != name
  }
}

// This is about what shows on the ground, with every light and every other child's shadow there.
pub proof fn ducking_adds_no_cell(
  upright: [Child; child.count],
  ducked: [Child; child.count],
  lights: [Light],
  square: Square,
  chaser: Name,
  name: Name,
  cell: Cell,
) {
  require every other: Name { other == name or ducked[Int(other)] == upright[Int(other)] }
  require ducked[Int(name)].at == upright[Int(name)].at, not upright[Int(name)].is_ducking

  claim if cast(ducked, lights, square, chaser).at(cell)?.owner == name {
    cast(upright, lights, square, chaser).at(cell)?.owner == name
  }

  (low, high) = (cast(ducked, lights, square, chaser), cast(upright, lights, square, chaser))
  if low.at(cell)?.owner == name {
    // The child throws a shadow here when upright too, so whatever shows then is theirs or hides
    // it.
    prove every source in lights {
      if source.shadow(ducked[Int(name)].at, true, square).has(cell) {
        source.shadow(ducked[Int(name)].at, false, square).has(cell)
      }
    } by {
      // This is the same rule for one light, with nobody else about.
      light.ducking_only_shortens(source, ducked[Int(name)].at, square)
    }

    thrown_shows_or_is_hidden(high, upright, lights, square, chaser, name, cell)

    // A shadow that hid it would have hidden the ducked one as well.
    if high.at(cell) is some(top) and top.owner != name {
      only_thrown_shows(high, upright, lights, square, cell)
      thrown_shows_or_is_hidden(low, ducked, lights, square, chaser, top.owner, cell)
    }
  }
}

proof fn only_thrown_shows(
  shadows: Shadows,
  children: [Child; child.count],
  lights: [Light],
  square: Square,
  cell: Cell,
) {
  require are_real(shadows, children, lights, square)

  claim if shadows.at(cell) is some(top) {
    is_thrown_on(cell, children[Int(top.owner)], lights, square)
  }
}

proof fn thrown_shows_or_is_hidden(
  shadows: Shadows,
  children: [Child; child.count],
  lights: [Light],
  square: Square,
  chaser: Name,
  name: Name,
  cell: Cell,
) {
  require are_complete(shadows, children, lights, square, chaser)
  require is_thrown_on(cell, children[Int(name)], lights, square)

  claim shadows.at(cell) is some(top)
    and (top.owner == name or may_hide(top.owner, name, cell, children, chaser))
}

spec fn first_are_complete(
  count: Int,
  shadows: Shadows,
  children: [Child; child.count],
  lights: [Light],
  square: Square,
  chaser: Name,
) -> Bool {
  every owner: Name {
    if Int(owner) < count {
      every source in lights {
        is_all_laid(owner, source, square, shadows, children, chaser)
      }
    }
  }
}

spec fn loses_nothing(
  before: Shadows,
  after: Shadows,
  children: [Child; child.count],
  chaser: Name,
) -> Bool {
  every cell: Cell {
    every shadow: Shadow {
      if is_laid(shadow, cell, before, children, chaser) {
        is_laid(shadow, cell, after, children, chaser)
      }
    }
  }
}
