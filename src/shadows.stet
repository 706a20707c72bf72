// Works out whose shadow lies on each cell. A cell has one owner at most, since it can only be
// drawn in one child's color.
part proofs/shadows

import ./child { Child, Name }
import ./light { Light }
import ./square { Cell, Grid, Square }

// `to_tip` is how many more cells the shadow covers beyond this one.
pub data Shadow { owner: Name, to_tip: Size }

pub type Shadows = Grid<Shadow?>

pub spec fn is_thrown_on(cell: Cell, body: Child, lights: [Light], square: Square) -> Bool {
  any source in lights { source.shadow(body.at, body.is_ducking, square).has(cell) }
}

// Every shadow on the ground is one that its owner really casts, and its tip is where it says.
pub spec fn are_real(
  shadows: Shadows,
  children: [Child; child.count],
  lights: [Light],
  square: Square,
) -> Bool {
  every cell: Cell {
    if shadows.at(cell) is some(shadow) {
      body = children[Int(shadow.owner)]
      any source in lights {
        covered = source.shadow(body.at, body.is_ducking, square)
        shadow.to_tip < covered.size and covered[covered.size - 1 - shadow.to_tip] == cell
      }
    }
  }
}

// Whether one child's shadow may hide another's on this cell. This is the rule as NOTES.md gives
// it, and mustn't use `rank`, which it checks.
pub spec fn may_hide(
  top: Name,
  under: Name,
  cell: Cell,
  children: [Child; child.count],
  chaser: Name,
) -> Bool {
  (near, far) = (children[Int(top)].at.steps_apart(cell), children[Int(under)].at.steps_apart(cell))
  top != chaser
    and (under == chaser
      or near < far
      or near == far and places_after(chaser, top) < places_after(chaser, under))
}

spec fn places_after(first: Name, name: Name) -> Int {
  Int(name) - Int(first) + if Int(name) < Int(first) { child.count } else { 0 }
}

// The cell has this shadow on it, or a longer one of the same child's, or one that may hide it.
spec fn is_laid(
  shadow: Shadow,
  cell: Cell,
  shadows: Shadows,
  children: [Child; child.count],
  chaser: Name,
) -> Bool {
  shadows.at(cell) is some(top)
    and if top.owner == shadow.owner {
      top.to_tip >= shadow.to_tip
    } else {
      may_hide(top.owner, shadow.owner, cell, children, chaser)
    }
}

spec fn is_all_laid(
  owner: Name,
  source: Light,
  square: Square,
  shadows: Shadows,
  children: [Child; child.count],
  chaser: Name,
) -> Bool {
  covered = source.shadow(children[Int(owner)].at, children[Int(owner)].is_ducking, square)
  every i, cell in covered {
    is_laid(Shadow { owner, to_tip: covered.size - 1 - i }, cell, shadows, children, chaser)
  }
}

// No shadow is missing, of any child, from any light.
pub spec fn are_complete(
  shadows: Shadows,
  children: [Child; child.count],
  lights: [Light],
  square: Square,
  chaser: Name,
) -> Bool {
  every owner: Name {
    every source in lights {
      is_all_laid(owner, source, square, shadows, children, chaser)
    }
  }
}

pub fn cast(
  children: [Child; child.count],
  lights: [Light],
  square: Square,
  chaser: Name,
) -> Shadows {
  claim are_real(result, children, lights, square)
  claim are_complete(result, children, lights, square, chaser)

  var shadows = Grid<Shadow?>.filled(none)
  for done, owner in Name.all {
    body = children[Int(owner)]
    for lit, source in lights {
      invariant first_are_complete(done, shadows, children, lights, square, chaser)
      invariant every j in 0..lit {
        is_all_laid(owner, lights[j], square, shadows, children, chaser)
      }

      covered = source.shadow(body.at, body.is_ducking, square)
      spec before = shadows
      for i, cell in covered {
        invariant loses_nothing(before, shadows, children, chaser)
        invariant every j in 0..i {
          earlier = Shadow { owner, to_tip: covered.size - 1 - j }
          is_laid(earlier, covered[j], shadows, children, chaser)
        }

        shadow = Shadow { owner, to_tip: covered.size - 1 - i }
        is_covered = shadows.at(cell) is some(other)
          and rank(other, cell, children, chaser) <= rank(shadow, cell, children, chaser)
        if not is_covered { shadows.set(cell, shadow) }
      }
    }
  }

  shadows
}

// Where shadows overlap, the lowest rank shows. The chaser's comes last, so that it never hides one
// that could be caught, and otherwise the nearer child's shows. A tie goes to the next name after
// the chaser's, so that it isn't always the same child's. Of one child's, the longer counts.
fn rank(
  shadow: Shadow,
  cell: Cell,
  children: [Child; child.count],
  chaser: Name,
) -> (Bool, Int, Int, Int) {
  distance = children[Int(shadow.owner)].at.steps_apart(cell)
  turn = (Int(shadow.owner) - Int(chaser)).floor_mod(child.count)
  (shadow.owner == chaser, distance, turn, -shadow.to_tip)
}
