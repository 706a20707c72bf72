// Works out whose shadow lies on each cell. A cell has one owner at most, since it can only be
// drawn in one child's color.
import ./child { Child, Name }
import ./light { Light }
import ./square { Cell, Grid }

// `to_tip` is how many more cells the shadow covers beyond this one.
pub data Shadow { owner: Name, to_tip: Size }

pub type Shadows = Grid<Shadow?>

pub spec fn is_thrown_on(cell: Cell, body: Child, lights: [Light]) -> Bool {
  any source in lights { source.shadow(body.at, body.is_ducking).has(cell) }
}

// Every shadow on the ground is one that its owner really casts.
pub spec fn are_real(shadows: Shadows, children: [Child; child.count], lights: [Light]) -> Bool {
  every cell: Cell {
    if shadows.at(cell) is some(shadow) { is_thrown_on(cell, children[Int(shadow.owner)], lights) }
  }
}

pub fn cast(children: [Child; child.count], lights: [Light], chaser: Name) -> Shadows {
  claim are_real(result, children, lights)

  var shadows = Grid<Shadow?>.filled(none)
  for owner in Name.all {
    body = children[Int(owner)]
    for source in lights {
      covered = source.shadow(body.at, body.is_ducking)
      for i, cell in covered {
        shadow = Shadow { owner, to_tip: covered.size - 1 - i }
        is_covered = shadows.at(cell) is some(other)
          and rank(other, cell, children, chaser) <= rank(shadow, cell, children, chaser)
        if not is_covered { shadows.set(cell, shadow) }
      }
    }
  }

  shadows
}

// Where shadows overlap, the lowest rank shows. The chaser's comes last, so that it never hides one
// that could be caught, and otherwise the nearer child's shows. A tie goes to the next name after
// the chaser's, so that it isn't always the same child's. Of one child's, the longer counts.
fn rank(
  shadow: Shadow,
  cell: Cell,
  children: [Child; child.count],
  chaser: Name,
) -> (Bool, Int, Int, Int) {
  distance = children[Int(shadow.owner)].at.steps_apart(cell)
  turn = (Int(shadow.owner) - Int(chaser)).floor_mod(child.count)
  (shadow.owner == chaser, distance, turn, -shadow.to_tip)
}
