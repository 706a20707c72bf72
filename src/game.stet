// The state of one round, and the rules that take it from one tick to the next.
import arrays
import ./child { Child, Move, Name }
import ./light { Light }
import ./shadows { Shadows }
import ./square { Cell }

// Lists of children and of their moves are in the order of their names.
pub type Moves = [Move; child.count]

pub type Game { pub readonly children: [Child; child.count], pub readonly shadows: Shadows }

const starts = [
  Cell { x: 19, y: 13 },
  Cell { x: 8, y: 9 },
  Cell { x: 14, y: 2 },
  Cell { x: 26, y: 2 },
  Cell { x: 31, y: 10 },
]

pub fn Game.new() -> Game {
  children = arrays.map(starts, start => Child.new(start))
  Game { children, shadows: shadows.cast(children, light.streetlamps) }
}

pub fn Game.child(self, name: Name) -> Child { @children[Int(name)] }

pub fn Game.lights(self) -> List<Light> { light.streetlamps }

pub fn Game.tick(edit self, moves: Moves) {
  for i in 0..child.count { @children[i].act(moves[i]) }
  @shadows = shadows.cast(@children, @lights())
}
