// How a computer child plays when it's it. It goes by the shadows that are on the screen.
import ./child { Move, Name }
import ./game { Game }
import ./square { Cell, Direction, Square }
import ./walking { can_reach, is_best_step }

// The cells that have another child's shadow on them, whether or not they can be walked to.
pub fn targets(game: Game) -> List<Cell> {
  claim every cell: Cell {
    result.has(cell) == (game.shadows.at(cell) is some(shadow) and shadow.owner != game.chaser)
  }

  square.cells_where(cell => game.shadows.at(cell) is some(shadow) and shadow.owner != game.chaser)
}

// Where the other children are standing.
pub fn runners(game: Game) -> List<Cell> {
  claim every cell: Cell {
    result.has(cell) == any name: Name { name != game.chaser and game.child(name).at == cell }
  }

  Name.all.filter(name => name != game.chaser).map(name => game.child(name).at)
}

// A shadow that can't be reached doesn't draw the chaser, even when there's no other.
pub spec fn goes_for_nearest_shadow(game: Game, move: Move) -> Bool {
  from = game.child(game.chaser).at
  not move.is_ducking
    and if any steps: Int { can_reach(from, targets(game), steps, game.square) } {
      is_best_step(move.direction, from, targets(game), game.square)
    } else {
      is_best_step(move.direction, from, runners(game), game.square)
    }
}

pub fn next_move(game: Game) -> Move {
  claim goes_for_nearest_shadow(game, result)

  from = game.child(game.chaser).at
  shadows = targets(game)
  if shadows.has(from) { return Move {} }
  if step_toward(from, shadows, game.square) is some(direction) { return Move { direction } }

  // With no shadow to be had, the best place to wait for one is beside a child.
  Move { direction: step_toward(from, runners(game), game.square) }
}

// Of two equal ways, the one that looks more direct keeps the chaser close if the goal moves.
fn step_toward(from: Cell, goals: [Cell], square: Square) -> Direction? {
  require from.is_open(square)

  walking.best_step(from, goals, square, next => {
    goals.map(goal => (goal.x - next.x).pow(2) + (goal.y - next.y).pow(2)).min() else 0
  })
}
