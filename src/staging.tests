// Helpers for setting up a scene in which only the player and Bo matter.
import ./child { Move, Name }
import ./game { Game }
import ./square { Cell }

pub const in_shade = Cell { x: 0, y: 0 }

// Nobody has moved yet, the chaser has finished counting, and the other children are in the shade.
pub fn scene(chaser: Name, player: Cell, bo: Cell) -> Game {
  var staged = Game.new(chaser, places: [player, bo, in_shade, in_shade, in_shade])
  play(edit staged, game.count_ticks)
  staged
}

pub fn play(edit staged: Game, ticks: Int, player: Move = Move {}, bo: Move = Move {}) {
  for _ in 0..ticks { staged.tick([player, bo, Move {}, Move {}, Move {}]) }
}
