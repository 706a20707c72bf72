// Helpers for setting up a scene in which only the player and Bo matter, and for looking at it.
import extra/tui { Frame }
import ./child { Move, Name }
import ./game { Game }
import ./square { Cell }

pub const in_shade = Cell { x: 0, y: 0 }

// Nobody has moved yet, the chaser has finished counting, and the other children are in the shade.
pub fn scene(chaser: Name, player: Cell, bo: Cell) -> Game {
  var staged = Game.new(chaser, places: [player, bo, in_shade, in_shade, in_shade])
  play(edit staged, game.count_ticks)
  staged
}

// The others have stood in a huddle and taken turns at being it, while the player kept out of it.
pub fn player_winning(player: Cell) -> Game {
  huddle = Cell { x: 27, y: 3 }
  var staged = Game.new(:bo, places: [player, huddle, huddle, huddle, huddle])
  play(edit staged, 170)
  expect staged.winners() == [:player] and staged.chaser == :bo
  staged
}

pub fn play(edit staged: Game, ticks: Int, player: Move = Move {}, bo: Move = Move {}) {
  for _ in 0..ticks { staged.tick([player, bo, Move {}, Move {}, Move {}]) }
}

// The character at the right of a cell on the screen, and its style.
pub fn right_half(frame: Frame, cell: Cell) -> (Char, tui.Style) {
  row = frame.runs()[cell.y + 2]
    .flat_map(run => run.text.char_list().map(char => (char, run.style)))
  row[2 * cell.x + 1]
}
