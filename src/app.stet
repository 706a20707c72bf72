// The state of the whole program. It knows nothing about the screen or the clock.
import ./child { Move }
import ./controls { Controls }
import ./game { Game }

pub data App { game: Game, controls: Controls }

pub fn App.new() -> App { App { game: Game.new(:player), controls: Controls.new() } }

pub fn App.tick(edit self) {
  var moves = [Move {}; child.count]
  moves[Int(child.Name.player)] = @controls.next_move(@game.child(:player))
  @game.tick(moves)
}
