// Chooses a move for each child, as a chaser or a runner.
import random { Rng }
import ./chaser
import ./child { Move, Name }
import ./game { Game, Moves }
import ./runner { Runner }
import ./walking

pub type Computer { runners: [Runner; child.count], rng: Rng }

pub fn Computer.new(seed: u64) -> Computer {
  Computer { runners: [Runner.new(); child.count], rng: random.new(seed) }
}

// There's a move for the player's child too, for when nobody is playing it.
pub fn Computer.next_moves(edit self, game: Game) -> Moves {
  claim chaser.goes_for_nearest_shadow(game, result[Int(game.chaser)])
  claim every name: Name {
    name == game.chaser or runner.makes_room(game, name, result[Int(name)])
  }

  danger = walking.distances_to([game.child(game.chaser).at], game.square)
  var moves = [Move {}; child.count]
  for name in Name.all {
    if name == game.chaser { continue }
    moves[Int(name)] = @runners[Int(name)].next_move(game, name, danger, edit @rng)
  }

  moves[Int(game.chaser)] = chaser.next_move(game)
  moves
}
