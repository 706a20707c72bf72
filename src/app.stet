// The state of the whole program. It knows nothing about the screen or the clock.
import random { Rng }
import ./child { Name }
import ./computer { Computer }
import ./controls { Controls }
import ./game { Game }
import ./traffic

pub type Phase = playing | paused | results

pub data App { phase: Phase, game: Game, controls: Controls, computer: Computer, rng: Rng }

pub fn App.new(take rng: Rng) -> App {
  chaser = Name.all[rng.below(child.count)]
  cars = traffic.timetable(game.round_ticks, edit rng)
  computer = Computer.new(rng.next())
  App { phase: :playing, game: Game.new(chaser, cars), controls: Controls.new(), computer, rng }
}

pub fn App.tick(edit self) {
  match @phase {
    :playing => @play()
    :paused | :results => {}
  }
}

fn App.play(edit self) {
  var moves = @computer.next_moves(@game)
  moves[Int(Name.player)] = @controls.next_move(@game.child(:player))
  @game.tick(moves)
  if @game.is_over() { @phase = :results }
}

pub fn App.toggle_pause(edit self) {
  if @phase is :playing { @phase = :paused } else if @phase is :paused { @phase = :playing }
}

// What Enter does.
pub fn App.go_on(edit self) {
  match @phase {
    :playing => {}
    :paused => @phase = :playing
    :results => self = App.new(@rng)
  }
}
