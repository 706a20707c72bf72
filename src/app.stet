// The state of the whole program. It knows nothing about the screen or the clock.
import random { Rng }
import ./chaser
import ./child { Name }
import ./computer { Computer }
import ./controls { Controls }
import ./game { Game }
import ./replay { Position, Recorder }
import ./traffic

// How long the winner is shown before the replays begin.
const announcement_ticks = 4 * child.ticks_per_second

// The children play by themselves behind the title.
pub type Phase =
  | title
  | playing
  | paused
  | announcing(ticks_left: Size)
  | replaying(Position)
  | results

pub data App {
  phase: Phase,
  game: Game,
  controls: Controls,
  computer: Computer,
  recorder: Recorder,
  rng: Rng,
}

pub fn App.new(take rng: Rng, phase: Phase) -> App {
  first_chaser = Name.all[rng.below(child.count)]
  cars = traffic.timetable(game.round_ticks, edit rng)
  computer = Computer.new(rng.next())
  App {
    phase,
    game: Game.new(first_chaser, cars),
    controls: Controls.new(),
    computer,
    recorder: Recorder.new(),
    rng,
  }
}

pub fn App.tick(edit self) {
  match @phase {
    :title => @demonstrate()
    // The last tick is drawn like any other before the results cover it, as it may have a tag.
    :playing if @game.is_over() => @phase = :announcing(announcement_ticks)
    :playing => @play()
    :announcing(left) => @phase = if left > 1 { :announcing(left - 1) } else { @first_replay() }
    :replaying(position) => @phase = if position.next(@recorder.clips) is some(next) {
      :replaying(next)
    } else {
      :results
    }
    :paused | :results => {}
  }
}

fn App.demonstrate(edit self) {
  @game.tick(@computer.next_moves(@game))
  if @game.is_over() { self = App.new(@rng, :title) }
}

fn App.play(edit self) {
  claim before Game.tick(played, moves) {
    played.chaser == :player or chaser.goes_for_nearest_shadow(played, moves[Int(played.chaser)])
  }

  var moves = @computer.next_moves(@game)
  moves[Int(Name.player)] = @controls.next_move(@game.child(:player))
  was_it = @game.chaser == :player
  @game.tick(moves)

  // A player who was caught ducking wouldn't want to begin the chase at half speed.
  if @game.chaser == :player and not was_it { @controls.stand_up() }
  @recorder.record(@game)
}

// A round may end without a single tag.
fn App.first_replay(self) -> Phase {
  if @recorder.clips.is_empty() { :results } else { :replaying(Position {}) }
}

pub fn App.replay_again(edit self) {
  if @phase is :results { @phase = @first_replay() }
}

pub fn App.toggle_pause(edit self) {
  if @phase is :playing { @phase = :paused } else if @phase is :paused { @phase = :playing }
}

// What Enter does.
pub fn App.go_on(edit self) {
  match @phase {
    :playing => {}
    :paused => @phase = :playing
    :announcing(_) => @phase = @first_replay()
    :replaying(_) => @phase = :results
    :title | :results => self = App.new(@rng, :playing)
  }
}
