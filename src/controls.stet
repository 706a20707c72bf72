// Turns key presses into the player's moves. A terminal doesn't say when a key is released, so a
// direction holds until it's changed.
import ./child { Child, Move }
import ./square { Direction }

pub type Controls {
  heading: Direction? = none,
  // A second turn that was typed before the first had its step, as when dodging round a lamp.
  next_heading: Direction? = none,
  is_turning: Bool = false,
  pub readonly is_ducking: Bool = false,
}

pub fn Controls.new() -> Controls { Controls {} }

pub fn Controls.turn(edit self, direction: Direction) {
  if @heading == direction {
    @next_heading = none
  } else if @is_turning {
    @next_heading = direction
  } else {
    @heading = direction
    @is_turning = true
  }
}

pub fn Controls.stop(edit self) { self = Controls { is_ducking: @is_ducking } }

pub fn Controls.stand_up(edit self) { @is_ducking = false }

pub fn Controls.toggle_duck(edit self) { @is_ducking = not @is_ducking }

// Returns the move for this tick.
pub fn Controls.next_move(edit self, player: Child) -> Move {
  move = Move { direction: @heading, is_ducking: @is_ducking }
  if player.is_ready(@is_ducking) {
    @is_turning = false
    if @next_heading.take() is some(direction) { @turn(direction) }
  }

  move
}
