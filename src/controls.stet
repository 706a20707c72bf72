// Turns key presses into the player's moves. A terminal doesn't say when a key is released, so a
// direction holds until it's changed.
import ./child { Child, Move }
import ./square { Cell, Direction, Square }

pub type Controls {
  heading: Direction? = none,
  // A second turn that was typed before the first had its step, as when dodging round a lamp.
  next_heading: Direction? = none,
  is_turning: Bool = false,
  pub readonly is_ducking: Bool = false,
}
  claim @is_turning or @next_heading is none

// The way that the player will run once every turn that was typed has been made.
spec fn Controls.last_heading(self) -> Direction? { @next_heading else @heading }

pub fn Controls.new() -> Controls { Controls {} }

pub fn Controls.turn(edit self, direction: Direction) {
  // The last key wins, but doesn't undo a turn that's still waiting for its step.
  claim @last_heading() == direction and @is_ducking == old @is_ducking
  claim if old @is_turning { @heading == old @heading } else { @heading == direction }

  if @heading == direction {
    @next_heading = none
  } else if @is_turning {
    @next_heading = direction
  } else {
    @heading = direction
    @is_turning = true
  }
}

pub fn Controls.stop(edit self) { self = Controls { is_ducking: @is_ducking } }

// The two have the same direction and the same turns to come, though only one may be ducking.
pub spec fn Controls.steers_like(self, other: Controls) -> Bool {
  self == Controls { ..other, is_ducking: @is_ducking }
}

pub fn Controls.stand_up(edit self) {
  claim @steers_like(old self) and not @is_ducking

  @is_ducking = false
}

pub fn Controls.toggle_duck(edit self) {
  claim @steers_like(old self) and @is_ducking != old @is_ducking

  @is_ducking = not @is_ducking
}

// The way that the player will step from this cell if no other key is pressed, or none if they'll
// stay on it. The first of two turns is never made if it's blocked, or if they have to wait.
pub fn Controls.next_step(self, from: Cell, square: Square, must_wait: Bool) -> Direction? {
  if not must_wait and @heading is some(first) and from.step(first, square) is not none {
    return first
  }

  last = try (@next_heading else @heading)
  if from.step(last, square) is none { none } else { last }
}

// Returns the move for this tick.
pub fn Controls.next_move(edit self, player: Child) -> Move {
  claim result == Move { direction: old @heading, is_ducking: old @is_ducking }

  // A second turn isn't lost, and waits for just one step.
  claim @last_heading() == (old self).last_heading() and @is_ducking == old @is_ducking
  claim @heading == if player.is_ready(@is_ducking) { @last_heading() } else { old @heading }

  move = Move { direction: @heading, is_ducking: @is_ducking }
  if player.is_ready(@is_ducking) {
    @is_turning = false
    if @next_heading.take() is some(direction) { @turn(direction) }
  }

  move
}
