// A child's body. The player and the computer both move one by `Child.act`, which is the only way
// to change it, so they have the same speed limit.
import ./square { Cell, Direction, Square }

pub const tick_length = 50ms
pub const ticks_per_second = 20

pub table Name | title: Str | upright: Str | ducked: Str {
  player       | "You"      | "ME"         | "me"
  bo           | "Bo"       | "BO"         | "bo"
  jo           | "Jo"       | "JO"         | "jo"
  al           | "Al"       | "AL"         | "al"
  vi           | "Vi"       | "VI"         | "vi"
}

pub const count = 5

// What a child tries to do on one tick.
pub data Move { direction: Direction? = none, is_ducking: Bool = false }

// A step uses up a full stride, which builds up again over three ticks, or six while ducking.
pub const full_stride = 6
type Stride = Int where 0 <= it <= full_stride

fn pace(is_ducking: Bool) -> Int {
  if is_ducking { 1 } else { 2 }
}

pub type Child {
  pub readonly at: Cell,
  pub readonly is_ducking: Bool = false,
  pub readonly stride: Stride = full_stride,
}

pub fn Child.new(at: Cell) -> Child { Child { at } }

// Whether the child could take a step on the next tick.
pub fn Child.is_ready(self, is_ducking: Bool) -> Bool { @stride + pace(is_ducking) >= full_stride }

// The speed limit for one tick. A stride grows by 2 at most and a step costs 6, so nobody can
// average more than one step in three ticks, or save up more than one.
pub spec fn keeps_to_speed_limit(before: Child, after: Child) -> Bool {
  steps = (after.at.x - before.at.x).abs() + (after.at.y - before.at.y).abs()
  steps <= 1 and 6 * steps + after.stride <= before.stride + if after.is_ducking { 1 } else { 2 }
}

// The child does all that it was asked to and nothing else, and is held up by nothing but the speed
// limit and what's in the way.
pub spec fn obeys(before: Child, move: Move, after: Child, square: Square) -> Bool {
  stride = before.stride + if move.is_ducking { 1 } else { 2 }
  after.is_ducking == move.is_ducking
    and if stride >= 6
        and move.direction is some(direction)
        and before.at.step(direction, square) is some(next) {
          after.at == next and after.stride == 0
        } else {
          after.at == before.at and after.stride == min(stride, 6)
        }
}

pub fn Child.act(edit self, move: Move, square: Square) {
  claim keeps_to_speed_limit(old self, self)
  claim obeys(old self, move, self, square)

  @is_ducking = move.is_ducking
  if @is_ready(move.is_ducking)
      and move.direction is some(direction)
      and @at.step(direction, square) is some(next) {
    @at = next
    @stride = 0
  } else {
    @stride = min(@stride + pace(move.is_ducking), full_stride)
  }
}
