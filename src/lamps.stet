// When each streetlamp is on. The Canal's fail one after another, and the other squares' never do.
import ./child { ticks_per_second }
import ./square { Cell, Square }

const failures = 8
const ticks_between_failures = 20 * ticks_per_second
const failing_ticks = 3 * ticks_per_second / 2
const out_ticks = 5 * ticks_per_second

// A lamp that's failing still shines.
pub type State = lit | failing | out

pub fn state(lamp: Cell, square: Square, clock: Size) -> State {
  claim (result is :failing) == is_near_failure(lamp, square, clock, -30, -1)
  claim (result is :out) == is_near_failure(lamp, square, clock, 0, 99)

  // This counts a failure from the start of its warning.
  begun = (clock + failing_ticks) / ticks_between_failures
  if square is not :canal or not 1 <= begun <= failures { return :lit }
  if lamp != square.lamps()[(begun - 1) % square.lamps().size] { return :lit }

  goes_out_at = begun * ticks_between_failures
  if clock < goes_out_at { :failing } else if clock < goes_out_at + out_ticks { :out } else { :lit }
}

// Whether the clock is from `first` to `last` ticks after one on which this lamp goes out.
spec fn is_near_failure(lamp: Cell, square: Square, clock: Int, first: Int, last: Int) -> Bool {
  square is :canal and any i, listed in square.lamps() {
    listed == lamp
      and (first <= clock - 400 * (i + 1) <= last or first <= clock - 400 * (i + 5) <= last)
  }
}
