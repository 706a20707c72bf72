// The cars that pass the square. They drive right along the bottom road, and left along the top.
import random { Rng }
import ./child { ticks_per_second }
import ./light { Light }
import ./square

const ticks_per_cell = 2

// A car sets off far enough away that its beam is the first thing to arrive, and drives on until
// its tail is out of sight.
const approach = light.Kind.headlights.reach
pub const car_length = 3
const journey_ticks = (approach + square.width + car_length) * ticks_per_cell

pub data Car { sets_off_at: Size, is_on_top_road: Bool }

// One car at a time, with a quiet spell of 4 to 12 seconds before each.
pub fn timetable(ticks: Size, edit rng: Rng) -> List<Car> {
  var cars = List<Car>(), clear_at = 0
  loop {
    sets_off_at = clear_at + rng.between(4 * ticks_per_second, 12 * ticks_per_second)
    if sets_off_at >= ticks { return cars }
    cars.push(Car { sets_off_at, is_on_top_road: rng.chance(0.5) })
    clear_at = sets_off_at + journey_ticks
  }
}

// Returns none before the car has set off, and after it has gone.
pub fn Car.headlights(self, clock: Size) -> Light? {
  if not 0 <= clock - @sets_off_at < journey_ticks { return none }
  driven = (clock - @sets_off_at) / ticks_per_cell - approach
  if @is_on_top_road {
    Light { x: square.width - 1 - driven, y: -1, kind: :headlights, facing: :left }
  } else {
    Light { x: driven, y: square.height, kind: :headlights, facing: :right }
  }
}
