// Where light falls, and the shadow that it throws. It's all worked out in whole numbers.
import ./square { Area, Cell, Direction, Square, cell_at }

pub table Kind | reach: Int {
  streetlamp   | 13
  headlights   | 24
  kiosk        | 8
}

// A light may be outside the square, but never far from it.
pub type Coordinate = Int where -100 <= it <= 100

// A light that faces nowhere shines all round.
pub data Light { x: Coordinate, y: Coordinate, kind: Kind, facing: Direction? = none }

pub fn streetlamps(square: Square) -> List<Light> { square.lamps().map(lamp => streetlamp(lamp)) }

pub fn streetlamp(at: Cell) -> Light { Light { x: at.x, y: at.y, kind: :streetlamp } }

pub fn Light.distance_squared(self, cell: Cell) -> Int {
  (cell.x - @x) * (cell.x - @x) + (cell.y - @y) * (cell.y - @y)
}

pub fn Light.shines_on(self, cell: Cell, square: Square) -> Bool {
  @distance_squared(cell) <= @kind.reach * @kind.reach
    and @faces(cell)
    and not @is_hidden_from(cell, square)
}

// A beam spreads 45 degrees to each side.
fn Light.faces(self, cell: Cell) -> Bool {
  facing = @facing else return true
  (across, down) = (cell.x - @x, cell.y - @y)
  across * facing.x + down * facing.y >= (across * facing.y - down * facing.x).abs()
}

// Only a kiosk is tall enough to block the light, and it has windows for its own.
fn Light.is_hidden_from(self, cell: Cell, square: Square) -> Bool {
  square.kiosks().any(kiosk => not @is_inside(kiosk) and @ray_crosses(cell, kiosk))
}

fn Light.is_inside(self, area: Area) -> Bool {
  area.left <= @x <= area.right and area.top <= @y <= area.bottom
}

// Whether the line from the light to the middle of the cell goes through the area. It does unless
// it ends short of the area, or has all four corners on one side.
fn Light.ray_crosses(self, cell: Cell, area: Area) -> Bool {
  if max(@x, cell.x) < area.left or min(@x, cell.x) > area.right { return false }
  if max(@y, cell.y) < area.top or min(@y, cell.y) > area.bottom { return false }

  // The corners are measured from the light, in half cells.
  (left, right) = (2 * (area.left - @x) - 1, 2 * (area.right - @x) + 1)
  (top, bottom) = (2 * (area.top - @y) - 1, 2 * (area.bottom - @y) + 1)
  (across, down) = (cell.x - @x, cell.y - @y)
  min(across * top, across * bottom) < max(down * left, down * right)
    and min(down * left, down * right) < max(across * top, across * bottom)
}

// How many cells a shadow covers beyond the feet of a child who's this far from the light.
// Headlights are low, so theirs are the longest.
fn Kind.shadow_length(self, distance: Size, is_ducking: Bool) -> Size {
  match self {
    :streetlamp | :kiosk => if is_ducking { distance / 5 } else { (distance + 1) / 2 }
    :headlights => min(distance, if is_ducking { 3 } else { 10 })
  }
}

// The cells of a child's shadow, from the feet to the tip.
pub fn Light.shadow(self, feet: Cell, is_ducking: Bool, square: Square) -> List<Cell> {
  claim result.is_empty() == not @shines_on(feet, square)
  claim if @shines_on(feet, square) { result[0] == feet }

  if not @shines_on(feet, square) { return [] }
  var covered = @standing_shadow(feet, square)
  covered.truncate(1 + @kind.shadow_length(@distance_along_axis(feet), is_ducking))
  covered
}

fn Light.distance_along_axis(self, cell: Cell) -> Size {
  max((cell.x - @x).abs(), (cell.y - @y).abs())
}

// Follows the light's ray on from the feet, as far as a kiosk, its shade or the square's edge.
fn Light.standing_shadow(self, feet: Cell, square: Square) -> List<Cell> {
  distance = @distance_along_axis(feet)
  var covered: List<Cell> = [feet]
  for step in 1..=@kind.shadow_length(distance, false) {
    x = feet.x + divide_rounding((feet.x - @x) * step, distance)
    y = feet.y + divide_rounding((feet.y - @y) * step, distance)
    cell = cell_at(x, y) else break
    if @is_hidden_from(cell, square) { break }
    covered.push(cell)
  }

  covered
}

// Halves round away from zero, so shadows have the same shape on every side of a light.
fn divide_rounding(amount: Int, divisor: Size) -> Int {
  require divisor > 0, -(1 << 56) <= amount <= 1 << 56

  amount.sign() * ((2 * amount.abs() + divisor) / (2 * divisor))
}

pub proof fn ducking_only_shortens(light: Light, feet: Cell, square: Square) {
  claim light.shadow(feet, true, square).size <= light.shadow(feet, false, square).size
  claim every i, cell in light.shadow(feet, true, square) {
    cell == light.shadow(feet, false, square)[i]
  }
}

// Whether no streetlamp reaches the cell, even when they're all on.
pub fn is_shade(cell: Cell, square: Square) -> Bool {
  not streetlamps(square).any(lamp => lamp.shines_on(cell, square))
}
