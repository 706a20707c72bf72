// Blends the light that falls on each cell. It's only for the picture, and no rule depends on it.
import shading { Rgb, rgb }
import ./game { Game }
import ./light
import ./square { Cell }

// The light from the sky fades from one to the other over a round.
const sunset = rgb(0.27, 0.19, 0.32)
pub const night = rgb(0.12, 0.14, 0.3)
const sky_steps = 30

// The ground round a tag glows red for a moment.
const flash_ticks = 16
const flash_radius = 4
const flash_red = rgb(1.5, 0.1, 0.3)

pub table glow(kind: light.Kind) -> Rgb {
  :streetlamp => rgb(0.8, 0.58, 0.2)
  :headlights => rgb(0.75, 0.9, 1.1)
  :kiosk      => rgb(1.1, 1, 0.6)
}

// Each light fades with distance, but not to nothing, so that the edge of the shade can be seen.
pub fn light_on(cell: Cell, game: Game) -> Rgb {
  var total = sky(game.clock)
  for source in game.lights {
    if not source.shines_on(cell, game.square) { continue }
    nearness = 1 - F32(source.distance_squared(cell)).sqrt() / F32(source.kind.reach)
    total += glow(source.kind) * (0.17 + 0.9 * nearness * nearness)
  }

  total + fading_flash(cell, game)
}

// Of these, a terminal with few colors shows only the first that reaches a cell.
pub type MainLight = flash | headlights | lamplight | sky

pub fn main_light(cell: Cell, game: Game, is_lit: Bool) -> MainLight {
  if is_in_shrinking_flash(cell, game) { return :flash }
  if not is_lit { return :sky }
  if game.lights.any(source => source.kind is :headlights and source.shines_on(cell, game.square)) {
    :headlights
  } else {
    :lamplight
  }
}

// It darkens in steps, since each change sends the whole picture to the terminal again.
fn sky(clock: game.Ticks) -> Rgb {
  sunset.mix(night, F32(clock * sky_steps / game.round_ticks) / F32(sky_steps))
}

// In full color, the glow round a tag fades with time and with distance.
fn fading_flash(cell: Cell, game: Game) -> Rgb {
  tag = game.last_tag else return shading.black
  fading = 1 - F32(game.clock - tag.clock) / F32(flash_ticks)
  distance = F32((cell.x - tag.at.x).pow(2) + (cell.y - tag.at.y).pow(2)).sqrt()
  nearness = 1 - distance / F32(flash_radius)
  flash_red * shading.saturate(fading) * shading.saturate(nearness)
}

// With only one red, that glow shrinks instead.
fn is_in_shrinking_flash(cell: Cell, game: Game) -> Bool {
  tag = game.last_tag else return false
  ticks_left = flash_ticks - (game.clock - tag.clock)
  tag.at.steps_apart(cell) * flash_ticks < flash_radius * ticks_left
}
