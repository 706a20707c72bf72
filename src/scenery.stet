// Draws all that isn't a child or a shadow: the ground, the lamps, the kiosks and the roads.
import colors { ColorSupport }
import shading { Rgb }
import extra/tui { Frame, Style }
import ./game { Game }
import ./keeper { Keeper }
import ./lamps
import ./light { Light }
import ./lighting
import ./square { Cell, Direction }
import ./styles
import ./traffic

// A window flickers while its keeper is giving a warning. It's bright for half of this time.
const flicker_ticks = 6

// The line down a road is measured in columns.
const dash_length = 3
const dash_spacing = 8

// One character on the screen.
pub data Glyph { text: Str, style: Style }

// Both halves of a cell that has nobody on it, under the light `lit`.
pub fn ground(game: Game, cell: Cell, lit: Rgb, palette: ColorSupport) -> [Glyph; 2] {
  is_shadowed = game.shadows.at(cell) is not none
  match cell.ground(game.square) {
    :paving => {
      is_lit = game.lights.any(source => source.shines_on(cell, game.square))

      // Both halves have one style, since changes of style are most of what the terminal is sent.
      style = styles.of_paving(lit, lighting.main_light(cell, game, is_lit), palette)
      [Glyph { text: if is_lit { "." } else { " " }, style }, Glyph { text: " ", style }]
    }
    :water => [Glyph { text: "~", style: styles.of_water(lit, is_shadowed, palette) }; 2]
    :hedge => [Glyph { text: "%", style: styles.of_hedge(lit, is_shadowed, palette) }; 2]
    :kiosk => [
      Glyph { text: "#", style: styles.red_stripe },
      Glyph { text: "#", style: styles.pale_stripe },
    ]
    :lamp => match lamps.state(cell, game.square, game.clock) {
      :lit => [
        Glyph { text: "(", style: styles.lit_lamp },
        Glyph { text: ")", style: styles.lit_lamp },
      ]
      :failing => [Glyph { text: "!", style: styles.failing_lamp }; 2]
      :out => [Glyph { text: "x", style: styles.dead_lamp }; 2]
    }
  }
}

pub fn draw_window(edit frame: Frame, keeper: Keeper) {
  (sign, is_bright) = match keeper.mood {
    :watching(_) => (" zz ", false)
    :warning(left) => ("HEY!", left % flicker_ticks < flicker_ticks / 2)
    :lit(_) => ("SHOO", true)
  }

  style = if is_bright { styles.lit_window } else { styles.dark_window }
  frame.put(2 * keeper.kiosk.left + 1, keeper.kiosk.top + 2, sign, style)
}

// The roads are the frame's first and last rows.
pub fn draw_roads(edit frame: Frame, lights: [Light]) {
  for row in [0, frame.rows - 1] {
    for column in 0..frame.columns {
      is_dash = column % dash_spacing < dash_length
      frame.put(column, row, if is_dash { "-" } else { " " }, styles.road)
    }
  }

  for source in lights {
    if source.kind is :headlights and source.facing is some(facing) {
      draw_car(edit frame, source, facing)
    }
  }
}

// The car is behind its headlights, and its beam lies on the road ahead of them.
fn draw_car(edit frame: Frame, headlights: Light, facing: Direction) {
  row = headlights.y + 1
  reach = headlights.kind.reach
  for ahead in 1..=reach {
    beam = styles.beam(1 - F32(ahead) / F32(reach))
    frame.put(2 * (headlights.x + ahead * facing.x), row, "  ", beam)
  }

  (left, body) = if facing is :right {
    (headlights.x + 1 - traffic.car_length, "=o[]o>")
  } else {
    (Int(headlights.x), "<o[]o=")
  }

  frame.put(2 * left, row, body, styles.car)
}
