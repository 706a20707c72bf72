// Decides what each half of a cell shows. A cell is two characters wide, which makes it about as
// wide as it's tall.
part proofs/picture

import colors { ColorSupport }
import shading { Rgb }
import extra/tui { Color, Frame }
import ./child { Name }
import ./game { Game }
import ./light
import ./lighting
import ./scenery { Glyph }
import ./square { Cell, Direction }
import ./styles { differ_without_brights }

pub const columns = 2 * square.width

// There's a road above the square, and another below it.
pub const rows = square.height + 2

// A chaser who's counting is marked for half of each blink.
const blink_ticks = 10

// What tells the shadows apart on a terminal that has no colors.
table hatching(name: Name) -> Str {
  :player => "░"
  :bo     => "/"
  :jo     => "\\"
  :al     => "+"
  :vi     => "*"
}

table arrow(direction: Direction) -> Str {
  :up    => "↑"
  :down  => "↓"
  :left  => "←"
  :right => "→"
}

// All that one picture is drawn from.
pub data Picture {
  game: read Game,
  palette: ColorSupport,
  // The way that the player is about to go, if that's to be shown.
  next_step: Direction? = none,
  is_paused: Bool = false,
}

pub fn Picture.draw(self) -> Frame {
  var frame = Frame.new((columns, rows))
  scenery.draw_roads(edit frame, @game.lights)
  for cell in square.cells {
    for half, shown in @tile_with_arrow(cell, lighting.light_on(cell, @game)) {
      frame.put(2 * cell.x + half, cell.y + 1, shown.text, shown.style)
    }
  }

  for keeper in @game.keepers { scenery.draw_window(edit frame, keeper) }
  frame
}

// The arrow has the right half of the cell that the player will step onto. It only gives way to a
// tag, since that half is all that shows of the shadow under the chaser's foot.
fn Picture.tile_with_arrow(self, cell: Cell, lit: Rgb) -> [Glyph; 2] {
  [left, right] = @tile(cell, lit)
  if @next_step is some(direction)
      and @game.child(:player).at.step(direction, @game.square) == cell
      and @game.new_tag()?.at != cell {
    return [left, Glyph { text: arrow(direction), style: styles.arrow(right.style, @palette) }]
  }

  [left, right]
}

// A child takes up the whole cell, unless someone else's shadow or a second child is there too.
// Then that has the right half, so a tag can always be seen.
fn Picture.tile(self, cell: Cell, lit: Rgb) -> [Glyph; 2] {
  owner = @game.shadows.at(cell)?.owner
  if foremost(@game, cell) is some(first) {
    [left, right] = @figure(first)
    second = Name.all.first_where(name => name != first and @game.child(name).at == cell)
    if owner is some(name) and (name != first or second is not none) {
      return [left, shadow_glyph(name, @palette)]
    }

    return [left, if second is some(name) { @figure(name)[0] } else { right }]
  }

  name = owner else return scenery.ground(@game, cell, lit, @palette)

  // What can't be walked on has to stay in sight.
  match cell.ground(@game.square) {
    :paving => [shadow_glyph(name, @palette); 2]
    :water | :hedge => scenery.ground(@game, cell, styles.light_in_shadow(name), @palette)
    :lamp | :kiosk => scenery.ground(@game, cell, lit, @palette)
  }
}

// Of the children on a cell, the one who's drawn first. The player's name is the first of all.
fn foremost(game: Game, cell: Cell) -> Name? {
  if game.new_tag() is some(tag) and game.child(tag.chaser).at == cell { return tag.chaser }
  if game.child(game.chaser).at == cell { return game.chaser }
  Name.all.first_where(name => game.child(name).at == cell)
}

// A chaser who's still counting blinks, except in a pause.
fn Picture.figure(self, name: Name) -> [Glyph; 2] {
  // The chaser, and nobody else, is marked all through the countdown, and in any pause.
  claim if @game.is_at_start() or @is_paused {
    every shown in result { shown.style.reverse == (name == @game.chaser) }
  }

  letters = if @game.child(name).is_ducking { name.ducked } else { name.upright }
  is_blink_on = @is_paused or @game.count_left % blink_ticks < blink_ticks / 2
  style = styles.badge(name, name == @game.chaser and is_blink_on, @palette)
  [Glyph { text: letters[..1], style }, Glyph { text: letters[1..], style }]
}

fn shadow_glyph(owner: Name, palette: ColorSupport) -> Glyph {
  text = if palette is :plain | :no_color { hatching(owner) } else { "░" }
  Glyph { text, style: styles.shadow(owner, palette) }
}
