// Paints the square. A cell is two characters wide, which makes it about as wide as it's tall.
import colors { ColorSupport }
import shading { Rgb }
import extra/tui { Color, Frame }
import ./child { Name }
import ./game { Game }
import ./light
import ./lighting
import ./scenery { Glyph }
import ./square { Cell, Direction }
import ./styles { badge, differ_without_brights }

pub const columns = 2 * square.width

// There's a road above the square, and another below it.
pub const rows = square.height + 2

// What tells the shadows apart on a terminal that has no colors.
table hatching(name: Name) -> Str {
  :player => "░"
  :bo     => "/"
  :jo     => "\\"
  :al     => "+"
  :vi     => "*"
}

table arrow(direction: Direction) -> Str {
  :up    => "↑"
  :down  => "↓"
  :left  => "←"
  :right => "→"
}

// `next_step` is the way that the player is about to go, if that's to be shown.
pub fn draw(
  game: Game,
  palette: ColorSupport,
  next_step: Direction? = none,
  is_paused: Bool = false,
) -> Frame {
  var frame = Frame.new((columns, rows))
  scenery.draw_roads(edit frame, game.lights)
  for cell in square.cells {
    lit = lighting.light_on(cell, game)
    for half, shown in tile_with_arrow(game, cell, lit, palette, next_step, is_paused) {
      frame.put(2 * cell.x + half, cell.y + 1, shown.text, shown.style)
    }
  }

  for keeper in game.keepers { scenery.draw_window(edit frame, keeper) }
  frame
}

// The arrow has the right half of the cell that the player will step onto. It only gives way to a
// tag, since that half is all that shows of the shadow under the chaser's foot.
fn tile_with_arrow(
  game: Game,
  cell: Cell,
  lit: Rgb,
  palette: ColorSupport,
  next_step: Direction?,
  is_paused: Bool,
) -> [Glyph; 2] {
  claim if next_step is some(direction)
      and game.child(:player).at.step(direction, game.square) == cell
      and game.new_tag()?.at != cell {
    under = tile(game, cell, lit, palette, is_paused)
    result[0] == under[0]
      and result[1].text == arrow(direction)
      and result[1].style.background == under[1].style.background
      and (not result[1].style.reverse and not under[1].style.reverse
        or result[1].style == under[1].style)
  } else {
    result == tile(game, cell, lit, palette, is_paused)
  }

  // Nothing else is drawn as an arrow, so the player can trust any that they see.
  claim every shown in result {
    player = game.child(:player).at
    (shown.text != "↑" or next_step == :up and cell.x == player.x and cell.y == player.y - 1)
      and (shown.text != "↓"
        or next_step == :down and cell.x == player.x and cell.y == player.y + 1)
      and (shown.text != "←"
        or next_step == :left and cell.x == player.x - 1 and cell.y == player.y)
      and (shown.text != "→"
        or next_step == :right and cell.x == player.x + 1 and cell.y == player.y)
  }

  // In 16 colors, whatever is drawn on paving shows, even if the terminal lacks the bright ones.
  claim if palette is :ansi16 and cell.is_open(game.square) {
    every shown in result {
      differ_without_brights(shown.style.color, shown.style.background)
    }
  }

  [left, right] = tile(game, cell, lit, palette, is_paused)
  if next_step is some(direction)
      and game.child(:player).at.step(direction, game.square) == cell
      and game.new_tag()?.at != cell {
    return [left, Glyph { text: arrow(direction), style: styles.arrow(right.style, palette) }]
  }

  [left, right]
}

// A child takes up the whole cell, unless someone else's shadow or a second child is there too.
// Then that has the right half, so a tag can always be seen.
fn tile(game: Game, cell: Cell, lit: Rgb, palette: ColorSupport, is_paused: Bool) -> [Glyph; 2] {
  claim every name: Name {
    if game.child(name).at == cell
        and game.shadows.at(cell) is some(shadow)
        and shadow.owner != name {
      result[1] == shadow_glyph(shadow.owner, palette)
    }
  }

  // Paving that holds a shadow shows it, unless its owner is standing there.
  claim if cell.is_open(game.square)
      and game.shadows.at(cell) is some(shadow)
      and game.child(shadow.owner).at != cell {
    result[1] == shadow_glyph(shadow.owner, palette)
  }

  // Nothing else is drawn as a shadow, so a chaser can trust any that it sees.
  claim every shown in result {
    if any name: Name { shown.text == shadow_glyph(name, palette).text } {
      game.shadows.at(cell) is some(shadow) and shown == shadow_glyph(shadow.owner, palette)
    }
  }

  // Bare paving is blank just where a child would have no shadow, so a runner can trust it.
  claim if cell.is_open(game.square)
      and game.shadows.at(cell) is none
      and every body in game.children { body.at != cell } {
    (result[0].text == " ")
      == every source in game.lights { source.shadow(cell, false, game.square).is_empty() }
  }

  // A lamp is drawn as dead just when it isn't among the lights that the shadows are cast from.
  claim if game.square.lamps().has(cell) {
    every shown in result {
      (shown.text == "x") == not game.lights.has(light.streetlamp(cell))
    }
  }

  // With 16 or 256 colors, the ground and the marks on it can be told apart, and from any child.
  claim if palette is :ansi16 | :ansi256 and shows_ground(game, cell) {
    every shown in result {
      is_ground_color(shown.style.background, palette)
        and is_ground_color(shown.style.color, palette)
        and (shown.text == " " or shown.style.color != shown.style.background)
    }
  }

  // With 16, no ink on the paving relies on a bright color to stand out.
  claim if palette is :ansi16 and cell.is_open(game.square) {
    every shown in result {
      differ_without_brights(shown.style.color, shown.style.background)
    }
  }

  // With 16, it's only red in the glow of a tag.
  claim if palette is :ansi16 and shows_ground(game, cell) {
    every shown in result {
      if shown.style.background is :numbered(1 | 9) {
        game.last_tag is some(tag) and game.clock - tag.clock < 16 and tag.at.steps_apart(cell) < 4
      }
    }
  }

  // Only a child who matters more can take another's place. Nobody takes that of the child who has
  // just made a tag, and no runner takes the chaser's or the player's.
  claim every name: Name {
    if game.child(name).at == cell {
      any shown: Name {
        tagger = game.new_tag()?.chaser
        game.child(shown).at == cell
          and result[0] == figure(game, shown, palette, is_paused)[0]
          and (shown == name
            or shown == tagger
            or name != tagger and (shown == game.chaser or name != game.chaser and name != :player))
      }
    }
  }

  owner = game.shadows.at(cell)?.owner
  if foremost(game, cell) is some(first) {
    [left, right] = figure(game, first, palette, is_paused)
    second = Name.all.first_where(name => name != first and game.child(name).at == cell)
    if owner is some(name) and (name != first or second is not none) {
      return [left, shadow_glyph(name, palette)]
    }

    return [
      left,
      if second is some(name) { figure(game, name, palette, is_paused)[0] } else { right },
    ]
  }

  name = owner else return scenery.ground(game, cell, lit, palette)

  // What can't be walked on has to stay in sight.
  match cell.ground(game.square) {
    :paving => [shadow_glyph(name, palette); 2]
    :water | :hedge => scenery.ground(game, cell, styles.light_in_shadow(name), palette)
    :lamp | :kiosk => scenery.ground(game, cell, lit, palette)
  }
}

// Whether the cell is drawn as paving, a hedge or water.
spec fn shows_ground(game: Game, cell: Cell) -> Bool {
  cell.ground(game.square) is :hedge | :water
    or cell.is_open(game.square)
      and game.shadows.at(cell) is none
      and every body in game.children { body.at != cell }
}

// The terminal has this very color, so it won't show another instead, and nobody wears it.
spec fn is_ground_color(shown: Color, palette: ColorSupport) -> Bool {
  shown is :numbered(number) and (number < 16) == (palette is :ansi16) and every name: Name {
    shown != badge(name, false, palette).background and shown != badge(name, true, palette).color
  }
}

// Of the children on a cell, the one who's drawn first. The player's name is the first of all.
fn foremost(game: Game, cell: Cell) -> Name? {
  if game.new_tag() is some(tag) and game.child(tag.chaser).at == cell { return tag.chaser }
  if game.child(game.chaser).at == cell { return game.chaser }
  Name.all.first_where(name => game.child(name).at == cell)
}

// Whenever a tick makes someone else it, that tick's picture has their shadow under the old chaser,
// whichever way the player is heading.
pub fn a_tag_is_seen(
  before: Game,
  moves: game.Moves,
  lit: Rgb,
  palette: ColorSupport,
  next_step: Direction?,
  is_paused: Bool,
) -> Bool {
  require not before.is_over()

  claim result

  var after = before
  after.tick(moves)
  after.chaser == before.chaser
    or tile_with_arrow(after, after.child(before.chaser).at, lit, palette, next_step, is_paused)
      == [figure(after, before.chaser, palette, is_paused)[0], shadow_glyph(after.chaser, palette)]
}

fn shadow_glyph(owner: Name, palette: ColorSupport) -> Glyph {
  text = if palette is :plain | :no_color { hatching(owner) } else { "░" }
  Glyph { text, style: styles.shadow(owner, palette) }
}

// A chaser who's still counting blinks, except in a pause.
fn figure(game: Game, name: Name, palette: ColorSupport, is_paused: Bool) -> [Glyph; 2] {
  // The chaser, and nobody else, is marked all through the countdown, and in any pause.
  claim if game.is_at_start() or is_paused {
    every shown in result { shown.style.reverse == (name == game.chaser) }
  }

  letters = if game.child(name).is_ducking { name.ducked } else { name.upright }
  style = badge(name, name == game.chaser and (is_paused or game.count_left % 10 < 5), palette)
  [Glyph { text: letters[..1], style }, Glyph { text: letters[1..], style }]
}
