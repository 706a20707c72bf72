// What the picture is proved to show. None of this runs in the game. Keep each lemma pub, since
// Stet doesn't prove a private one that nothing uses.
part of picture

// Whenever a tick makes someone else it, that tick's picture has their shadow under the old chaser,
// whichever way the player is heading.
fn a_tag_is_seen(
  before: Game,
  moves: game.Moves,
  lit: Rgb,
  palette: ColorSupport,
  next_step: Direction?,
  is_paused: Bool,
) -> Bool {
  require not before.is_over()

  claim result

  var after = before
  after.tick(moves)
  picture = Picture { game: after, palette, next_step, is_paused }
  after.chaser == before.chaser
    or picture.tile_with_arrow(after.child(before.chaser).at, lit)
      == [picture.figure(before.chaser)[0], shadow_glyph(after.chaser, palette)]
}

// A child never hides someone else's shadow by standing on it.
pub proof fn a_shadow_underfoot_shows(picture: Picture, cell: Cell, lit: Rgb) {
  spec game = picture.game
  spec halves = picture.tile(cell, lit)
  claim every name: Name {
    if game.child(name).at == cell
        and game.shadows.at(cell) is some(shadow)
        and shadow.owner != name {
      halves[1] == shadow_glyph(shadow.owner, picture.palette)
    }
  }
}

// Paving that holds a shadow shows it, unless its owner is standing there.
pub proof fn paving_shows_its_shadow(picture: Picture, cell: Cell, lit: Rgb) {
  spec game = picture.game
  spec halves = picture.tile(cell, lit)
  claim if cell.is_open(game.square)
      and game.shadows.at(cell) is some(shadow)
      and game.child(shadow.owner).at != cell {
    halves[1] == shadow_glyph(shadow.owner, picture.palette)
  }
}

// Nothing else is drawn as a shadow, so a chaser can trust any that it sees.
pub proof fn no_shadow_is_made_up(picture: Picture, cell: Cell, lit: Rgb) {
  spec game = picture.game
  spec halves = picture.tile(cell, lit)
  claim every shown in halves {
    if any name: Name { shown.text == shadow_glyph(name, picture.palette).text } {
      game.shadows.at(cell) is some(shadow) and shown == shadow_glyph(shadow.owner, picture.palette)
    }
  }
}

// Only a child who matters more can take another's place. Nobody takes that of the child who has
// just made a tag, and no runner takes the chaser's or the player's.
pub proof fn nobody_is_wrongly_hidden(picture: Picture, cell: Cell, lit: Rgb) {
  spec game = picture.game
  spec halves = picture.tile(cell, lit)
  claim every name: Name {
    if game.child(name).at == cell {
      any shown: Name {
        tagger = game.new_tag()?.chaser
        game.child(shown).at == cell
          and halves[0] == picture.figure(shown)[0]
          and (shown == name
            or shown == tagger
            or name != tagger and (shown == game.chaser or name != game.chaser and name != :player))
      }
    }
  }
}

// Bare paving is blank just where a child would have no shadow, so a runner can trust it.
pub proof fn blank_paving_is_shelter(picture: Picture, cell: Cell, lit: Rgb) {
  spec game = picture.game
  spec halves = picture.tile(cell, lit)
  claim if cell.is_open(game.square)
      and game.shadows.at(cell) is none
      and every body in game.children { body.at != cell } {
    (halves[0].text == " ")
      == every source in game.lights { source.shadow(cell, false, game.square).is_empty() }
  }
}

// A lamp is drawn as dead just when it isn't among the lights that the shadows are cast from.
pub proof fn a_dead_lamp_gives_no_light(picture: Picture, cell: Cell, lit: Rgb) {
  spec game = picture.game
  spec halves = picture.tile(cell, lit)
  claim if game.square.lamps().has(cell) {
    every shown in halves {
      (shown.text == "x") == not game.lights.has(light.streetlamp(cell))
    }
  }
}

// With 16 or 256 colors, the ground and the marks on it can be told apart, and from any child.
pub proof fn ground_has_its_own_colors(picture: Picture, cell: Cell, lit: Rgb) {
  spec game = picture.game
  spec halves = picture.tile(cell, lit)
  claim if picture.palette is :ansi16 | :ansi256 and shows_ground(game, cell) {
    every shown in halves {
      is_ground_color(shown.style.background, picture.palette)
        and is_ground_color(shown.style.color, picture.palette)
        and (shown.text == " " or shown.style.color != shown.style.background)
    }
  }
}

// With 16, no ink on the paving relies on a bright color to stand out.
pub proof fn paving_needs_no_brights(picture: Picture, cell: Cell, lit: Rgb) {
  spec game = picture.game
  spec halves = picture.tile(cell, lit)
  claim if picture.palette is :ansi16 and cell.is_open(game.square) {
    every shown in halves {
      differ_without_brights(shown.style.color, shown.style.background)
    }
  }
}

// With 16, it's only red in the glow of a tag.
pub proof fn only_a_tag_reddens_ground(picture: Picture, cell: Cell, lit: Rgb) {
  spec game = picture.game
  spec halves = picture.tile(cell, lit)
  claim if picture.palette is :ansi16 and shows_ground(game, cell) {
    every shown in halves {
      if shown.style.background is :numbered(1 | 9) {
        game.last_tag is some(tag) and game.clock - tag.clock < 16 and tag.at.steps_apart(cell) < 4
      }
    }
  }
}

// The arrow changes one character of the next step's cell, unless there's a tag there.
pub proof fn the_arrow_changes_one_half(picture: Picture, cell: Cell, lit: Rgb) {
  spec game = picture.game
  spec halves = picture.tile_with_arrow(cell, lit)
  claim if picture.next_step is some(direction)
      and game.child(:player).at.step(direction, game.square) == cell
      and game.new_tag()?.at != cell {
    under = picture.tile(cell, lit)
    halves[0] == under[0]
      and halves[1].text == arrow(direction)
      and halves[1].style.background == under[1].style.background
      and (not halves[1].style.reverse and not under[1].style.reverse
        or halves[1].style == under[1].style)
  } else {
    halves == picture.tile(cell, lit)
  }
}

// Nothing else is drawn as an arrow, so the player can trust any that they see.
pub proof fn no_arrow_is_made_up(picture: Picture, cell: Cell, lit: Rgb) {
  spec game = picture.game
  spec halves = picture.tile_with_arrow(cell, lit)
  claim every shown in halves {
    player = game.child(:player).at
    (shown.text != "↑"
        or picture.next_step == :up and cell.x == player.x and cell.y == player.y - 1)
      and (shown.text != "↓"
        or picture.next_step == :down and cell.x == player.x and cell.y == player.y + 1)
      and (shown.text != "←"
        or picture.next_step == :left and cell.x == player.x - 1 and cell.y == player.y)
      and (shown.text != "→"
        or picture.next_step == :right and cell.x == player.x + 1 and cell.y == player.y)
  }
}

// In 16 colors, whatever is drawn on paving shows, even if the terminal lacks the bright ones.
pub proof fn the_arrow_needs_no_brights(picture: Picture, cell: Cell, lit: Rgb) {
  spec game = picture.game
  spec halves = picture.tile_with_arrow(cell, lit)
  claim if picture.palette is :ansi16 and cell.is_open(game.square) {
    every shown in halves {
      differ_without_brights(shown.style.color, shown.style.background)
    }
  }
}

// Whether the cell is drawn as paving, a hedge or water.
spec fn shows_ground(game: Game, cell: Cell) -> Bool {
  cell.ground(game.square) is :hedge | :water
    or cell.is_open(game.square)
      and game.shadows.at(cell) is none
      and every body in game.children { body.at != cell }
}

// The terminal has this very color, so it won't show another instead, and nobody wears it.
spec fn is_ground_color(shown: Color, palette: ColorSupport) -> Bool {
  shown is :numbered(number) and (number < 16) == (palette is :ansi16) and every name: Name {
    shown != styles.badge(name, false, palette).background
      and shown != styles.badge(name, true, palette).color
  }
}
