// Checks the square as a terminal with 16 or 256 colors shows it, which may not be as it was drawn.
import colors { ColorSupport }
import random
import extra/tui { Color, Style }
import ./child { Name }
import ./game { Game }
import ./hud
import ./picture { Picture }
import ./reading { Brights, Screen, plain_colors }
import ./square { Cell, Direction, Square }
import ./staging { apart, bottom_right, in_light }
import ./traffic

// The screen once it has been sent to a terminal of this kind.
fn on_terminal(played: Game, palette: ColorSupport, next_step: Direction? = none) -> Screen {
  var display = tui.Display.new(tui.Modes { palette }), terminal = tui.Pane.new(80, 24, 0)
  frame = hud.scene(Picture { game: played, palette, next_step })
  _ = terminal.push(display.draw(frame).bytes)
  Screen(terminal.frame(0))
}

// The chaser's color and every child's, as the scoreboard shows them.
fn worn_colors(palette: ColorSupport) -> List<Color> {
  [Name.bo, :jo].flat_map(chaser => {
    scoreboard = on_terminal(Game.new(chaser), palette).rows[0]
    Name.all.map(name => {
      style = scoreboard[10 + 14 * Int(name)].1
      if style.reverse { style.color } else { style.background }
    })
  })
}

const first_sixteen = [
  0x000000, 0xcd0000, 0x00cd00, 0xcdcd00, 0x0000ee, 0xcd00cd, 0x00cdcd, 0xe5e5e5,
  0x7f7f7f, 0xff0000, 0x00ff00, 0xffff00, 0x5c5cff, 0xff00ff, 0x00ffff, 0xffffff,
]

// The red, green and blue that xterm shows.
fn levels(color: Color) -> List<Int> {
  if color is :rgb(r, g, b) { return [Int(r), Int(g), Int(b)] }
  number = if color is :numbered(n) {
    Int(n)
  } else {
    plain_colors.find(color) else panic("{color}")
  }

  if number < 16 {
    return [16, 8, 0].map(shift => (first_sixteen[number] >> shift) & 255)
  }

  if number >= 232 { return List.filled(3, 8 + 10 * (number - 232)) }
  [36, 6, 1].map(place => [0, 95, 135, 175, 215, 255][(number - 16) / place % 6])
}

fn distance(a: [Int], b: [Int]) -> Int { [0, 1, 2].sum(i => (a[i] - b[i]).pow(2)).isqrt() }

// A shadow's character is a quarter ink, and some terminals draw it as that one flat color.
fn blended(shadow: Style) -> List<Int> {
  (ink, paper) = (levels(shadow.color), levels(shadow.background))
  [0, 1, 2].map(i => (ink[i] + 3 * paper[i]) / 4)
}

fn is_near_fresh_tag(played: Game, cell: Cell) -> Bool {
  tag = played.last_tag else return false
  played.clock - tag.clock < 16 and (cell.x - tag.at.x).pow(2) + (cell.y - tag.at.y).pow(2) < 16
}

fn expect_legible(played: Game, palette: ColorSupport, worn: [Color]) {
  screen = on_terminal(played, palette)
  var pavings = List<Color>(), dots = List<Style>(), shadows = List<(Name, Style)>()
  for cell in square.cells {
    ground = cell.ground(played.square)
    if ground is :lamp | :kiosk or played.children.any(body => body.at == cell) { continue }
    for (char, style) in screen.halves(cell) {
      if ground is :paving and played.shadows.at(cell) is some(shadow) {
        shadows.push_unique((shadow.owner, style))
        continue
      }

      expect not worn.has(style.background)
      if char != ' ' {
        expect style.color != style.background and not worn.has(style.color)
      }

      if ground is not :paving { continue }
      pavings.push_unique(style.background)
      if char == '.' { dots.push_unique(style) }
      if style.background is :red | :numbered(9) { expect is_near_fresh_tag(played, cell) }
    }
  }

  if palette is :ansi16 {
    for dot in dots { expect_clear_without_brights(dot) }
  }

  for (owner, style) in shadows {
    for paving in pavings { expect distance(blended(style), levels(paving)) >= 60 }
    for (other, other_style) in shadows {
      if other != owner {
        expect distance(levels(style.color), levels(other_style.color)) >= 80
      }
    }
  }
}

test "on every tick of a round, the dots, the children and each shadow stand out from the ground" {
  set_time_limit(120s)
  place = each(Square.all)
  palette: ColorSupport = each(:ansi16, :ansi256)
  worn = worn_colors(palette)
  var rng = random.new(4)
  for played in staging.computer_round(:al, place, edit rng) {
    expect_legible(played, palette, worn)
  }
}

test "they stand out in the last second too, with a car passing and a kiosk lit" {
  palette: ColorSupport = each(:ansi16, :ansi256)
  worn = worn_colors(palette)
  car = traffic.Car { sets_off_at: 3530, is_on_top_road: each(true, false) }
  (left, right) = (staging.in_shade, bottom_right)
  var staged = Game.new(:bo, [car], [left, Cell { x: 20, y: 5 }, right, left, right])
  staging.play(edit staged, game.round_ticks - 20)
  while not staged.is_over() {
    staging.play(edit staged, 1)
    expect staged.lights.count(source => source.kind is :kiosk | :headlights) == 3
    expect_legible(staged, palette, worn)
  }
}

test "on any terminal, the Canal's bridges and its lit, failing and dead lamps can be told apart" {
  palette: ColorSupport = each(:true_color, :ansi256, :ansi16, :no_color)
  var staged = Game.new(:bo, square: :canal)
  lamp = Cell { x: 11, y: 3 }
  for (tick, look) in [(369, "()"), (370, "!!"), (400, "xx")] {
    staging.play(edit staged, tick - staged.clock)
    screen = on_terminal(staged, palette)
    expect screen.text_at(lamp) == look
    if palette is not :no_color {
      expect screen.left(lamp).1.color != screen.left(lamp).1.background
    }

    for row in screen.rows[11..13] {
      for column, (char, style) in row {
        is_bridge = column / 2 is 7..=9 | 19..=20 | 30..=32
        expect (char == '~') != is_bridge
        if is_bridge and palette is not :no_color {
          expect not row.any(other => other.0 == '~' and other.1 == style)
        }
      }
    }
  }
}

fn luminance(color: Color) -> F64 {
  [r, g, b] = levels(color).map(level => (F64(level) / 255).pow(2.2)) else panic("it has three")
  0.2126 * r + 0.7152 * g + 0.0722 * b
}

// The WCAG's ratio, which should be at least 3 for a symbol.
fn contrast(style: Style) -> F64 {
  (ink, paper) = (luminance(style.color), luminance(style.background))
  (max(ink, paper) + 0.05) / (min(ink, paper) + 0.05)
}

fn expect_clear_without_brights(sent: Style) {
  for brights in Brights.all { expect contrast(brights.show(sent)) >= 3 }
}

const palettes = [ColorSupport.true_color, :ansi256, :ansi16, :no_color]

// Returns the cell's left-hand character.
fn expect_clear_arrow(played: Game, way: Direction, palette: ColorSupport) -> Char {
  cell = played.child(:player).at.step(way, played.square) else panic("the way is blocked")
  (plain, marked) = (on_terminal(played, palette), on_terminal(played, palette, way))
  (char, style) = marked.right(cell)
  expect char == ['↑', '↓', '←', '→'][Int(way)] and marked.left(cell) == plain.left(cell)
  expect style.background == plain.right(cell).1.background
  if palette is :no_color { expect style.color is :usual } else { expect contrast(style) >= 3.5 }
  if palette is :ansi16 { expect_clear_without_brights(style) }

  marked.left(cell).0
}

test "on any terminal, the arrow stands out in the shade, by a lamp and just ahead of headlights" {
  (player, way, ticks, left) = each(
    (Cell { x: 2, y: 4 }, Direction.up, 0, ' '),
    (Cell { x: 13, y: 5 }, Direction.left, 0, '.'),
    (Cell { x: 17, y: 1 }, Direction.up, 91, '.'),
  )

  // On tick 91, its headlights are at column 18, facing left.
  car = traffic.Car { sets_off_at: 1, is_on_top_road: true }
  var staged = Game.new(:bo, [car], apart(player, others: bottom_right))
  staging.play(edit staged, ticks)

  expect car.headlights(91)?.x == 18
  expect expect_clear_arrow(staged, way, each(palettes)) == left
}

test "through a round, the arrow stands out on whatever is ahead of me" {
  set_time_limit(120s)
  place = each(Square.all)
  var rng = random.new(4)
  states = staging.computer_round(:al, place, edit rng)
  for played in states[1..] {
    if played.clock % 29 != 0 and not is_near_fresh_tag(played, played.child(:player).at) {
      continue
    }

    way = Direction.all[rng.below(4)]
    if played.child(:player).at.step(way, place) is some(cell) and played.new_tag()?.at != cell {
      for palette in palettes { _ = expect_clear_arrow(played, way, palette) }
    }
  }
}

test "the arrow stands out on each child, whether or not they're it" {
  (name, is_it) = (each(Name.bo, :jo, :al, :vi), each(true, false))
  var places = [bottom_right; child.count]
  places[Int(Name.player)] = staging.in_shade
  places[Int(name)] = Cell { x: 1, y: 0 }
  staged = Game.new(if is_it { name } else { :player }, places: places)
  expect "{expect_clear_arrow(staged, :right, each(palettes))}" == name.upright[..1]
}

test "the arrow stands out on each child's shadow" {
  var places = [staging.in_shade; child.count]
  places[Int(Name.player)] = Cell { x: 21, y: 6 }
  owner = each(Name.all)
  places[Int(owner)] = Cell { x: 20, y: 5 }
  staged = Game.new(:bo, places: places)
  expect staged.shadows.at(Cell { x: 21, y: 5 })?.owner == owner
  _ = expect_clear_arrow(staged, if owner == :player { :right } else { :up }, each(palettes))
}

test "in 16 colors, the dots and the arrow stand out in a car's beam and in the glow round a tag" {
  car = traffic.Car { sets_off_at: 1, is_on_top_road: true }
  var in_beam = Game.new(:bo, [car], apart(Cell { x: 17, y: 1 }, others: bottom_right))
  staging.play(edit in_beam, 91)
  var in_glow = staging.scene(:player, Cell { x: 26, y: 5 }, Cell { x: 20, y: 5 })
  staging.play(edit in_glow, 1, child.Move { direction: :left })

  (staged, way, paving) =
    each((in_beam, Direction.up, Color.yellow), (in_glow, Direction.down, Color.red))
  player = staged.child(:player).at
  (char, style) = on_terminal(staged, :ansi16).left(Cell { ..player, y: player.y + way.y })
  expect char == '.' and style.background == paving
  expect_clear_without_brights(style)
  expect expect_clear_arrow(staged, way, :ansi16) == '.'
}

test "without bright colors, each child's letters can be read, and only the chaser is red" {
  staged = Game.new(each(Name.all))
  screen = on_terminal(staged, :ansi16)
  for name in Name.all {
    at = staged.child(name).at
    for (letter, sent) in [screen.left(at), screen.rows[0][10 + 14 * Int(name)]] {
      expect "{letter}" == name.upright[..1]
      expect_clear_without_brights(sent)
      style = Brights.none_bright.show(sent)
      coat = if style.reverse { style.color } else { style.background }
      expect (coat is :red) == (name == staged.chaser)
    }
  }
}

test "without bright colors, each shadow has its owner's color, which is far from the others'" {
  brights = each(Brights.all)
  var seen: List<Color> = [:black]
  for name in Name.all {
    staged = Game.new(if name == :bo { :jo } else { :bo })
    screen = on_terminal(staged, :ansi16)
    at = staged.child(name).at
    cell = square.cells.first_where(cell => {
      cell != at and cell.is_open(:fountain) and staged.shadows.at(cell)?.owner == name
    }) else panic("everyone starts in the light")

    (shadow, coat) = (screen.left(cell).1, screen.left(at).1)
    expect Brights.none_bright.show(shadow).color == Brights.none_bright.show(coat).background
    style = brights.show(shadow)
    expect style.background is :black
    for other in seen { expect distance(levels(style.color), levels(other)) >= 80 }
    seen.push(style.color)
  }
}

test "without bright colors, the lamps, the cars, the kiosks' signs and the scoreboard still show" {
  car = traffic.Car { sets_off_at: 1, is_on_top_road: true }
  var staged = Game.new(:bo, [car], apart(Cell { x: 1, y: 3 }, others: in_light), :canal)
  var seen = Set<Char>()
  while staged.clock <= 400 {
    for row in on_terminal(staged, :ansi16).rows {
      for (char, sent) in row {
        // A hedge or an awning is known by its background.
        if char is ' ' | '%' | '#' { continue }
        seen.add(char)
        style = Brights.none_bright.show(sent)
        expect (char, style.color) != (char, style.background)
      }
    }

    staging.play(edit staged, 10)
  }

  expect "(!x[zHS".chars.all(char => seen.has(char))
}
