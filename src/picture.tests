import random
import ./child { Move }
import ./hud
import ./reading { Screen }
import ./square { Square }
import ./staging { in_shade, play, scene }
import ./traffic

fn shown(
  played: Game,
  next_step: Direction? = none,
  palette: ColorSupport = :true_color,
) -> Screen {
  Screen(hud.scene(Picture { game: played, palette, next_step }))
}

// Checks both halves of each open cell against who's standing there and whose shadow it holds.
fn expect_true_picture(played: Game) {
  screen = shown(played)
  for cell in square.cells {
    if not cell.is_open(played.square) { continue }
    (left, right) = (screen.left(cell), screen.right(cell))
    here = Name.all.filter(name => played.child(name).at == cell)
    owner = played.shadows.at(cell)?.owner
    if owner is some(name) and here != [name] {
      expect right == ('░', styles.shadow(name, :true_color))
      expect (left == right) == here.is_empty()
    } else {
      expect left.0 != '░' and right.0 != '░'
    }

    if here is [name] {
      letters = if played.child(name).is_ducking { name.ducked } else { name.upright }
      expect letters.starts_with("{left.0}") and (right.0 == '░' or letters.ends_with("{right.0}"))
      if name == played.chaser and played.count_left == 0 { expect left.1.reverse }
    }

    // Nobody else is marked as it.
    if left.1.reverse or right.1.reverse { expect here.has(played.chaser) }
  }
}

test "all through a round, each child and shadow is drawn where it is, and only one child is red" {
  set_time_limit(120s)
  place = each(Square.all)
  var rng = random.new(4)
  for played in staging.computer_round(:al, place, edit rng) {
    if played.clock % 17 == 0 or played.new_tag() is not none { expect_true_picture(played) }
  }
}

test "a keeper's window shows whether it's asleep, warning or lit" {
  var staged = scene(:bo, in_shade, Cell { x: 20, y: 5 })
  (ticks, sign) = each((0, "zz"), (20, "HEY!"), (50, "SHOO"))
  play(edit staged, ticks)
  expect Picture { game: staged, palette: :true_color }.draw().text().lines()[5].contains(sign)
}

test "no two children's shadows look alike" {
  for name in Name.all {
    expect Name.all.count(
      other => shadow_glyph(other, :true_color) == shadow_glyph(name, :true_color)
    ) == 1
  }
}

test "a tag shows the chaser's foot on the shadow" {
  var staged = scene(:player, Cell { x: 26, y: 5 }, Cell { x: 20, y: 5 })
  play(edit staged, 1, Move { direction: :left })
  expect shown(staged).text_at(Cell { x: 25, y: 5 }) == "M░"
}

test "the chaser and the player can both be seen in a crowd" {
  expect shown(scene(:vi, in_shade, in_shade)).text_at(in_shade) == "VM"
}

test "the player can be seen on a lit cell that another runner shares" {
  lit = Cell { x: 20, y: 5 }
  expect shown(scene(each(:jo, :al, :vi), lit, lit)).text_at(lit) == "M░"
}

test "a tag in a crowd shows the foot of the child who made it" {
  lit = Cell { x: 20, y: 5 }
  var staged = Game.new(:vi, places: [in_shade, lit, lit, in_shade, lit])
  play(edit staged, game.count_ticks + 1)
  expect staged.chaser == :bo and shown(staged).text_at(lit) == "V░"
}

test "a car is drawn on its own road, facing the way that it goes" {
  is_on_top_road = each(true, false)
  var played = Game.new(:bo, [traffic.Car { sets_off_at: 0, is_on_top_road }])
  play(edit played, 80)
  lines = Picture { game: played, palette: :true_color }.draw().text().lines()
  expect lines[0].contains("<o[]o=") == is_on_top_road
  expect lines[rows - 1].contains("=o[]o>") != is_on_top_road
}

test "water that a shadow falls on still looks like water, since it can't be stepped on" {
  staged = scene(:bo, Cell { x: 16, y: 8 }, in_shade)
  wet = Cell { x: 19, y: 10 }
  expect staged.shadows.at(wet) is not none and shown(staged).text_at(wet) == "~~"
}

test "shade stops looking like shade when the kiosk's light comes on" {
  var staged = scene(:bo, in_shade, Cell { x: 20, y: 5 })
  hideout = Cell { x: 2, y: 4 }
  expect shown(staged, palette: :no_color).text_at(hideout) == "  "
  play(edit staged, 50)
  expect shown(staged, palette: :no_color).text_at(hideout) == ". "
}

test "the arrow changes one character and its ink, whatever was there" {
  (player, ahead) = (Cell { x: 20, y: 5 }, Cell { x: 21, y: 5 })
  (chaser, bo, jo, before, after) = each(
    (Name.vi, in_shade, in_shade, "░░", "░→"),
    (Name.vi, ahead, in_shade, "BO", "B→"),
    (Name.bo, ahead, in_shade, "B░", "B→"),
    (Name.vi, ahead, ahead, "B░", "B→"),
  )

  staged = Game.new(chaser, places: [player, bo, jo, in_shade, in_shade])
  (plain, marked) = (shown(staged), shown(staged, :right))
  expect plain.text_at(ahead) == before and marked.text_at(ahead) == after

  (under, over) = (plain.right(ahead).1, marked.right(ahead).1)
  expect over == if under.reverse { under } else { tui.Style { ..under, color: over.color } }

  var changed = 0
  for y, row in marked.rows {
    for x, half in row {
      if half != plain.rows[y][x] { changed += 1 }
    }
  }

  expect changed == 1
}

test "the arrow doesn't hide the shadow that a tag is made on, and is back a tick later" {
  ahead = Cell { x: 21, y: 5 }
  var staged = scene(:bo, Cell { x: 20, y: 5 }, ahead)
  expect shown(staged, :right).text_at(ahead) == "B→"
  play(edit staged, 1)
  expect staged.new_tag()?.at == ahead and shown(staged, :right).text_at(ahead) == "B░"
  play(edit staged, 1)
  expect shown(staged, :right).text_at(ahead) == "B→"
}
