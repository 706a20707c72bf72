import ./child { Move }
import ./staging { in_shade, play, scene }

fn text_at(frame: Frame, cell: Cell) -> Text {
  row = frame.text().lines()[cell.y + 1].pad_end(columns).char_list()
  "{row[2 * cell.x]}{row[2 * cell.x + 1]}"
}

test "empty paving is drawn as a shadow just where there is one" {
  var played = Game.new(:bo)
  play(edit played, each(0, 20), Move { direction: each(:left, :right) })
  frame = draw(played)
  for cell in square.cells {
    if not cell.is_open() or played.children.any(body => body.at == cell) { continue }
    expect (text_at(frame, cell) == "░░") == (played.shadows.at(cell) is not none)
  }
}

test "no two children's shadows look alike" {
  for name in Name.all {
    expect Name.all.count(other => shadow_glyph(other) == shadow_glyph(name)) == 1
  }
}

test "a tag shows the chaser's foot on the shadow" {
  var staged = scene(:player, Cell { x: 26, y: 5 }, Cell { x: 20, y: 5 })
  play(edit staged, 1, Move { direction: :left })
  expect text_at(draw(staged), Cell { x: 25, y: 5 }) == "M░"
}

test "the chaser and the player can both be seen in a crowd" {
  expect text_at(draw(scene(:vi, in_shade, in_shade)), in_shade) == "VM"
}

test "a car is drawn on its own road, facing the way that it goes" {
  is_on_top_road = each(true, false)
  var played = Game.new(:bo, [traffic.Car { sets_off_at: 0, is_on_top_road }])
  play(edit played, 80)
  lines = draw(played).text().lines()
  expect lines[0].contains("<o[]o=") == is_on_top_road
  expect lines[rows - 1].contains("=o[]o>") != is_on_top_road
}

expect sky(0) == sunset and sky(100) == sunset and sky(game.round_ticks).r < sky(1800).r < sunset.r
