import ./child { Move }

fn after_running(move: Move, ticks: Int) -> Game {
  var played = Game.new()
  for _ in 0..ticks { played.tick([move, Move {}, Move {}, Move {}, Move {}]) }
  played
}

fn text_at(frame: Frame, cell: Cell) -> Text {
  row = frame.text().lines()[cell.y + 1].pad_end(columns).char_list()
  "{row[2 * cell.x]}{row[2 * cell.x + 1]}"
}

test "empty paving is drawn as a shadow just where there is one" {
  played = after_running(Move { direction: each(:left, :right) }, each(0, 20))
  frame = draw(played)
  for cell in square.cells {
    if not cell.is_open() or played.children.any(body => body.at == cell) { continue }
    expect (text_at(frame, cell) == "░░") == (played.shadows.at(cell) is not none)
  }
}

test "no two children's shadows look alike" {
  for name in Name.all {
    expect Name.all.count(other => shadow_glyph(other) == shadow_glyph(name)) == 1
  }
}
