fn after_ticks(start: Cell, move: Move, ticks: Int) -> Cell {
  var child = Child.new(start)
  for _ in 0..ticks { child.act(move, :fountain) }
  child.at
}

const corner = Cell { x: 0, y: 0 }

test "a child runs 20 cells in three seconds, and creeps 10 while ducking" {
  expect tick_length * ticks_per_second == 1s
  expect after_ticks(corner, Move { direction: :right }, 60).x == 20
  expect after_ticks(corner, Move { direction: :right, is_ducking: true }, 60).x == 10
}

test "the edge, the fountain, a hedge, a kiosk and a lamp each stop a child" {
  expect after_ticks(corner, Move { direction: each(:up, :left) }, 60) == corner
  for (row, last_column) in [(9, 16), (3, 3), (12, 3)] {
    expect after_ticks(Cell { x: 0, y: row }, Move { direction: :right }, 200).x == last_column
  }

  expect after_ticks(Cell { x: 11, y: 0 }, Move { direction: :down }, 60).y == 4
}

test "whatever a child tries, its steps are three ticks apart" (moves: List<Move>) {
  var child = Child.new(Cell { x: 14, y: 9 }), last_step = -3
  for tick, move in moves {
    before = child.at
    child.act(move, :fountain)
    if child.at == before { continue }
    expect child.at.steps_apart(before) == 1 and tick - last_step >= 3
    last_step = tick
  }
}

expect Name.all.size == count
