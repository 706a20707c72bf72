import ./square { Cell }

const start = Cell { x: 14, y: 9 }

fn run(edit controls: Controls, ticks: Int) -> Cell {
  var player = Child.new(start)
  for _ in 0..ticks { player.act(controls.next_move(player), :fountain) }
  player.at
}

test "a direction holds until the player stops" {
  var controls = Controls.new()
  controls.turn(:left)
  expect run(edit controls, 9) == Cell { x: 11, y: 9 }
  controls.stop()
  expect run(edit controls, 9) == start
}

test "two quick turns each get a step, even if the first key repeats" {
  var controls = Controls.new()
  for _ in 0..each(1, 3) { controls.turn(:up) }
  controls.turn(:left)
  expect run(edit controls, 9) == Cell { x: 12, y: 8 }
}

test "stopping doesn't make the player stand up" {
  var controls = Controls.new()
  controls.toggle_duck()
  controls.stop()
  expect controls.next_move(Child.new(start)) == Move { is_ducking: true }
}
