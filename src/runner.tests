import ./staging

test "a runner heads for a cell beside a winner who is nearby, to lead the chaser there" {
  aside = Cell { x: 38, y: 1 }
  staged = staging.player_winning(aside)
  danger = walking.distances_to([staged.child(:bo).at], staged.square)
  var rng = random.new(1), lured = 0
  for _ in 0..100 {
    var runner = Runner.new()
    _ = runner.next_move(staged, :jo, danger, edit rng)
    expect runner.spot != aside
    if runner.spot is some(spot) and spot.steps_apart(aside) <= 2 { lured += 1 }
  }

  expect lured >= 50
}
