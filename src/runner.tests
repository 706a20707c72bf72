import ./staging

test "a runner heads for a winner who is nearby, to lead the chaser there" {
  // The others take turns at being it, while the player keeps out of it.
  (aside, huddle) = (Cell { x: 38, y: 1 }, Cell { x: 27, y: 3 })
  var staged = Game.new(:bo, places: [aside, huddle, huddle, huddle, huddle])
  staging.play(edit staged, 170)
  expect staged.winners() == [:player] and staged.chaser == :bo

  danger = walking.distances_to([huddle])
  var rng = random.new(1), lured = 0
  for _ in 0..100 {
    var runner = Runner.new()
    _ = runner.next_move(staged, :jo, danger, edit rng)
    if runner.spot == aside { lured += 1 }
  }

  expect lured >= 50
}
