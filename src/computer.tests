import ./light
import ./square { Cell }
import ./staging { scene }
import ./traffic

test "a runner keeps well away from a chaser who stands still" {
  var staged = scene(:player, Cell { x: 27, y: 5 }, Cell { x: 20, y: 5 })
  var computer = Computer.new(each(1, 2, 3))
  for _ in 0..40 {
    var moves = computer.next_moves(staged)
    moves[0] = Move {}
    staged.tick(moves)
  }

  expect staged.chaser == :player
  expect staged.child(:bo).at.steps_apart(staged.child(:player).at) > 10
}

test "left to themselves, the children run, duck, shelter and tag, and keep to the rules" {
  set_time_limit(120s)
  var rng = random.new(each(1, 2)), computer = Computer.new(rng.next())
  var played = Game.new(:bo, traffic.timetable(3600, edit rng))
  var last_steps = [-3; child.count], tags = 0, ducked = Set<Name>(), sheltered = Set<Name>()
  while not played.is_over() {
    before = played
    played.tick(computer.next_moves(played))
    if played.chaser != before.chaser { tags += 1 }
    for i, name in Name.all {
      body = played.child(name)
      if body.is_ducking { ducked.add(name) }
      if light.is_shade(body.at) { sheltered.add(name) }
      if body.at == before.child(name).at { continue }
      expect body.at.steps_apart(before.child(name).at) == 1 and played.clock - last_steps[i] >= 3
      last_steps[i] = played.clock
    }
  }

  expect 8 <= tags <= 45
  expect ducked.size == child.count and sheltered.size == child.count
  expect Name.all.sum(name => Int(played.time_as_it(name))) == 3600
}

test "crouching in the farthest corner all evening doesn't keep the player from being tagged" {
  set_time_limit(120s)
  var played = Game.new(:bo), computer = Computer.new(each(1, 2, 3))
  while played.chaser != :player {
    expect not played.is_over()
    var moves = computer.next_moves(played)
    direction = walking.best_step(played.child(:player).at, [staging.in_shade], _ => 0)
    moves[0] = Move { direction, is_ducking: direction is none }
    played.tick(moves)
  }
}
