import ./light
import ./square { Cell, Square }
import ./staging { in_shade, scene, top_right }

test "a runner keeps well away from a chaser who stands still" {
  var staged = scene(:player, Cell { x: 27, y: 5 }, Cell { x: 20, y: 5 })
  var computer = Computer.new(each(1, 2, 3))
  for _ in 0..40 {
    var moves = computer.next_moves(staged)
    moves[0] = Move {}
    staged.tick(moves)
  }

  expect staged.chaser == :player
  expect staged.child(:bo).at.steps_apart(staged.child(:player).at) > 10
}

test "left to themselves, the children run, duck, shelter and tag, and keep to the rules" {
  set_time_limit(120s)
  place = each(Square.all)
  var rng = random.new(each(1, 2))
  states = staging.computer_round(:bo, place, edit rng)
  var last_steps = [-3; child.count], tags = 0, ducked = Set<Name>(), sheltered = Set<Name>()
  for clock in 1..states.size {
    (before, played) = (states[clock - 1], states[clock])
    if played.chaser != before.chaser { tags += 1 }
    for i, name in Name.all {
      body = played.child(name)
      if body.is_ducking { ducked.add(name) }
      if light.is_shade(body.at, played.square) { sheltered.add(name) }
      if body.at == before.child(name).at { continue }
      expect body.at.steps_apart(before.child(name).at) == 1 and played.clock - last_steps[i] >= 3
      last_steps[i] = played.clock
    }
  }

  expect 8 <= tags <= 45
  expect ducked.size == child.count and sheltered.size == child.count
  expect Name.all.sum(name => Int(states[states.size - 1].time_as_it(name))) == 3600
}

test "crouching in the farthest corner all round doesn't keep the player from being tagged" {
  set_time_limit(120s)
  place = each(Square.all)
  var played = Game.new(:bo, square: place), computer = Computer.new(each(1, 2, 3))
  while played.chaser != :player {
    expect not played.is_over()
    var moves = computer.next_moves(played)
    direction = walking.best_step(played.child(:player).at, [in_shade], played.square, _ => 0)
    moves[0] = Move { direction, is_ducking: direction is none }
    played.tick(moves)
  }
}

// For each computer runner, how many ticks in a row it has been on one cell with another child.
type Stays = [Int; child.count]

fn tick_and_expect_no_long_stay(edit played: Game, moves: Moves, edit stays: Stays) {
  before = played
  played.tick(moves)
  for i, name in Name.all {
    at = played.child(name).at
    is_computer_runner = name != :player and name != played.chaser
    is_sharing = is_computer_runner and played.children.count(body => body.at == at) > 1
    if not is_sharing or at != before.child(name).at { stays[i] = 0 }
    if is_sharing { stays[i] += 1 }
    expect stays[i] <= 10
  }
}

test "if I walk onto Jo while she's resting, she's on another cell within ten ticks" {
  middle = Cell { x: 14, y: 13 }
  var played = Game.new(:bo, places: [middle, top_right, middle, in_shade, in_shade])
  var computer = Computer.new(each(1, 2, 3)), rested = 0

  // I follow her until she has stood for longer than a step could take, and then I step onto her.
  while rested <= 6 or played.child(:player).at != played.child(:jo).at {
    (me, jo) = (played.child(:player).at, played.child(:jo).at)
    is_waiting = me.steps_apart(jo) == 1 and rested <= 6
    direction = if is_waiting { none } else { walking.best_step(me, [jo], played.square, _ => 0) }
    played.tick([Move { direction }, Move {}, computer.next_moves(played)[2], Move {}, Move {}])
    rested = if played.child(:jo).at == jo { rested + 1 } else { 0 }
  }

  for _ in 0..10 {
    played.tick([Move {}, Move {}, computer.next_moves(played)[2], Move {}, Move {}])
  }

  expect played.chaser == :bo and played.child(:jo).at != played.child(:player).at
}

test "while I stand still and win, runners bring the chaser my way, but don't rest on me" {
  set_time_limit(120s)
  mine = Cell { x: 20, y: 13 }
  var played = staging.player_winning(mine), computer = Computer.new(each(1, 2, 3))
  var stays = [0; child.count], has_had_visitor = false
  while played.chaser != :player {
    expect not played.is_over()
    var moves = computer.next_moves(played)
    moves[0] = Move {}
    tick_and_expect_no_long_stay(edit played, moves, edit stays)
    if chaser.runners(played).any(at => 1 <= at.steps_apart(mine) <= 2) { has_had_visitor = true }
  }

  expect has_had_visitor
}

test "no runner rests on another child all round, whether I stand, shelter or pester them" {
  set_time_limit(120s)
  place = each(Square.all)
  (seed, goal) = each((1, some(Cell { x: 20, y: 13 })), (2, some(in_shade)), (3, none))
  var rng = random.new(u64(seed)), stays = [0; child.count]
  var (played, computer) = staging.with_traffic(:bo, place, edit rng)
  while not played.is_over() {
    pestered = played.children[1 + played.clock / 300 % 4].at
    direction =
      walking.best_step(played.child(:player).at, [goal else pestered], played.square, _ => 0)
    var moves = computer.next_moves(played)
    moves[0] = Move { direction }
    tick_and_expect_no_long_stay(edit played, moves, edit stays)
  }
}

test "runners leave a heap of all five children, wherever it is" (
  at: Cell,
  first: Name,
  seed: u64,
) {
  set_time_limit(120s)
  place = each(Square.all)
  if not at.is_open(place) { return }
  var played = Game.new(first, places: [at; child.count], square: place)
  var computer = Computer.new(seed), stays = [1; child.count]
  for _ in 0..60 {
    var moves = computer.next_moves(played)
    moves[0] = Move {}
    tick_and_expect_no_long_stay(edit played, moves, edit stays)
  }
}
