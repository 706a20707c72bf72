import ./square { Cell }
import ./staging

test "any child may be it first, in an evening or in a single round" {
  single: Square? = each(none, :fountain, :market, :canal)
  rounds = List.filled_by(100, seed => {
    var started = App.new(random.new(u64(seed)))
    if single is some(square) { started.begin_single_round(square) } else { started.go_on() }
    started
  })

  for name in Name.all {
    expect rounds.count(started => started.game.chaser == name) >= 10
  }
}

test "a car's headlights come by in the first quarter of a minute" {
  var started = App.getting_ready(:fountain, none, random.new(each(1, 2)))
  while not started.game.lights.any(source => source.kind is :headlights) {
    expect started.game.clock < 300
    started.tick()
  }
}

test "a round isn't the same as the one before it" {
  var started = App.new(random.new(1))
  before = started.game
  started.go_on()
  expect started.phase is :playing and started.game != before
}

test "Enter and R do nothing in the middle of a round" {
  var started = App.getting_ready(:fountain, none, random.new(1))
  for _ in 0..countdown_ticks + 10 { started.tick() }
  started.go_on()
  started.replay_again()
  expect started.phase is :playing and started.game.clock == 10
}

test "a player who holds a direction, or keeps pressing it, runs at the full speed limit" {
  var started = App.playing(Game.new(:bo), random.new(1))
  is_repeating = each(true, false)
  started.controls.turn(:left)
  for _ in 0..30 {
    if is_repeating { started.controls.turn(:left) }
    started.tick()
  }

  expect started.game.child(:player).at.x == 19 - 10
}

test "a player who's it can still choose to duck" {
  var started = App.playing(Game.new(:player), random.new(1))
  started.controls.toggle_duck()
  for _ in 0..game.count_ticks + 3 { started.tick() }
  expect started.game.chaser == :player and started.game.child(:player).is_ducking
}

test "of two quick turns, the next step is the second if the first is blocked" {
  var started = App.playing(Game.new(:bo), random.new(1))
  started.controls.turn(:up)
  started.tick()
  for direction in [Direction.left, :up] { started.controls.turn(direction) }
  expect started.next_step() == :left

  started.controls.stop()
  for direction in [Direction.up, :left] { started.controls.turn(direction) }
  expect started.game.child(:player).at == Cell { x: 19, y: 12 } and started.next_step() == :left
}

// Finds the next step by playing on with no keys. Gives up if the player is tagged before it.
fn expect_foretold_step(take ahead: App) {
  (foretold, from) = (ahead.next_step(), ahead.game.child(:player).at)

  // That's time enough to count, to try a turn that's blocked and to make another.
  for _ in 0..ahead.countdown + ahead.game.count_left + 2 * child.full_stride {
    ahead.tick()
    to = ahead.game.child(:player).at
    if to != from {
      expect foretold is some(way) and (from.x + way.x, from.y + way.y) == (to.x, to.y)
      return
    }

    if ahead.game.new_tag()?.caught == :player { return }
  }

  expect foretold is none
}

test "whatever is typed, the step that's foretold is the next one that's taken" {
  set_time_limit(120s)
  var rng = random.new(5), ticks_counting = 0
  var started = App.getting_ready(each(Square.all), none, random.new(each(1, 2)))
  for _ in 0..1500 {
    while rng.chance(0.4) {
      match rng.below(10) {
        0 => started.controls.stop()
        1 => started.controls.toggle_duck()
        else => started.controls.turn(Direction.all[rng.below(4)])
      }
    }

    expect_foretold_step(started)
    started.tick()
    if started.game.chaser == :player and started.game.count_left > 0 { ticks_counting += 1 }
  }

  expect ticks_counting >= game.count_ticks
}

test "a player who's caught ducking stands up, and is still heading the same way" {
  var started = App.playing(staging.huddle(:bo), random.new(1))
  started.controls.toggle_duck()
  while started.game.chaser != :player {
    expect not started.game.is_over()
    way: Direction = if started.game.child(:player).at.x < 28 { :right } else { :left }
    started.controls.turn(way)
    started.tick()
    expect started.next_step() == way
  }

  expect not started.controls.is_ducking
}
