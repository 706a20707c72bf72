// Running, turning and ducking.
import ../game { Game }
import ../square { Cell }
import ../staging
import ../view { Sitting }

test "each steering key leads its own way" {
  (key, x, y) = each(
    ("w", 19, 12),
    ("\x1b[A", 19, 12),
    ("s", 19, 14),
    ("\x1b[B", 19, 14),
    ("a", 18, 13),
    ("\x1b[D", 18, 13),
    ("d", 20, 13),
    ("\x1b[C", 20, 13),
  )

  var sitting = Sitting.new()
  _ = sitting.play(key, 1)
  expect sitting.player_at() == Cell { x, y }
}

test "arrows and letters steer, with or without Caps Lock, and X stops" {
  var sitting = Sitting.new()
  _ = sitting.play(each("\x1b[D", "a", "A"), 6)
  expect sitting.player_at() == Cell { x: 17, y: 13 }
  _ = sitting.play(each("\x1b[B", "s"), 3)
  _ = sitting.play("x", 6)
  expect sitting.player_at() == Cell { x: 17, y: 14 }
}

test "of three quick turns, the second is forgotten" {
  var sitting = Sitting.getting_ready()
  expect sitting.steps_after("\x1b[C", 60 + 1) == [(1, 20, 13)]
  expect sitting.steps_after("\x1b[B\x1b[A\x1b[D", 6) == [(4, 20, 14), (7, 19, 14)]
}

test "Space ducks, and stands up again" {
  var sitting = Sitting.new()
  expect sitting.play(" ", 1).lines()[15].contains("me")
  expect sitting.play(" ", 1).lines()[15].contains("ME")
}

test "ducking and standing up keep my direction" {
  var sitting = Sitting.getting_ready()
  expect sitting.arrows_after("\x1b[C") == ["(20, 13) ░→"]
  expect sitting.arrows_after(" ") == ["(20, 13) ░→"]
  expect sitting.steps_after("", 60 + 13) == [(1, 20, 13), (7, 21, 13), (13, 22, 13)]
  expect sitting.steps_after(" ", 3) == [(16, 23, 13)]
}

test "ducking keeps both of two quick turns" {
  var sitting = Sitting.getting_ready()
  expect sitting.steps_after("\x1b[C", 60 + 1) == [(1, 20, 13)]
  expect sitting.steps_after("\x1b[B\x1b[D ", 12) == [(7, 20, 14), (13, 19, 14)]
}

test "standing up keeps both of two quick turns" {
  var sitting = Sitting.getting_ready()
  expect sitting.steps_after(" \x1b[C", 60 + 1) == [(1, 20, 13)]
  expect sitting.steps_after("\x1b[B\x1b[D ", 6) == [(4, 20, 14), (7, 19, 14)]
}

test "a player who's caught ducking stands up to chase" {
  var sitting = Sitting.at(staging.scene(:bo, Cell { x: 20, y: 5 }, Cell { x: 23, y: 6 }))
  expect sitting.play(" ", 1).contains("Space stand")
  expect sitting.play("", 55).contains("Space duck") and sitting.app.game.chaser == :player
}

test "a duck that's asked for during the count shows in the key help" {
  var sitting = Sitting.at(Game.new(:player))
  expect sitting.play(" ", 1).contains("Space stand")
}

type Input = tick | space | run | stop

test "whatever came before, Space does what the key help says" (is_it: Bool, inputs: List<Input>) {
  set_time_limit(120s)
  var sitting = Sitting.at(Game.new(if is_it { :player } else { :bo }))
  for input in inputs.first_items(20) {
    match input {
      :tick => sitting.app.tick()
      :space => sitting.press(:char(' '))
      :run => sitting.press(:down)
      :stop => sitting.press(:char('x'))
    }
  }

  help = sitting.screen()
  sitting.press(:char(' '))
  while sitting.app.game.clock <= game.count_ticks { sitting.app.tick() }
  is_ducking = sitting.app.game.child(:player).is_ducking
  expect help.contains(if is_ducking { "Space duck" } else { "Space stand" })
}
