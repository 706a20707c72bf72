// Q, and the question that it asks.
import random
import ../app { App }
import ../reading { Screen }
import ../square { Cell }
import ../staging
import ../view { Sitting }

test "a stray Q in round 2 only asks, and I go on with nothing lost" {
  set_time_limit(120s)
  var sitting = Sitting.getting_ready()
  _ = sitting.end_round_with([40, 20, 40, 50, 30])
  _ = sitting.play("\rd", 61)
  before = sitting.app.game
  expect before.square is :market and sitting.player_at() == Cell { x: 20, y: 13 }

  status = sitting.play("q".repeat(10) + "a ", 100).lines()[23]
  expect not sitting.session.has_quit() and sitting.app.game == before
  expect status.starts_with(" Quit this game?  ") and status.trim().ends_with("  Y quit  P go on")

  _ = sitting.play("p", 6)
  expect Screen(sitting.frame()).text_at(Cell { x: 22, y: 13 }) == "ME"
  expect sitting.end_round_with([50, 10, 40, 30, 50]).has("ME 40.00 50.00 90.00")
}

test "outside a round, Y does nothing and one Q quits" {
  set_time_limit(120s)
  var staged = staging.huddle(:bo)
  staging.play(edit staged, staged.ticks_left() - 50)
  var ended = App.playing(staged, random.new(1))
  while ended.phase is :playing { ended.tick() }

  for (app, keys, message) in [
    (App.new(random.new(1)), "", "Press Enter to play."),
    (ended, "", "Time's up!"),
    (ended, "\r", "REPLAY 1/"),
    (ended, "\r\r", "Time to go home."),
  ] {
    var sitting = Sitting.of(app)
    shown = sitting.play(keys)
    expect shown.contains(message) and sitting.play("y") == shown and not sitting.session.has_quit()
    _ = sitting.play("q")
    expect sitting.session.has_quit()
  }
}

test "Q goes by the terminal's size, even before a frame has been drawn at that size" {
  size = each((80, 24), (79, 24), (80, 23), (1, 1), (0, 0))
  var sitting = Sitting.new(size)
  if each(false, true) {
    sitting = Sitting.new(if size == (80, 24) { (79, 24) } else { (80, 24) })
    _ = sitting.frame()
    sitting.session.resize(size)
  }

  sitting.session.send_keys("q")
  _ = sitting.frame()
  expect sitting.session.has_quit() == (size != (80, 24))
}

test "the question outlasts a terminal that's too small, and Y answers it there too" {
  var sitting = Sitting.new()
  expect sitting.play("q").contains("Quit this game?")
  asking = sitting.frame().runs()
  sitting.session.resize((79, 24))
  expect sitting.screen().trim() == "Make the terminal at least 80 by 24, or press Q to quit."
  sitting.session.resize((80, 24))
  expect sitting.frame().runs() == asking and not sitting.session.has_quit()
  sitting.session.resize((79, 24))
  _ = sitting.play("y")
  expect sitting.session.has_quit()
}

table Happening | keys: Str {
  q             | "q"
  capital_q     | "Q"
  y             | "y"
  p             | "p"
  enter         | "\r"
  left          | "a"
  two_turns     | "sd"
  duck          | " "
  halt          | "x"
  other_keys    | "nr123"
  beat          | ""
  resize        | ""
}

type Mode = running | resting | asking | gone

table mode_after(mode: Mode, happening: Happening, fits: Bool) -> Mode {
  _                   | :q or :capital_q | false => :gone
  :running            | :q or :capital_q | _     => :asking
  :running            | :p               | _     => :resting
  :resting            | :q or :capital_q | _     => :gone
  :asking             | :y               | _     => :gone
  :resting or :asking | :p or :enter     | _     => :running
  _                   | _                | _     => mode
}

// The twin only gets the steering and the ticks that come while the game is running.
test "whatever is typed, a round only ends when I mean it to, and a pause loses nothing" {
  set_time_limit(120s)
  var rng = random.new(u64(each(0..150)))
  var sitting = if rng.chance(0.5) { Sitting.getting_ready() } else { Sitting.new() }
  var twin = Sitting.of(sitting.app), mode = Mode.running, fits = true
  for _ in 0..30 {
    happening = Happening.all[rng.below(Happening.all.size)]
    if happening is :resize {
      fits = not fits
      sitting.session.resize((if fits { 80 } else { 79 }, 24))
    }

    ticks = if happening is :beat { 1 } else { 0 }
    shown = sitting.play(happening.keys, ticks)
    next = mode_after(mode, happening, fits)
    if mode is :running and next is :running {
      _ = twin.play(happening.keys, if fits { ticks } else { 0 })
    }

    mode = next

    expect sitting.session.has_quit() == (mode is :gone)
    if mode is :gone { return }
    expect shown.contains("Quit this game?") == (fits and mode is :asking)
    expect shown.contains("Paused.") == (fits and mode is :resting)
    expect sitting.app.game == twin.app.game and sitting.app.countdown == twin.app.countdown
    expect sitting.app.controls == twin.app.controls and sitting.app.evening == twin.app.evening
  }
}
