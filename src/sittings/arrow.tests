// The arrow that marks the player's next step.
import random
import ../app { App }
import ../evening { Evening }
import ../game { Game }
import ../reading { Screen, arrows }
import ../square { Cell }
import ../staging
import ../view { Sitting }

test "in the countdown, the arrow follows each key at once, and X takes it away" {
  ticks = each(0, 1, 5)
  var sitting = Sitting.at_title()
  expect sitting.arrows_after("1", ticks).is_empty()
  expect sitting.player_at() == Cell { x: 19, y: 13 }
  expect sitting.arrows_after("\x1b[A", ticks) == ["(19, 12) .↑"]
  expect sitting.arrows_after("\x1b[B", ticks) == ["(19, 14) .↓"]
  expect Screen(sitting.frame()).text_at(Cell { x: 19, y: 12 }) == ". "
  expect sitting.arrows_after("p", ticks) == ["(19, 14) .↓"]
  expect sitting.arrows_after("px", ticks).is_empty()
}

test "a key that's pressed while the terminal is too small still aims the arrow" {
  var sitting = Sitting.at_title()
  _ = sitting.play("1")
  sitting.session.resize((80, 23))
  _ = sitting.play("w", 80)
  sitting.session.resize((80, 24))
  expect sitting.screen().contains("Ready in 3") and arrows(sitting.frame()) == ["(19, 12) .↑"]
}

test "while I count, the arrow shows the last way that I chose" {
  var sitting = Sitting.at(Game.new(:player))
  expect sitting.arrows_after("", 10).is_empty()
  expect sitting.arrows_after(each("\x1b[A", "\x1b[D\x1b[A")) == ["(19, 12) .↑"]
  for _ in 11..=40 {
    expect sitting.arrows_after("", 1) == ["(19, 12) .↑"]
    expect sitting.player_at() == Cell { x: 19, y: 13 }
  }

  expect sitting.arrows_after("", 1).is_empty() and sitting.player_at() == Cell { x: 19, y: 12 }
}

test "the arrow goes ahead of me, as far as a hedge" {
  var sitting = Sitting.getting_ready()
  expect sitting.arrows_after("\x1b[B", 61) == ["(19, 15) .↓"]
  expect sitting.app.game.clock == 1 and sitting.player_at() == Cell { x: 19, y: 14 }
  expect sitting.arrows_after("", 3).is_empty() and sitting.player_at() == Cell { x: 19, y: 15 }
  expect Screen(sitting.frame()).text_at(Cell { x: 19, y: 16 }) == "%%"
}

test "of two quick turns, the arrow shows the first and then the second, ducking or not" {
  (keys, ticks_per_step) = each(("w", 3), (" w", 6))
  var sitting = Sitting.alone_at(Cell { x: 38, y: 19 }, :fountain)
  _ = sitting.play(keys, 1)
  expect sitting.player_at() == Cell { x: 38, y: 18 }
  expect sitting.arrows_after("\x1b[D\x1b[A") == ["(37, 18)  ←"]
  for _ in 1..ticks_per_step { expect sitting.arrows_after("", 1) == ["(37, 18)  ←"] }
  expect sitting.arrows_after("", 1) == ["(37, 17)  ↑"]
  expect sitting.player_at() == Cell { x: 37, y: 18 }
}

test "the arrow leads onto a bridge, and stays through a pause" {
  var sitting = Sitting.alone_at(Cell { x: 19, y: 13 }, :canal)
  expect sitting.arrows_after("w", 4) == ["(19, 10) .↑"]
  expect sitting.player_at() == Cell { x: 19, y: 11 }
  expect sitting.arrows_after("pax", 20) == ["(19, 10) .↑"]
  expect sitting.arrows_after("p", 3) == ["(19, 9) .↑"]
}

test "there's no arrow onto water, a lamp or a kiosk, or over the square's edge" {
  (x, y, key) = each((18, 11, "w"), (39, 12, "d"), (12, 3, "a"), (35, 13, "s"), (19, 0, "w"))
  var sitting = Sitting.alone_at(Cell { x, y }, :canal)
  expect sitting.play(key) == Sitting.alone_at(Cell { x, y }, :canal).screen()
  expect sitting.arrows_after("", 3).is_empty() and sitting.player_at() == Cell { x, y }
}

test "there's no arrow on the title" {
  var sitting = Sitting.at_title()
  for key in ["w", "a", "s", "d"] { expect sitting.arrows_after(key, 5).is_empty() }
}

test "once time's up there's no arrow, until I press a direction in the next countdown" {
  set_time_limit(120s)

  // The others tag each other in a huddle, while I run along a row that no card covers.
  var staged = staging.huddle(:bo, aside: (:player, Cell { x: 0, y: 19 }))
  staging.play(edit staged, staged.ticks_left() - 100)
  var sitting = Sitting.of(App.playing(staged, random.new(1), Evening.new()))
  expect sitting.arrows_after("d", 100).size == 1 and sitting.app.game.is_over()

  expect sitting.play("", 1).contains("Time's up!") and not sitting.app.recorder.clips.is_empty()
  while sitting.app.phase is not :results { expect arrows(sitting.next_frame()).is_empty() }
  expect sitting.arrows_after("w", 1).is_empty()
  expect sitting.arrows_after("\r", 30).is_empty() and sitting.screen().contains("Ready in 2")
  expect sitting.arrows_after("a") == ["(18, 13) ░←"]  // My own shadow falls there.
}
