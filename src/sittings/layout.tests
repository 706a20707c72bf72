// How the screen fits the terminal.
import ../game { Game }
import ../square { Cell, Square }
import ../view { Sitting }

test "the square fits a standard terminal, and is centered on a larger one" {
  var standard = Sitting.new(), large = Sitting.new((100, 30))
  expect standard.screen().lines()[7].cut_text("()").0.char_count() == 22
  expect large.screen().lines()[10].cut_text("()").0.char_count() == 32
}

test "the game waits while the terminal is too small" {
  var sitting = Sitting.new(each((79, 24), (80, 23)))
  expect sitting.play("a", 5).contains("at least 80 by 24")
  expect sitting.player_at() == Cell { x: 19, y: 13 } and sitting.app.game.clock == 0
  sitting.session.resize((80, 24))
  expect sitting.play("", 20).starts_with(" 2:59") and sitting.app.game.clock == 20
}

test "no keys, at any size of screen, upset the game" (keys: Text, width: u8, height: u8) {
  set_time_limit(120s)
  var sitting = Sitting.new((Int(width), Int(height)))
  expect sitting.play(keys, 2).lines().size <= height
}

test "the longest status lines don't run into their keys" {
  set_time_limit(120s)
  var sitting = Sitting.at_title()
  expect sitting.screen().lines()[23].trim()
    == "Press Enter to play.                                1/2/3 single round  Q quit"
  expect sitting.play("\r ").lines()[23].trim()
    == "Round 1 of 3: Fountain Square. Ready in 3     Arrows run  Space stand  P pause"

  sitting = Sitting.at(Game.new(:player))
  expect sitting.play(" ", 40).lines()[23].trim()
    == "You're it! Step on a shadow.  Arrows run  X stop  Space stand  P pause  Q quit"
  _ = sitting.play(" ")
  _ = sitting.finish_round()
  expect sitting.screen().lines()[23].trim()
    == "Time to go home.      Enter new evening  1/2/3 single round  R replays  Q quit"
}
