// The title, and the countdown before a round.
import ../game
import ../reading { Screen, frame_of, scene_of }
import ../square { Cell, Square }
import ../view { Sitting }

test "the children play behind the title for as long as it's up, and Enter starts afresh" {
  set_time_limit(120s)
  var sitting = Sitting.at_title()
  for _ in 0..game.round_ticks + 100 { sitting.app.tick() }
  expect sitting.screen().contains("Press Enter to play.") and sitting.app.game.clock == 100
  expect sitting.play("\r").starts_with(" 3:00") and sitting.app.phase is :playing
}

test "on the title, each digit begins a round in its own square" {
  (key, title) = each(("1", "Fountain Square"), ("2", "The Market"), ("3", "The Canal"))
  var sitting = Sitting.at_title()
  expect sitting.play("04").contains("{key} {title}") and sitting.app.game.square is :fountain
  expect sitting.play(key).lines()[23].starts_with(" {title}. Ready in 3  ")
}

test "nothing moves in the countdown, Enter doesn't skip it, and my key waits for the round" {
  var sitting = Sitting.getting_ready()
  start = sitting.app.game
  var frame = sitting.frame()
  for tick in 0..60 {
    lines = frame.text().lines()
    expect lines[23].starts_with(" Round 1 of 3: Fountain Square. Ready in {3 - tick / 20}  ")
    expect lines[0].words().list().join(" ") == "3:00 ME 0.00 BO 0.00 JO 0.00 AL 0.00 VI 0.00"
    expect scene_of(frame) == scene_of(frame_of(start, if tick > 25 { :left } else { none }))
    expect Screen(frame).right(start.child(:bo).at).1.reverse
    if tick == 25 { sitting.session.send_keys("\x1b[D\r") }
    frame = sitting.next_frame()
  }

  expect frame.text().contains("Bo is it.") and sitting.app.game == start
  expect sitting.player_at() == Cell { x: 19, y: 13 }
  _ = sitting.next_frame()
  expect sitting.player_at() == Cell { x: 18, y: 13 }
  expect sitting.app.game.clock == 1 and sitting.app.game.count_left == 39
}

test "I begin the round ducking if I asked to, and going the way that I chose last" {
  var sitting = Sitting.getting_ready()
  expect sitting.play(" a", 30).contains("Space stand")
  expect Screen(sitting.frame()).text_at(sitting.player_at()) == "ME"
  _ = sitting.play("d", 31)
  expect Screen(sitting.frame()).text_at(Cell { x: 20, y: 13 }) == "me"
}

test "the countdown waits while it's paused, or the terminal is too small" {
  var sitting = Sitting.getting_ready()
  expect sitting.play("", 19).contains("Ready in 3")
  expect sitting.play("p", 70).contains("Paused.")
  expect sitting.play(each("p", "\r")).contains("Ready in 3")
  sitting.session.resize((79, 24))
  _ = sitting.play("", 70)
  sitting.session.resize((80, 24))
  expect sitting.play("").contains("Ready in 3") and sitting.play("", 1).contains("Ready in 2")
}
