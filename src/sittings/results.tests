// The end of a round, and its card.
import ../child { Name }
import ../game
import ../reading { card_lines }
import ../square { Cell, Square }
import ../staging
import ../view { Sitting }

test "when time runs out, the winner is shown, then the replays, and Enter begins an evening" {
  set_time_limit(120s)
  var sitting = Sitting.new()
  for _ in 1..game.round_ticks { sitting.app.tick() }
  expect not sitting.screen().contains("s as it")
  expect sitting.play("", 5).count("s as it") == 5
  expect sitting.play("", 80).contains("REPLAY 1/")

  while sitting.app.phase is :replaying(_) { sitting.app.tick() }
  expect sitting.screen().count("s as it") == 5
  expect sitting.play("r").contains("REPLAY 1/")
  expect sitting.play("\r").contains("new evening")
  expect sitting.play("\r").starts_with(" 3:00") and sitting.app.recorder.clips.is_empty()
}

test "the results name the winners and list each child's time, before and after the replays" {
  set_time_limit(120s)
  var sitting = Sitting.at_end_of(staging.huddle(:jo))
  expected: List<Text> = [
    "You and Bo share the win!",
    "ME 34.85 s as it",
    "BO 34.85 s as it",
    "VI 36.50 s as it",
    "JO 36.90 s as it",
    "AL 36.90 s as it",
  ]

  shown = sitting.play("", 1)
  expect shown.contains("Time's up!") and card_lines(shown) == expected
  expect shown.lines()[0].words().list().join(" ")
    == "0:00 ME 34.85 BO 34.85 JO 36.90 AL 36.90 VI 36.50"
  expect sitting.play("\r").contains("Time to go home.")
    and card_lines(sitting.screen()) == expected
}

test "whoever was never it is named the winner, and nobody else is" {
  set_time_limit(120s)
  (winner, headline) = each(
    (Name.player, "You win!"),
    (Name.bo, "Bo wins!"),
    (Name.jo, "Jo wins!"),
    (Name.al, "Al wins!"),
    (Name.vi, "Vi wins!"),
  )

  first: Name = if winner == :player { :bo } else { :player }
  var sitting = Sitting.at_end_of(staging.huddle(first, aside: (winner, Cell { x: 12, y: 18 })))
  lines = card_lines(sitting.play("", 1))
  expect lines[0] == headline and lines[1] == "{winner.upright} 0.00 s as it"
}

test "a round with no tags has no replays" {
  var sitting = Sitting.at_end_of(staging.scene(:bo, staging.in_shade, Cell { x: 20, y: 5 }))
  expect sitting.play("", 80).contains("Time's up!")
  expect sitting.play("", 1).contains("Enter new evening  1/2/3 single round  Q quit")
  expect sitting.play("r", 1).contains("Enter new evening  1/2/3 single round  Q quit")
}

test "a single round has no totals, and digits do nothing until its results" {
  set_time_limit(120s)
  var sitting = Sitting.at_title()
  _ = sitting.play("3", 20)
  expect sitting.play("123").contains("The Canal. Ready in 2")
  _ = sitting.play("", 60)
  expect sitting.play("123p123p").starts_with(" 2:59")

  while sitting.app.phase is :playing { sitting.app.tick() }
  expect sitting.play("123").contains("Time's up!")
  expect sitting.play("\r123").contains("REPLAY 1/")
  results = sitting.play("\r")
  expect card_lines(results).size == 6 and results.count("s as it") == 5
  expect results.contains("1/2/3 single round")
  (key, next) = each(("2", "The Market"), ("\r", "Round 1 of 3: Fountain Square"))
  expect sitting.play(key).lines()[23].starts_with(" {next}. Ready in 3  ")
}
