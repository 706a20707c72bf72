// Three rounds in a row, and their totals.
import colors { ColorSupport }
import random
import ../app { App }
import ../child { Name }
import ../evening { Evening }
import ../game { Game }
import ../reading { card_lines }
import ../square { Cell, Square }
import ../staging { apart, in_light }
import ../view { Sitting }

test "an evening goes through the squares, and counts each round once, however often it's replayed" {
  set_time_limit(120s)
  var sitting = Sitting.at_title(), totals = [0; child.count]
  for i, title in ["Fountain Square", "The Market", "The Canal"] {
    expect sitting.play("\r").contains(" Round {i + 1} of 3: {title}. Ready in 3  ")
    for j, ticks in sitting.finish_round() { totals[j] += ticks }
    expect sitting.app.recorder.clips.all(clip => clip.states[0].square.title == title)

    results = sitting.screen()
    for _ in 0..2 {
      expect sitting.play("r").contains("REPLAY 1/3")
      while sitting.app.phase is :replaying(_) { sitting.app.tick() }
    }

    expect sitting.play(if i < 2 { "123" } else { "" }, 2) == results
    expect results.contains("1/2/3") == (i == 2) and results.contains("Enter next round") == (i < 2)
    for j, name in Name.all { expect sitting.app.evening?.total(name) == totals[j] }
  }

  expect sitting.play("\r").contains(" Round 1 of 3: Fountain Square. Ready in 3  ")
  ticks = sitting.finish_round()
  for j, name in Name.all { expect sitting.app.evening?.total(name) == ticks[j] }
  expect card_lines(sitting.screen())[2] == "Round 1 Total"
}

test "each card of an evening has the totals so far, and the last one names its winners" {
  set_time_limit(120s)
  var sitting = Sitting.getting_ready()
  expect not sitting.end_round_with([20, 30, 40, 70, 20]).any(line => line.contains("evening"))

  expect sitting.play("\r").contains("The Market") and sitting.app.game.chaser == :player
  expect sitting.end_round_with([50, 10, 40, 30, 50]) == [
    "Bo wins!",
    "Seconds as it",
    "Round 1 Round 2 Total",
    "BO 30.00 10.00 40.00",
    "ME 20.00 50.00 70.00",
    "VI 20.00 50.00 70.00",
    "JO 40.00 40.00 80.00",
    "AL 70.00 30.00 100.00",
  ]

  expect sitting.play("\r").contains("The Canal") and sitting.app.game.chaser == :bo
  expect sitting.end_round_with([15, 45, 60, 10, 50]) == [
    "Al wins!",
    "You and Bo share the evening!",
    "Seconds as it",
    "Round 1 Round 2 Round 3 Total",
    "ME 20.00 50.00 15.00 85.00",
    "BO 30.00 10.00 45.00 85.00",
    "AL 70.00 30.00 10.00 110.00",
    "VI 20.00 50.00 50.00 120.00",
    "JO 40.00 40.00 60.00 140.00",
  ]

  expect sitting.play("1").lines()[23].starts_with(" Fountain Square. Ready in 3  ")
}

test "on any terminal, the last card fits whole with a total of 540.00" {
  set_time_limit(120s)
  var app = App.new(random.new(1)), evening: Evening? = Evening.new()
  for place in Square.all {
    var staged = Game.new(:player, [], apart(Cell { x: 19, y: 19 }, others: in_light), place)
    staging.play(edit staged, staged.ticks_left())
    app = App.playing(staged, random.new(1), evening)
    app.tick()
    evening = app.evening
  }

  for palette in [ColorSupport.true_color, :ansi256, :ansi16, :no_color] {
    over_square = Sitting.of(app).frame_in(palette).text().lines()[2..22].join("\n")
    expect "╭╮╰╯".char_list().all(corner => over_square.contains("{corner}"))
    expect card_lines(over_square)[1] == "Bo, Jo, Al and Vi share the evening!"
    expect card_lines(over_square).last() == "ME 180.00 180.00 180.00 540.00"
  }
}
