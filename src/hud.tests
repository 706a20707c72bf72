import ./staging { in_shade, play }
import ./square { Cell }

expect [0, 1, 3599, 3600].map(ticks => seconds(ticks)) == ["0.00", "0.05", "179.95", "180.00"]

expect [3600, 3581, 3580, 1, 0].map(ticks => clock(ticks))
  == ["3:00", "3:00", "2:59", "0:01", "0:00"]

expect verdict([:player], :round) == "You win!"
expect verdict([:jo], :round) == "Jo wins!"
expect verdict([:player, :bo, :vi], :round) == "You, Bo and Vi share the win!"

expect verdict([:player], :evening) == "You win the evening!"
expect verdict([:bo], :evening) == "Bo wins the evening!"
expect verdict(Name.all, :evening) == "You, Bo, Jo, Al and Vi share the evening!"

test "a verdict names every winner once, and nobody else" {
  chosen = each(1..32)
  winners = Name.all.filter(name => ((chosen >> Int(name)) & 1) == 1)
  for name in Name.all {
    expect verdict(winners, :round).count(name.title) == if winners.has(name) { 1 } else { 0 }
  }
}

test "a tag is announced for a few seconds" {
  var staged = staging.scene(:player, Cell { x: 26, y: 5 }, Cell { x: 20, y: 5 })
  expect news(staged) == "You're it! Step on a shadow."
  play(edit staged, 1, child.Move { direction: :left })
  expect news(staged) == "You stepped on Bo's shadow!"
  play(edit staged, news_ticks, child.Move { direction: :down })
  expect news(staged) == "Bo is it."
}

test "a player who's sheltering is warned of the kiosk's light" {
  var staged = staging.scene(:bo, in_shade, Cell { x: 20, y: 5 })
  expect news(staged) == "Bo is it."
  play(edit staged, 25)
  expect news(staged) == "Kiosk light coming on!"
}

test "a replay's caption says who caught whom, and how near to a miss it was" {
  at = Cell { x: 0, y: 0 }
  tag = game.Tag {
    chaser: :bo,
    caught: :player,
    at,
    is_at_feet: false,
    to_tip: 0,
    clock: 50,
    chase_ticks: 50,
  }

  expect caption(tag) == "Bo stepped on your shadow, on the very tip"
  expect caption(game.Tag { ..tag, chaser: :player, caught: :vi, to_tip: 1 })
    == "You stepped on Vi's shadow, 1 cell from the tip"
  expect caption(game.Tag { ..tag, caught: :al, to_tip: 7 })
    == "Bo stepped on Al's shadow, 7 cells from the tip"
}

test "a tag on my own cell is at my feet, even if my shadow is just that one cell" {
  corner = staging.top_right
  var staged = staging.scene(:bo, corner, Cell { x: 38, y: 0 })
  play(edit staged, 1, child.Move { is_ducking: true }, child.Move { direction: :right })
  tag = staged.new_tag() else panic("no tag")
  expect tag.at == corner and tag.to_tip == 0
  expect caption(tag) == "Bo stepped on your shadow, at your feet"
}

test "a caption tells where along Vi's shadow I stepped" {
  (x, place) = each((16, "on the very tip"), (15, "1 cell from the tip"), (14, "at Vi's feet"))
  (player, vi) = (Cell { x, y: 6 }, Cell { x: 14, y: 5 })
  var staged = Game.new(:player, places: [player, in_shade, in_shade, in_shade, vi])
  play(edit staged, game.count_ticks + 1, child.Move { direction: :up })
  tag = staged.new_tag() else panic("no tag")
  expect tag.at == Cell { x, y: 5 } and caption(tag) == "You stepped on Vi's shadow, {place}"
}

test "Vi's shadow can be caught across the canal, unless she's ducking" {
  is_ducking = each(false, true)
  var staged = staging.after_vi(Cell { x: 14, y: 12 }, Cell { x: 13, y: 8 })
  still = child.Move {}
  staged.tick([child.Move { direction: :up }, still, still, still, child.Move { is_ducking }])
  expect staged.child(:player).at == Cell { x: 14, y: 11 }
  expect (staged.new_tag() is none) == is_ducking
  if staged.new_tag() is some(tag) {
    expect caption(tag) == "You stepped on Vi's shadow, on the very tip"
  }
}

test "a player who's it is told to wait until the count is over" {
  var staged = Game.new(:player)
  play(edit staged, 39)
  expect news(staged) == "You're it! Counting..."
  play(edit staged, 1)
  expect news(staged) == "You're it! Step on a shadow."
}

test "the results highlight the winners' times, and no others" {
  var frame = Frame.new((columns, rows))
  results_card(edit frame, staging.scene(:bo, in_shade, Cell { x: 20, y: 5 }), none, :true_color)
  times = frame.runs().flat_map(runs => runs.filter(run => run.text.contains("s as it")))
  expect times.map(run => run.style) == [loud, loud, loud, loud, bar]
}

test "an evening's table highlights the least time in each column" {
  set_time_limit(120s)
  var evening = Evening.new()
  evening.add(staging.finished(:fountain, :bo, [20, 30, 40, 70, 20]))
  evening.add(staging.finished(:market, :player, [50, 10, 40, 30, 50]))
  highlighted =
    evening_times(evening, :true_color).flat_map(runs => runs.filter(run => run.style == loud))
  expect highlighted.map(run => run.text.trim()).join(" ") == "10.00 40.00 20.00 20.00"
}
