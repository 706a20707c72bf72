import ./staging { in_light, in_shade, play, scene }

// Standing here, Bo has a shadow that runs along the row to column 25, or 21 while ducking.
const bo_at = Cell { x: 20, y: 5 }
const past_the_tip = Cell { x: 26, y: 5 }

test "stepping on a shadow makes its owner it" {
  var staged = scene(:player, past_the_tip, bo_at)
  play(edit staged, 5)
  expect staged.chaser == :player

  play(edit staged, 1, player: Move { direction: :left })
  expect staged.chaser == :bo
  expect staged.last_tag == Tag {
    chaser: :player,
    caught: :bo,
    at: Cell { x: 25, y: 5 },
    is_at_feet: false,
    to_tip: 0,
    clock: 46,
    chase_ticks: 46,
  }
}

test "a shadow that's ducked away on the same tick is missed, until its owner stands up" {
  var staged = scene(:player, past_the_tip, bo_at)
  play(edit staged, 1, player: Move { direction: :left }, bo: Move { is_ducking: true })
  expect staged.chaser == :player
  play(edit staged, 1)
  expect staged.chaser == :bo
}

test "only the chaser can tag" {
  var staged = scene(:jo, Cell { x: 24, y: 5 }, bo_at)
  play(edit staged, 5)
  expect staged.chaser == :jo and staged.last_tag is none
}

test "touching a child who has no shadow isn't a tag" {
  var staged = scene(:player, staging.in_shade, staging.in_shade)
  play(edit staged, 5)
  expect staged.chaser == :player
}

test "a new chaser can't move or tag back for two seconds" {
  var staged = scene(:player, Cell { x: 21, y: 5 }, bo_at)
  play(edit staged, 1, player: Move { direction: :left })
  expect staged.chaser == :bo

  play(edit staged, 40, bo: Move { direction: :down })
  expect staged.chaser == :bo and staged.child(:bo).at == bo_at
  play(edit staged, 1)
  expect staged.chaser == :player
}

test "a round is three minutes, and those who were it least share the win" {
  var staged = scene(:player, past_the_tip, bo_at)
  play(edit staged, 1, player: Move { direction: :left })
  play(edit staged, 3558, player: Move { direction: :down })
  expect not staged.is_over()

  play(edit staged, 1)
  expect staged.is_over() and child.tick_length * staged.clock == 3m
  expect staged.ticks_as_it == [41, 3559, 0, 0, 0]
  expect staged.winners() == [:jo, :al, :vi]
}

test "headlights throw a shadow under the feet of a chaser who hasn't moved, unless its owner ducks" {
  (chaser_at, runner_at) = (Cell { x: 20, y: 14 }, Cell { x: 13, y: 17 })
  cars = List.filled(each(0, 1), Car { sets_off_at: 50, is_on_top_road: false })
  is_ducking = each(true, false)
  var staged = Game.new(:player, cars, [chaser_at, runner_at, in_shade, in_shade, in_shade])
  while staged.clock < 200 and staged.last_tag is none {
    play(edit staged, 1, bo: Move { is_ducking })
  }

  expect (staged.chaser == :bo) == (cars.size == 1 and not is_ducking)
}

test "a child who loiters in the shade gets a shadow, but a chaser who waits there doesn't" {
  hideout = Cell { x: 38, y: 18 }
  var staged = scene(each(:player, :bo), bo_at, hideout)
  play(edit staged, 55)
  expect (staged.shadows.at(hideout) is none) == (staged.chaser == :bo)
}

test "only a child other than the chaser wakes a keeper, whichever child it is" {
  (name, chaser) = (each(Name.all), each(Name.all))
  (kiosk, hideout) = each((0, in_shade), (1, Cell { x: 39, y: 19 }))
  var places = [Cell { x: 19, y: 0 }; child.count]
  places[Int(name)] = hideout
  var staged = Game.new(chaser, places: places)
  play(edit staged, 40)
  expect staged.keepers[kiosk].mood == :watching(if name == chaser { 0 } else { 40 })
  expect staged.keepers[1 - kiosk].mood == :watching(0)
}

test "in every square, a child who stays anywhere in the shade has a shadow within 4.5 seconds" {
  set_time_limit(120s)
  place = each(Square.all)
  for hideout in square.cells_where(cell => cell.is_open(place) and light.is_shade(cell, place)) {
    var staged = Game.new(:bo, [], [hideout, in_light, in_light, in_light, in_light], place)
    expect staged.shadows.at(hideout) is none
    play(edit staged, 90, Move { is_ducking: true })
    expect staged.shadows.at(hideout)?.owner == :player
  }
}

test "in the Market, only the keeper whose shade I'm in wakes up" {
  hideout = Cell { x: 9, y: 17 }
  var staged = Game.new(:bo, [], [hideout, in_light, in_light, in_light, in_light], :market)
  for tick in 1..=90 {
    expect square.cells.all(cell => staged.shadows.at(cell)?.owner != :player)
    play(edit staged, 1)
    for keeper in staged.keepers {
      if keeper.kiosk == square.Area { left: 8, top: 13, right: 10, bottom: 16 } {
        expect (keeper.mood is :warning(_)) == (60 <= tick < 90)
      } else {
        expect keeper.mood == :watching(0)
      }
    }
  }

  expect square.cells_where(cell => staged.shadows.at(cell)?.owner == :player)
    == [hideout, Cell { x: 9, y: 18 }, Cell { x: 9, y: 19 }]
}

test "a dead lamp still blocks the way, and no keeper minds the dark that it leaves" {
  (player, bo) = (Cell { x: 10, y: 3 }, Cell { x: 7, y: 2 })
  var staged = Game.new(:vi, [], [player, bo, in_light, in_light, Cell { x: 20, y: 19 }], :canal)
  play(edit staged, 399)
  for _ in 400..500 {
    play(edit staged, 1, Move { direction: :right })
    expect staged.child(:player).at == player
    expect square.cells.all(cell => staged.shadows.at(cell)?.owner is not some(:player | :bo))
    expect staged.keepers.all(keeper => keeper.mood == :watching(0))
  }
}
