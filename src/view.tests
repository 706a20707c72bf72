// A Session runs the view with no terminal.
import random
import ./chaser
import ./evening { Evening }
import ./game
import ./reading { Screen, arrows, card_lines, marked_as_it, scene_of }
import ./replay { Position, Recorder }
import ./square { Cell, Square }
import ./staging { apart, in_light }
import ./traffic

// A player at the game. Its Session runs the view with no terminal.
pub data Sitting { app: App, session: ui.Session }

pub fn Sitting.new(size: (Int, Int) = (80, 24)) -> Sitting {
  Sitting { app: App.playing(game.Game.new(:bo), random.new(1)), session: ui.Session.new(size) }
}

pub fn Sitting.of(take app: App) -> Sitting { Sitting { ..Sitting.new(), app } }

pub fn Sitting.at(staged: game.Game) -> Sitting { Sitting.of(App.playing(staged, random.new(1))) }

pub fn Sitting.at_title(seed: u64 = 1) -> Sitting { Sitting.of(App.new(random.new(seed))) }

// Presses Enter on the title, in a game where Bo is the first to be it.
pub fn Sitting.getting_ready() -> Sitting {
  for seed in 0..100 {
    var sitting = Sitting.at_title(u64(seed))
    _ = sitting.play("\r")
    if sitting.app.game.chaser == :bo { return sitting }
  }

  panic("any child may be it first")
}

// Bo is it, and is far away with the others.
pub fn Sitting.alone_at(player: Cell, square: Square) -> Sitting {
  Sitting.at(game.Game.new(:bo, [], apart(player, others: in_light), square))
}

// Nobody has moved from this state to the last tick of the round.
pub fn Sitting.at_end_of(take staged: game.Game) -> Sitting {
  staging.play(edit staged, staged.ticks_left())
  Sitting.at(staged)
}

pub fn Sitting.frame(edit self) -> Frame {
  @session.render((edit provider) => with ui.View = edit provider {
    show(edit @app, :true_color, is_behind: false)
  })
}

pub fn Sitting.frame_in(self, palette: ColorSupport) -> Frame { screen(@app, palette) }

pub fn Sitting.screen(edit self) -> Text { @frame().text() }

pub fn Sitting.next_frame(edit self) -> Frame {
  @session.advance(child.tick_length)
  @frame()
}

pub fn Sitting.player_at(self) -> Cell { @app.game.child(:player).at }

// This is quicker than `play`, since it draws nothing.
pub fn Sitting.press(edit self, key: Key) { press(edit @app, key) }

// Types the keys, lets some ticks pass, and returns the screen.
pub fn Sitting.play(edit self, keys: Str, ticks: Int = 0) -> Text {
  _ = @screen()
  @session.send_keys(keys)
  var shown = @screen()
  for _ in 0..ticks {
    @session.advance(child.tick_length)
    shown = @screen()
  }

  shown
}

pub fn Sitting.arrows_after(edit self, keys: Str, ticks: Int = 0) -> List<Text> {
  _ = @play(keys, ticks)
  arrows(@frame())
}

// Types the keys, lets some ticks pass, and returns the tick, column and row of each of my steps.
pub fn Sitting.steps_after(edit self, keys: Str, ticks: Int) -> List<(Int, Int, Int)> {
  _ = @play(keys)
  var steps = List<(Int, Int, Int)>()
  for _ in 0..ticks {
    from = @player_at()
    _ = @next_frame()
    to = @player_at()
    if to != from { steps.push((@app.game.clock, to.x, to.y)) }
  }

  steps
}

// A player who's it has to chase in earnest, or there'd be no more tags. This presses the key that
// a computer chaser would, and returns whether there was one to press.
pub fn Sitting.chase_if_it(edit self) -> Bool {
  if @app.game.chaser != :player { return false }
  way = chaser.next_move(@app.game).direction else return false
  @press(:char(['w', 's', 'a', 'd'][Int(way)]))
  true
}

// Plays to the end of a round and skips its replays. Returns how many ticks each child was it for.
pub fn Sitting.finish_round(edit self) -> [Int; child.count] {
  var ticks = [0; child.count]
  while not @app.game.is_over() {
    if @app.countdown == 0 { ticks[Int(@app.game.chaser)] += 1 }
    _ = @chase_if_it()
    @app.tick()
  }

  expect @play("", 1).contains("Time's up!") and @play("\r").contains("REPLAY 1/3")
  _ = @play("\r")
  ticks
}

// Skips to the results of a round that began as this one did, and ended with these times.
pub fn Sitting.end_round_with(edit self, seconds: [Int; child.count]) -> List<Text> {
  ended = staging.finished(@app.game.square, @app.game.chaser, seconds)
  @app = App.playing(ended, random.new(1), @app.evening)
  announced = card_lines(@play("", 1))
  expect card_lines(@play("\r")) == announced
  announced
}

test "the square fits a standard terminal, and is centered on a larger one" {
  var standard = Sitting.new(), large = Sitting.new((100, 30))
  expect standard.screen().lines()[7].cut_text("()").0.char_count() == 22
  expect large.screen().lines()[10].cut_text("()").0.char_count() == 32
}

test "the game waits while the terminal is too small" {
  var sitting = Sitting.new(each((79, 24), (80, 23)))
  expect sitting.play("a", 5).contains("at least 80 by 24")
  expect sitting.player_at() == Cell { x: 19, y: 13 } and sitting.app.game.clock == 0
  sitting.session.resize((80, 24))
  expect sitting.play("", 20).starts_with(" 2:59") and sitting.app.game.clock == 20
}

test "when time runs out, the winner is shown, then the replays, and Enter begins an evening" {
  set_time_limit(120s)
  var sitting = Sitting.new()
  for _ in 1..game.round_ticks { sitting.app.tick() }
  expect not sitting.screen().contains("s as it")
  expect sitting.play("", 5).count("s as it") == 5
  expect sitting.play("", 80).contains("REPLAY 1/")

  while sitting.app.phase is :replaying(_) { sitting.app.tick() }
  expect sitting.screen().count("s as it") == 5
  expect sitting.play("r").contains("REPLAY 1/")
  expect sitting.play("\r").contains("new evening")
  expect sitting.play("\r").starts_with(" 3:00") and sitting.app.recorder.clips.is_empty()
}

test "the results name the winners and list each child's time, before and after the replays" {
  set_time_limit(120s)
  var sitting = Sitting.at_end_of(staging.huddle(:jo))
  expected: List<Text> = [
    "You and Bo share the win!",
    "ME 34.85 s as it",
    "BO 34.85 s as it",
    "VI 36.50 s as it",
    "JO 36.90 s as it",
    "AL 36.90 s as it",
  ]

  shown = sitting.play("", 1)
  expect shown.contains("Time's up!") and card_lines(shown) == expected
  expect shown.lines()[0].words().list().join(" ")
    == "0:00 ME 34.85 BO 34.85 JO 36.90 AL 36.90 VI 36.50"
  expect sitting.play("\r").contains("Time to go home.")
    and card_lines(sitting.screen()) == expected
}

test "whoever was never it is named the winner, and nobody else is" {
  set_time_limit(120s)
  (winner, headline) = each(
    (child.Name.player, "You win!"),
    (child.Name.bo, "Bo wins!"),
    (child.Name.jo, "Jo wins!"),
    (child.Name.al, "Al wins!"),
    (child.Name.vi, "Vi wins!"),
  )

  first: child.Name = if winner == :player { :bo } else { :player }
  var sitting = Sitting.at_end_of(staging.huddle(first, aside: (winner, Cell { x: 12, y: 18 })))
  lines = card_lines(sitting.play("", 1))
  expect lines[0] == headline and lines[1] == "{winner.upright} 0.00 s as it"
}

test "a round with no tags has no replays" {
  var sitting = Sitting.at_end_of(staging.scene(:bo, staging.in_shade, Cell { x: 20, y: 5 }))
  expect sitting.play("", 80).contains("Time's up!")
  expect sitting.play("", 1).contains("Enter new evening  1/2/3 single round  Q quit")
  expect sitting.play("r", 1).contains("Enter new evening  1/2/3 single round  Q quit")
}

test "the children play behind the title for as long as it's up, and Enter starts afresh" {
  set_time_limit(120s)
  var sitting = Sitting.at_title()
  for _ in 0..game.round_ticks + 100 { sitting.app.tick() }
  expect sitting.screen().contains("Press Enter to play.") and sitting.app.game.clock == 100
  expect sitting.play("\r").starts_with(" 3:00") and sitting.app.phase is :playing
}

test "nothing moves in the countdown, Enter doesn't skip it, and my key waits for the round" {
  var sitting = Sitting.getting_ready()
  start = sitting.app.game
  var frame = sitting.frame()
  for tick in 0..60 {
    lines = frame.text().lines()
    expect lines[23].starts_with(" Round 1 of 3: Fountain Square. Ready in {3 - tick / 20}  ")
    expect lines[0].words().list().join(" ") == "3:00 ME 0.00 BO 0.00 JO 0.00 AL 0.00 VI 0.00"
    expect scene_of(frame)
      == scene_of(hud.scene(start, :true_color, if tick > 25 { :left } else { none }))
    expect Screen(frame).right(start.child(:bo).at).1.reverse
    if tick == 25 { sitting.session.send_keys("\x1b[D\r") }
    frame = sitting.next_frame()
  }

  expect frame.text().contains("Bo is it.") and sitting.app.game == start
  expect sitting.player_at() == Cell { x: 19, y: 13 }
  _ = sitting.next_frame()
  expect sitting.player_at() == Cell { x: 18, y: 13 }
  expect sitting.app.game.clock == 1 and sitting.app.game.count_left == 39
}

test "I begin the round ducking if I asked to, and going the way that I chose last" {
  var sitting = Sitting.getting_ready()
  expect sitting.play(" a", 30).contains("Space stand")
  expect Screen(sitting.frame()).text_at(sitting.player_at()) == "ME"
  _ = sitting.play("d", 31)
  expect Screen(sitting.frame()).text_at(Cell { x: 20, y: 13 }) == "me"
}

test "the countdown waits while it's paused, or the terminal is too small" {
  var sitting = Sitting.getting_ready()
  expect sitting.play("", 19).contains("Ready in 3")
  expect sitting.play("p", 70).contains("Paused.")
  expect sitting.play(each("p", "\r")).contains("Ready in 3")
  sitting.session.resize((79, 24))
  _ = sitting.play("", 70)
  sitting.session.resize((80, 24))
  expect sitting.play("").contains("Ready in 3") and sitting.play("", 1).contains("Ready in 2")
}

test "on the title, each digit begins a round in its own square" {
  (key, title) = each(("1", "Fountain Square"), ("2", "The Market"), ("3", "The Canal"))
  var sitting = Sitting.at_title()
  expect sitting.play("04").contains("{key} {title}") and sitting.app.game.square is :fountain
  expect sitting.play(key).lines()[23].starts_with(" {title}. Ready in 3  ")
}

test "a single round has no totals, and digits do nothing until its results" {
  set_time_limit(120s)
  var sitting = Sitting.at_title()
  _ = sitting.play("3", 20)
  expect sitting.play("123").contains("The Canal. Ready in 2")
  _ = sitting.play("", 60)
  expect sitting.play("123p123p").starts_with(" 2:59")

  while sitting.app.phase is :playing { sitting.app.tick() }
  expect sitting.play("123").contains("Time's up!")
  expect sitting.play("\r123").contains("REPLAY 1/")
  results = sitting.play("\r")
  expect card_lines(results).size == 6 and results.count("s as it") == 5
  expect results.contains("1/2/3 single round")
  (key, next) = each(("2", "The Market"), ("\r", "Round 1 of 3: Fountain Square"))
  expect sitting.play(key).lines()[23].starts_with(" {next}. Ready in 3  ")
}

test "an evening goes through the squares, and counts each round once, however often it's replayed" {
  set_time_limit(120s)
  var sitting = Sitting.at_title(), totals = [0; child.count]
  for i, title in ["Fountain Square", "The Market", "The Canal"] {
    expect sitting.play("\r").contains(" Round {i + 1} of 3: {title}. Ready in 3  ")
    for j, ticks in sitting.finish_round() { totals[j] += ticks }
    expect sitting.app.recorder.clips.all(clip => clip.states[0].square.title == title)

    results = sitting.screen()
    for _ in 0..2 {
      expect sitting.play("r").contains("REPLAY 1/3")
      while sitting.app.phase is :replaying(_) { sitting.app.tick() }
    }

    expect sitting.play(if i < 2 { "123" } else { "" }, 2) == results
    expect results.contains("1/2/3") == (i == 2) and results.contains("Enter next round") == (i < 2)
    for j, name in child.Name.all { expect sitting.app.evening?.total(name) == totals[j] }
  }

  expect sitting.play("\r").contains(" Round 1 of 3: Fountain Square. Ready in 3  ")
  ticks = sitting.finish_round()
  for j, name in child.Name.all { expect sitting.app.evening?.total(name) == ticks[j] }
  expect card_lines(sitting.screen())[2] == "Round 1 Total"
}

test "each card of an evening has the totals so far, and the last one names its winners" {
  set_time_limit(120s)
  var sitting = Sitting.getting_ready()
  expect not sitting.end_round_with([20, 30, 40, 70, 20]).any(line => line.contains("evening"))

  expect sitting.play("\r").contains("The Market") and sitting.app.game.chaser == :player
  expect sitting.end_round_with([50, 10, 40, 30, 50]) == [
    "Bo wins!",
    "Seconds as it",
    "Round 1 Round 2 Total",
    "BO 30.00 10.00 40.00",
    "ME 20.00 50.00 70.00",
    "VI 20.00 50.00 70.00",
    "JO 40.00 40.00 80.00",
    "AL 70.00 30.00 100.00",
  ]

  expect sitting.play("\r").contains("The Canal") and sitting.app.game.chaser == :bo
  expect sitting.end_round_with([15, 45, 60, 10, 50]) == [
    "Al wins!",
    "You and Bo share the evening!",
    "Seconds as it",
    "Round 1 Round 2 Round 3 Total",
    "ME 20.00 50.00 15.00 85.00",
    "BO 30.00 10.00 45.00 85.00",
    "AL 70.00 30.00 10.00 110.00",
    "VI 20.00 50.00 50.00 120.00",
    "JO 40.00 40.00 60.00 140.00",
  ]

  expect sitting.play("1").lines()[23].starts_with(" Fountain Square. Ready in 3  ")
}

test "on any terminal, the last card fits whole with a total of 540.00" {
  set_time_limit(120s)
  var app = App.new(random.new(1)), evening: Evening? = Evening.new()
  for place in Square.all {
    var staged = game.Game.new(:player, [], apart(Cell { x: 19, y: 19 }, others: in_light), place)
    staging.play(edit staged, staged.ticks_left())
    app = App.playing(staged, random.new(1), evening)
    app.tick()
    evening = app.evening
  }

  for palette in [ColorSupport.true_color, :ansi256, :ansi16, :no_color] {
    over_square = Sitting.of(app).frame_in(palette).text().lines()[2..22].join("\n")
    expect "╭╮╰╯".char_list().all(corner => over_square.contains("{corner}"))
    expect card_lines(over_square)[1] == "Bo, Jo, Al and Vi share the evening!"
    expect card_lines(over_square).last() == "ME 180.00 180.00 180.00 540.00"
  }
}

test "the longest status lines don't run into their keys" {
  set_time_limit(120s)
  var sitting = Sitting.at_title()
  expect sitting.screen().lines()[23].trim()
    == "Press Enter to play.                                1/2/3 single round  Q quit"
  expect sitting.play("\r ").lines()[23].trim()
    == "Round 1 of 3: Fountain Square. Ready in 3     Arrows run  Space stand  P pause"

  sitting = Sitting.at(game.Game.new(:player))
  expect sitting.play(" ", 40).lines()[23].trim()
    == "You're it! Step on a shadow.  Arrows run  X stop  Space stand  P pause  Q quit"
  _ = sitting.play(" ")
  _ = sitting.finish_round()
  expect sitting.screen().lines()[23].trim()
    == "Time to go home.      Enter new evening  1/2/3 single round  R replays  Q quit"
}

test "a tag on the last tick is drawn too, before the results cover the middle of the square" {
  // The player tags Bo and then stands close by, so Bo tags back as soon as the count ends.
  bo_at = Cell { x: 20, y: 5 }
  var staged = staging.scene(:player, Cell { x: 26, y: 5 }, bo_at)
  staging.play(edit staged, staged.ticks_left() - game.count_ticks - 2)
  staging.play(edit staged, 10, child.Move { direction: :left })
  staging.play(edit staged, staged.ticks_left() - 1)

  var sitting = Sitting.at(staged)
  _ = sitting.play("", 1)
  expect sitting.app.game.is_over() and sitting.app.game.new_tag()?.at == bo_at
  expect Screen(sitting.frame()).right(bo_at) == ('░', picture.shadow_style(:player, :true_color))
  expect sitting.play("", 1).count("s as it") == 5
}

const steering_keys = ["w", "s", "a", "d", "x", " "]

// The player runs about at random, except when they're it.
test "through a whole round, every tag is on a cell that's drawn as that child's shadow" {
  set_time_limit(120s)
  var sitting = Sitting.new(), rng = random.new(3), tags = 0
  _ = sitting.frame()
  while not sitting.app.game.is_over() {
    was_it = sitting.app.game.chaser
    if was_it == :player {
      _ = sitting.chase_if_it()
    } else if rng.chance(0.15) {
      sitting.session.send_keys(steering_keys[rng.below(steering_keys.size)])
    }

    frame = sitting.next_frame()
    played = sitting.app.game

    // One name on the scoreboard is marked as it.
    expect ui.highlighted_text(frame).lines()[0].trim() == played.chaser.upright
    if played.chaser == was_it { continue }
    tags += 1
    expect Screen(frame).right(played.child(was_it).at)
      == ('░', picture.shadow_style(played.chaser, :true_color))
  }

  expect tags >= 5
}

test "a replay puts on the screen what was there before the tag, at half speed, and holds the tag" {
  set_time_limit(120s)

  // Only the last 25 seconds of the round are played on the screen.
  car = traffic.Car { sets_off_at: 3250, is_on_top_road: true }
  var staged = game.Game.new(:bo, [car], square: each(:fountain, :canal))
  staging.play(edit staged, 3100)

  var sitting = Sitting.at(staged), seen = List<List<List<tui.Run>>>()
  _ = sitting.frame()
  while not sitting.app.game.is_over() {
    _ = sitting.chase_if_it()

    // A replay has all that was on the screen but the arrow.
    (frame, played) = (sitting.next_frame(), sitting.app.game)
    expect scene_of(frame) == scene_of(hud.scene(played, :true_color, sitting.app.next_step()))
    seen.push(scene_of(hud.scene(played, :true_color)))
  }

  clips = sitting.app.recorder.clips
  expect clips.size == 3
  _ = sitting.play("", 80)
  for i, clip in clips {
    run_up = seen[..clip.tag.clock - staged.clock].last_items(50)
    for tick in 0..2 * run_up.size + 40 {
      frame = sitting.next_frame()
      expect scene_of(frame) == run_up[min(tick / 2, run_up.size - 1)]
      expect frame.text().contains("REPLAY {i + 1}/3  {hud.caption(clip.tag)} ")
    }
  }

  expect sitting.play("", 1).contains("Time to go home.")
}

test "Vi has no shadow while her lamp is out, is caught as it comes on, and the replay shows it" {
  set_time_limit(120s)
  (lamp, vi, tip) = (Cell { x: 11, y: 3 }, Cell { x: 13, y: 2 }, Cell { x: 14, y: 1 })
  var staged = staging.after_vi(Cell { x: 15, y: 1 }, vi), recorder = Recorder.new()
  staging.play(edit staged, 360 - staged.clock)
  for tick in 361..=500 {
    staging.play(edit staged, 1, child.Move { direction: if tick == 450 { :left } else { none } })
    recorder.record(staged)
    shown = Screen(hud.scene(staged, :true_color))
    is_out = 400 <= tick < 500
    expect shown.text_at(lamp)
      == if is_out { "xx" } else if 370 <= tick < 400 { "!!" } else { "()" }
    expect shown.text_at(Cell { x: 13, y: 3 }) == if is_out { "  " } else { ". " }
    expect shown.text_at(tip).contains("░") != is_out
    expect staged.chaser == if tick == 500 { :vi } else { :player }
  }

  replayed = List.filled_by(140, ticks => {
    Screen(hud.scene(Position { ticks }.state(recorder.clips), :true_color)).text_at(lamp)
  })

  expect replayed.join("") == "xx".repeat(98) + "()".repeat(42)
}

test "no keys, at any size of screen, upset the game" (keys: Text, width: u8, height: u8) {
  set_time_limit(120s)
  var sitting = Sitting.new((Int(width), Int(height)))
  expect sitting.play(keys, 2).lines().size <= height
}
