// Sitting is how the tests in sittings/ play the game. Those have a file for each subject.
import random
import ./chaser
import ./game { Game }
import ./reading { arrows, card_lines }
import ./square { Cell, Square }
import ./staging { apart, in_light }

// A player at the game. Its Session runs the view with no terminal.
pub data Sitting { app: App, session: ui.Session }

pub fn Sitting.new(size: (Int, Int) = (80, 24)) -> Sitting {
  Sitting { app: App.playing(Game.new(:bo), random.new(1)), session: ui.Session.new(size) }
}

pub fn Sitting.of(take app: App) -> Sitting { Sitting { ..Sitting.new(), app } }

pub fn Sitting.at(staged: Game) -> Sitting { Sitting.of(App.playing(staged, random.new(1))) }

pub fn Sitting.at_title(seed: u64 = 1) -> Sitting { Sitting.of(App.new(random.new(seed))) }

// Presses Enter on the title, in a game where Bo is the first to be it.
pub fn Sitting.getting_ready() -> Sitting {
  for seed in 0..100 {
    var sitting = Sitting.at_title(u64(seed))
    _ = sitting.play("\r")
    if sitting.app.game.chaser == :bo { return sitting }
  }

  panic("any child may be it first")
}

// Bo is it, and is far away with the others.
pub fn Sitting.alone_at(player: Cell, square: Square) -> Sitting {
  Sitting.at(Game.new(:bo, [], apart(player, others: in_light), square))
}

// Nobody has moved from this state to the last tick of the round.
pub fn Sitting.at_end_of(take staged: Game) -> Sitting {
  staging.play(edit staged, staged.ticks_left())
  Sitting.at(staged)
}

pub fn Sitting.frame(edit self) -> Frame {
  @session.render((edit provider) => with ui.View = edit provider {
    show(edit @app, :true_color, is_behind: false)
  })
}

pub fn Sitting.frame_in(self, palette: ColorSupport) -> Frame { screen(@app, palette) }

pub fn Sitting.screen(edit self) -> Text { @frame().text() }

pub fn Sitting.next_frame(edit self) -> Frame {
  @session.advance(child.tick_length)
  @frame()
}

pub fn Sitting.player_at(self) -> Cell { @app.game.child(:player).at }

// This is quicker than `play`, since it draws nothing.
pub fn Sitting.press(edit self, key: Key) { press(edit @app, key) }

// Types the keys, lets some ticks pass, and returns the screen.
pub fn Sitting.play(edit self, keys: Str, ticks: Int = 0) -> Text {
  _ = @screen()
  @session.send_keys(keys)
  var shown = @screen()
  for _ in 0..ticks {
    @session.advance(child.tick_length)
    shown = @screen()
  }

  shown
}

pub fn Sitting.arrows_after(edit self, keys: Str, ticks: Int = 0) -> List<Text> {
  _ = @play(keys, ticks)
  arrows(@frame())
}

// Types the keys, lets some ticks pass, and returns the tick, column and row of each of my steps.
pub fn Sitting.steps_after(edit self, keys: Str, ticks: Int) -> List<(Int, Int, Int)> {
  _ = @play(keys)
  var steps = List<(Int, Int, Int)>()
  for _ in 0..ticks {
    from = @player_at()
    _ = @next_frame()
    to = @player_at()
    if to != from { steps.push((@app.game.clock, to.x, to.y)) }
  }

  steps
}

// A player who's it has to chase in earnest, or there'd be no more tags. This presses the key that
// a computer chaser would, and returns whether there was one to press.
pub fn Sitting.chase_if_it(edit self) -> Bool {
  if @app.game.chaser != :player { return false }
  way = chaser.next_move(@app.game).direction else return false
  @press(:char(['w', 's', 'a', 'd'][Int(way)]))
  true
}

// Plays to the end of a round and skips its replays. Returns how many ticks each child was it for.
pub fn Sitting.finish_round(edit self) -> [Int; child.count] {
  var ticks = [0; child.count]
  while not @app.game.is_over() {
    if @app.countdown == 0 { ticks[Int(@app.game.chaser)] += 1 }
    _ = @chase_if_it()
    @app.tick()
  }

  expect @play("", 1).contains("Time's up!") and @play("\r").contains("REPLAY 1/3")
  _ = @play("\r")
  ticks
}

// Skips to the results of a round that began as this one did, and ended with these times.
pub fn Sitting.end_round_with(edit self, seconds: [Int; child.count]) -> List<Text> {
  ended = staging.finished(@app.game.square, @app.game.chaser, seconds)
  @app = App.playing(ended, random.new(1), @app.evening)
  announced = card_lines(@play("", 1))
  expect card_lines(@play("\r")) == announced
  announced
}
