// The words around and over the picture: the scoreboard, the status line and the cards.
import colors { ColorSupport }
import extra/tui { Frame, Run, Style }
import ./app { App }
import ./child { Name }
import ./evening { Evening, Total }
import ./game { Game }
import ./picture { Picture }
import ./square { Square }
import ./styles

// The picture has a line of text above it, and one below.
pub const columns = picture.columns
pub const rows = picture.rows + 2

const column_width = 9
const news_ticks = 3 * child.ticks_per_second

const bar = Style { color: :rgb(190, 180, 200), background: :rgb(16, 14, 28) }
const loud = Style { ..bar, color: :rgb(255, 220, 110), bold: true }

// Two places are enough to show every tick, so times that look equal are equal.
fn seconds(ticks: Total) -> Text {
  hundredths = ticks * 100 / child.ticks_per_second
  "{hundredths / 100}.{(hundredths % 100).zero_pad(2)}"
}

fn clock(ticks_left: Int) -> Text {
  left = ticks_left.ceil_div(child.ticks_per_second)
  "{left / 60}:{(left % 60).zero_pad(2)}"
}

// The picture, under a line that has the time left and each child's seconds as it.
pub fn scene(shown: Picture) -> Frame {
  game = shown.game
  var frame = Frame.new((columns, rows))
  frame.put_frame(0, 1, shown.draw())
  frame.put(0, 0, " {clock(game.ticks_left())}".pad_end(columns), loud)
  for i, name in Name.all {
    is_chaser = name == game.chaser
    badge = name_badge(name, shown.palette, is_chaser)
    frame.put(9 + 14 * i, 0, badge.text, badge.style)
    frame.append(" {seconds(game.time_as_it(name))}", if is_chaser { loud } else { bar })
  }

  frame
}

pub fn too_small() -> Text {
  "Make the terminal at least {columns} by {rows}, or press Q to quit."
}

pub fn status_line(edit frame: Frame, app: App) {
  keys = key_help(app)
  frame.put(0, rows - 1, " {status(app)}".pad_end(columns), loud)
  frame.put(columns - 1 - keys.char_count(), rows - 1, keys, bar)
}

fn status(app: App) -> Text {
  match app.phase {
    :title => "Press Enter to play."
    :playing => if app.countdown > 0 { countdown(app) } else { news(app.game) }
    :paused(:resting) => "Paused."
    :paused(:asking_to_quit) => "Quit this game?"
    :announcing(_) => "Time's up!"
    :replaying(position) => {
      clips = app.recorder.clips
      "REPLAY {position.clip + 1}/{clips.size}  {caption(clips[position.clip].tag)}"
    }
    :results => if app.next_square() is some(next) {
      "Next: {next.title}."
    } else {
      "Time to go home."
    }
  }
}

fn key_help(app: App) -> Text {
  duck = if app.controls.is_ducking { "stand" } else { "duck" }
  replays = if app.recorder.clips.is_empty() { "" } else { "R replays  " }
  match app.phase {
    :title => "1/2/3 single round  Q quit"
    // There's no room for all of the keys beside the countdown.
    :playing if app.countdown > 0 => "Arrows run  Space {duck}  P pause"
    :playing => "Arrows run  X stop  Space {duck}  P pause  Q quit"
    :paused(:resting) => "P go on  Q quit"
    :paused(:asking_to_quit) => "Y quit  P go on"
    :announcing(_) => "Enter go on  Q quit"
    :replaying(_) => "Enter skip"
    :results if app.next_square() is not none => "Enter next round  {replays}Q quit"
    :results => "Enter new evening  1/2/3 single round  {replays}Q quit"
  }
}

fn countdown(app: App) -> Text {
  place = app.game.square
  round = if app.evening is none { "" } else { "Round {place.number()} of {Square.all.size}: " }
  "{round}{place.title}. Ready in {app.countdown.ceil_div(child.ticks_per_second)}"
}

// What the player most needs to know now.
fn news(game: Game) -> Text {
  if game.last_tag is some(tag) and game.clock - tag.clock < news_ticks {
    return "{describe(tag)}!"
  }

  if game.keepers.any(
    keeper => keeper.mood is :warning(_) and keeper.minds(game.child(:player).at, game.square)
  ) {
    return "Kiosk light coming on!"
  }

  if game.chaser == :player {
    if game.count_left > 0 { "You're it! Counting..." } else { "You're it! Step on a shadow." }
  } else {
    "{game.chaser.title} is it."
  }
}

fn whose(name: Name) -> Text {
  if name == :player { "your" } else { "{name.title}'s" }
}

fn describe(tag: game.Tag) -> Text { "{tag.chaser.title} stepped on {whose(tag.caught)} shadow" }

pub fn caption(tag: game.Tag) -> Text {
  place = if tag.is_at_feet {
    "at {whose(tag.caught)} feet"
  } else if tag.to_tip == 0 {
    "on the very tip"
  } else {
    "{tag.to_tip.with_noun("cell", "cells")} from the tip"
  }

  "{describe(tag)}, {place}"
}

// A box in the middle of the screen, with each line centered in it.
pub fn card(edit frame: Frame, lines: [List<Run>]) {
  inside = 6 + (lines.map(line => tui.row_width(line)).max() else 0)
  (left, top) = ((columns - inside) / 2 - 1, (rows - lines.size) / 2)
  frame.put(left, top - 1, "╭{"─".repeat(inside)}╮", bar)
  for i, line in lines {
    frame.put(left, top + i, "│{" ".repeat(inside)}│", bar)
    frame.put_row((columns - tui.row_width(line)) / 2, top + i, line)
  }

  frame.put(left, top + lines.size, "╰{"─".repeat(inside)}╯", bar)
}

fn words(text: Str, style: Style = bar) -> List<Run> { [Run { text, style }] }

fn name_badge(name: Name, palette: ColorSupport, is_chaser: Bool = false) -> Run {
  Run { text: " {name.upright} ", style: styles.badge(name, is_chaser, palette) }
}

pub fn title_card(edit frame: Frame, palette: ColorSupport) {
  you = words("You are ") + words("ME", styles.badge(:player, false, palette))
  chaser =
    words(". The child in ") + words("red", styles.badge(:player, true, palette)) + words(" is it.")
  card(edit frame, [
    words("S H A D O W   T A G   A T   D U S K", loud),
    [],
    you + chaser,
    words("Step on a shadow to tag its owner."),
    words("Be it for the least time in three minutes."),
    [],
    words("Arrows or WASD run, and X stops."),
    words("Space ducks: a short shadow, at half speed."),
    words("Hide behind a kiosk. Mind the headlights."),
    [],
    words("Enter begins an evening, with a round in each square."),
    words("Or play a single round:"),
    words(Square.all.map(square => "{square.number()} {square.title}").join("   "), loud),
  ])
}

pub fn results_card(edit frame: Frame, game: Game, evening: Evening?, palette: ColorSupport) {
  // The card's headline is the verdict on just those who were it for the least time.
  claim card.calls.size == 1
  claim before card(_, lines) {
    any verdict(named, contest) returned headline {
      contest is :round and lines.get(1) == words(headline, loud) and every name: Name {
        named.has(name) == every other: Name { game.time_as_it(name) <= game.time_as_it(other) }
      }
    }
  }

  // After round 3, and no sooner, the next line is the verdict on just those with the least total.
  claim if evening?.rounds.size != 3 { verdict(_, :evening) never called }
  claim before card(_, lines) {
    if evening is some(whole) and whole.rounds.size == 3 {
      any verdict(named, contest) returned headline {
        contest is :evening and lines.get(2) == words(headline, loud) and every name: Name {
          named.has(name) == every other: Name { whole.total(name) <= whole.total(other) }
        }
      }
    }
  }

  var lines: List<List<Run>> = [[], words(verdict(game.winners(), :round), loud)]
  if evening is some(whole) and whole.is_over() {
    lines.push(words(verdict(whole.leaders(), :evening), loud))
  }

  lines.push([])
  lines += if evening is some(so_far) {
    evening_times(so_far, palette)
  } else {
    round_times(game, palette)
  }

  lines.push([])
  card(edit frame, lines)
}

fn round_times(game: Game, palette: ColorSupport) -> List<List<Run>> {
  winners = game.winners()
  var lines = List<List<Run>>()
  for name in Name.all.sorted_by(name => game.time_as_it(name)) {
    style = if winners.has(name) { loud } else { bar }
    time = seconds(game.time_as_it(name)).pad_start(6)
    lines.push([name_badge(name, palette), Run { text: " {time} s as it", style }])
  }

  lines
}

// A table with a column for each round and one for the totals. The least in each is highlighted.
fn evening_times(evening: Evening, palette: ColorSupport) -> List<List<Run>> {
  var headings = " ".repeat(4)
  for i in 0..evening.rounds.size { headings += "Round {i + 1}".pad_start(column_width) }

  var lines: List<List<Run>> = [
    words("Seconds as it"),
    words(headings + "Total".pad_start(column_width)),
  ]
  for name in evening.standings() {
    var line: List<Run> = [name_badge(name, palette)]
    for times in evening.rounds {
      line += table_entry(times[Int(name)], is_least: times[Int(name)] == times.min())
    }

    lines.push(line + table_entry(evening.total(name), is_least: evening.leaders().has(name)))
  }

  lines
}

fn table_entry(ticks: Total, is_least: Bool) -> List<Run> {
  words(seconds(ticks).pad_start(column_width), if is_least { loud } else { bar })
}

// How a verdict ends, for one winner and for several.
table Contest | won: Str       | shared: Str {
  round       | ""             | "the win"
  evening     | " the evening" | "the evening"
}

fn verdict(winners: [Name], contest: Contest) -> Text {
  require not winners.is_empty()

  match winners {
    [:player] => "You win{contest.won}!"
    [winner] => "{winner.title} wins{contest.won}!"
    else => "{listed(winners)} share {contest.shared}!"
  }
}

fn listed(names: [Name]) -> Text {
  require names.size >= 2

  titles = names.map(name => name.title)
  "{titles[..titles.size - 1].join(", ")} and {titles[titles.size - 1]}"
}
