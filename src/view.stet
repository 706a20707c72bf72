// Which state and card the screen shows, and what each key does.
part proofs/view

import colors { ColorSupport }
import extra/term_ui as ui
import extra/tui { Frame, Key }
import ./app { App, Phase }
import ./child
import ./controls { Controls }
import ./hud { columns, rows }
import ./picture { Picture }

// This runs several times for each key or timer, so the state only changes inside a handler.
// `is_behind` says that the terminal hasn't yet taken the last frame.
pub fn show(edit app: App, palette: ColorSupport, is_behind: Bool) {
  ui.with_size((free_columns, free_rows) => {
    is_too_small = free_columns < columns or free_rows < rows
    ui.intercept_keys(event => {
      :key(typed, :plain | :shift) = event else return false
      key = if typed is :char(letter) { :char(letter.lower_ascii()) } else { typed }
      if quits(app.phase, key, is_too_small) { ui.quit() } else { press(edit app, key) }
      true
    })

    // The game waits while it can't be seen.
    if is_too_small { return ui.text(hud.too_small()) }

    // A tick that the terminal had no time for would never be drawn, and might have a tag.
    if ui.every("tick", child.tick_length) and not is_behind { app.tick() }
    ui.canvas((edit frame) => {
      frame.put_frame((free_columns - columns) / 2, (free_rows - rows) / 2, screen(app, palette))
    })
  })
}

fn screen(app: App, palette: ColorSupport) -> Frame {
  // The picture is of the game as it is now, or in a replay, of a state that it really was in.
  claim Picture.draw.calls.size == 1
  claim before Picture.draw(shown) {
    if app.phase is :replaying(position) {
      position.is_at(shown.game, app.recorder.clips) and app.recorder.history.has(shown.game)
    } else {
      shown.game == app.game
    }
  }

  // The arrow is for the player's next step, and is only drawn in a countdown, a round or a pause.
  claim before Picture.draw(shown) {
    if app.phase.is_round_on() {
      shown.next_step == app.next_step()
    } else {
      shown.next_step is none
    }
  }

  // The chaser's blink is held on in a pause of either kind, and nowhere else.
  claim before Picture.draw(shown) { shown.is_paused == (app.phase is :paused(_)) }

  // The results are this round's and this evening's, and are shown when the round is over.
  claim before hud.results_card(_, ended, evening, _) {
    ended == app.game and ended.is_over() and evening == app.evening
  }

  claim if app.phase is :announcing(_) | :results { hud.results_card called }

  // No card covers the square, and so perhaps a tag, during a round or a replay.
  claim if app.phase.is_round_on() or app.phase is :replaying(_) { hud.card never called }

  clips = app.recorder.clips
  state = if app.phase is :replaying(position) { position.state(clips) } else { app.game }
  is_paused = app.phase is :paused(_)
  var frame = hud.scene(Picture { game: state, palette, next_step: app.next_step(), is_paused })
  match app.phase {
    :title => hud.title_card(edit frame, palette)
    :announcing(_) | :results => hud.results_card(edit frame, app.game, app.evening, palette)
    :playing | :paused(_) | :replaying(_) => {}
  }

  hud.status_line(edit frame, app)
  frame
}

// Q is next to W and A, and repeats if it's held, so it takes a Y as well to end a running game.
fn quits(phase: Phase, key: Key, is_too_small: Bool) -> Bool {
  match key {
    :char('q') => is_too_small or phase is not :playing | :paused(:asking_to_quit)
    :char('y') => phase is :paused(:asking_to_quit)
    else => false
  }
}

fn press(edit app: App, key: Key) {
  // Ducking or standing up never changes where the player is heading.
  claim if key == :char(' ') {
    app.controls.steers_like(old app.controls) and app.next_step() == (old app).next_step()
  }

  match key {
    :char('q') => app.ask_to_quit()
    :char('p') => app.toggle_pause()
    :char('r') => app.replay_again()
    :char('1') => app.begin_single_round(:fountain)
    :char('2') => app.begin_single_round(:market)
    :char('3') => app.begin_single_round(:canal)
    :enter => app.go_on()
    else => if app.phase is :playing { steer(edit app.controls, key) }
  }
}

fn steer(edit controls: Controls, key: Key) {
  match key {
    :up | :char('w') => controls.turn(:up)
    :down | :char('s') => controls.turn(:down)
    :left | :char('a') => controls.turn(:left)
    :right | :char('d') => controls.turn(:right)
    :char('x') => controls.stop()
    :char(' ') => controls.toggle_duck()
    else => {}
  }
}
