// What the screen shows, and what each key does.
import extra/term_ui as ui
import extra/tui { Frame, Key }
import ./app { App }
import ./child
import ./controls { Controls }
import ./hud { columns, rows }

// This runs several times for each key or timer, so the state only changes inside a handler.
pub fn show(edit app: App) {
  ui.intercept_keys(event => {
    :key(key, :plain | :shift) = event else return false
    press(edit app, if key is :char(letter) { :char(letter.lower_ascii()) } else { key })
    true
  })

  ui.with_size((free_columns, free_rows) => {
    // The game waits while it can't be seen.
    if free_columns < columns or free_rows < rows {
      return ui.text("Make the terminal at least {columns} by {rows}, or press Q to quit.")
    }

    if ui.every("tick", child.tick_length) { app.tick() }
    ui.canvas((edit frame) => {
      frame.put_frame((free_columns - columns) / 2, (free_rows - rows) / 2, screen(app))
    })
  })
}

fn screen(app: App) -> Frame {
  var frame = hud.scene(app.game)
  match app.phase {
    :playing => {
      duck = if app.game.child(:player).is_ducking { "stand" } else { "duck" }
      hud.status_line(
        edit frame,
        hud.news(app.game),
        "Arrows run  X stop  Space {duck}  P pause  Q quit",
      )
    }
    :paused => hud.status_line(edit frame, "Paused.", "P go on  Q quit")
    :results => {
      hud.results_card(edit frame, app.game)
      hud.status_line(edit frame, "Time to go home.", "Enter play again  Q quit")
    }
  }

  frame
}

fn press(edit app: App, key: Key) {
  match key {
    :char('q') => ui.quit()
    :char('p') => app.toggle_pause()
    :enter => app.go_on()
    else => if app.phase is :playing { steer(edit app.controls, key) }
  }
}

fn steer(edit controls: Controls, key: Key) {
  match key {
    :up | :char('w') => controls.turn(:up)
    :down | :char('s') => controls.turn(:down)
    :left | :char('a') => controls.turn(:left)
    :right | :char('d') => controls.turn(:right)
    :char('x') => controls.stop()
    :char(' ') => controls.toggle_duck()
    else => {}
  }
}
