// What the screen shows, and what each key does.
import extra/term_ui as ui
import extra/tui { Key }
import ./app { App }
import ./child
import ./picture

// The picture has a line of text above it, and one below.
const columns = picture.columns
const rows = picture.rows + 2

// This runs several times for each key or timer, so the state only changes inside a handler.
pub fn show(edit app: App) {
  ui.intercept_keys(event => {
    :key(key, :plain | :shift) = event else return false
    press(edit app, if key is :char(letter) { :char(letter.lower_ascii()) } else { key })
    true
  })

  ui.with_size((free_columns, free_rows) => {
    // The game waits while it can't be seen.
    if free_columns < columns or free_rows < rows {
      return ui.text("Make the terminal at least {columns} by {rows}, or press Q to quit.")
    }

    if ui.every("tick", child.tick_length) { app.tick() }
    ui.canvas((edit frame) => {
      frame.put_frame(
        (free_columns - columns) / 2,
        (free_rows - rows) / 2 + 1,
        picture.draw(app.game),
      )
    })
  })
}

fn press(edit app: App, key: Key) {
  match key {
    :up | :char('w') => app.controls.turn(:up)
    :down | :char('s') => app.controls.turn(:down)
    :left | :char('a') => app.controls.turn(:left)
    :right | :char('d') => app.controls.turn(:right)
    :char('x') => app.controls.stop()
    :char(' ') => app.controls.toggle_duck()
    :char('q') => ui.quit()
    else => {}
  }
}
