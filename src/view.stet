// What the screen shows, and what each key does.
import extra/term_ui as ui
import ./picture

// The picture has a line of text above it, and one below.
const columns = picture.columns
const rows = picture.rows + 2

pub fn show() {
  if ui.is_pressed(:char('q')) { ui.quit() }
  ui.with_size((free_columns, free_rows) => {
    if free_columns < columns or free_rows < rows {
      return ui.text("Make the terminal at least {columns} by {rows}, or press Q to quit.")
    }

    ui.canvas((edit frame) => {
      frame.put_frame((free_columns - columns) / 2, (free_rows - rows) / 2 + 1, picture.draw())
    })
  })
}
