// Types into the built program, PROGRAM, on a terminal of its own, and checks what it draws.
//
// Keep this to starting, a key or two and quitting. Test whole screens with a ui.Session.
import exec
import net
import settings
import tasks
import extra/tui

// Plays the program's output on `screen`, which is a terminal emulator, until that shows `text`.
fn wait_for(terminal: net.Conn, edit screen: tui.Pane, text: Str) {
  tasks.limit_waits(
    30s,
    () => while not screen.frame(0).text().contains(text) {
      output = terminal.next() catch _ { none }
      _ = screen.push(output else panic("it didn't show {text}, but {screen.frame(0).text()}"))
    },
  )
}

fn main() {
  program = settings.program("PROGRAM") else panic("PROGRAM isn't set")
  options = exec.Start {
    input: :terminal,
    output: :terminal,
    rows: 24,
    columns: 80,
    // In full color, a few frames are enough to fill the terminal's buffer.
    settings: [
      exec.EnvVar { name: "TERM", value: "xterm" },
      exec.EnvVar { name: "COLORTERM", value: "truecolor" },
    ],
    input_permit: exec.any_input(),
  }

  // To pass arguments, write "{program} ARG" in place of `program`.
  :started(child) = exec.start(program, options) else panic("it didn't start")
  terminal = Exec.stream(child, :input) else panic("it has no terminal")
  var screen = tui.Pane.new(80, 24, 0)
  wait_for(terminal, edit screen, "Press Enter to play.")
  terminal.add("\r".bytes)
  wait_for(terminal, edit screen, "Ready in 3")
  wait_for(terminal, edit screen, "P pause  Q quit")

  // While the terminal takes no output the round waits, so the clock doesn't pass 2:58 unseen.
  _ = tasks.sleep(5s)
  wait_for(terminal, edit screen, "2:58")
  terminal.add("qq".bytes)
  wait_for(terminal, edit screen, "Quit this game?")
  terminal.add("pp".bytes)
  wait_for(terminal, edit screen, "Paused.")
  terminal.add("q".bytes)

  // Read to the end, since it can't end while the terminal's buffer is full.
  while tasks.limit_waits(10s, () => terminal.next()) is not none {}
  if not exec.wait_for_end(child) is :exited(0) { panic("it didn't end cleanly") }
}
