// shadow-tag
//
// Plays Shadow Tag at Dusk on the terminal until the user quits.
must only panic explicitly

import cli
import io
import random
import screen_io { ScreenIo }
import terminal
import extra/term_ui as ui
import ./app { App }
import ./pacing { Backlog }
import ./view

// Play tag in a lamplit square, where only shadows can be caught.
data Options is cli.Cli {}

// How long the program has to finish after a signal such as SIGTERM.
const time_to_stop = 5s

// ScreenIo takes these terminals to have colors.
fn is_monochrome(term: Str) -> Bool {
  term.bytes is ['v', 't', '0'..='9', ..] or term.ends_with("-m") or term.ends_with("-mono")
}

fn run_view(edit app: App) -> ui.Ending {
  palette = if Env.get("TERM") is some(term) and is_monochrome(term) {
    :no_color
  } else {
    ScreenIo.palette()
  }

  options = ui.Options { uses_mouse: false, uses_alt: false, palette }
  with Backlog = pacing.Writes.new(), ScreenIo = pacing.WatchedScreen {} {
    ui.run_without_undo(options, (edit provider) => with ui.View = edit provider {
      view.show(edit app, palette, is_behind: not Backlog.is_empty())
    })
  }
}

// Takes over the terminal, runs the view until it ends, and then puts the terminal back.
fn run_on_screen(edit app: App) -> ui.Ending {
  (ending, received) =
    terminal.full_screen(time_to_stop, screen => with ScreenIo = screen.io() { run_view(edit app) })

  // If a signal stopped the program, it exits by that signal once main has returned.
  if received is some(signal) { Signals.exit_with_signal(signal) }
  ending
}

fn main() -> u8 {
  _ = cli.read<Options>("shadow-tag") catch e { return cli.report(e) }
  var app = App.new(random.new(Random.bytes(8).load_le64(0)))
  ending = run_on_screen(edit app) catch e {
    return io.report(1, "shadow-tag: can't use the terminal: {e}")
  }

  match ending {
    :quit => 0
    :interrupted => 130  // as a shell reports Ctrl-C
  }
}
