// These tests run the real main on a fake terminal. Time is simulated, so waiting takes no time.
import sockets { FakeSignals }
import system { FakeEnv, FakeLog, FakeStdin, FakeStdout }
import tasks
import unix { FakeTerminal }
import extra/tui
import ./child { Name }
import ./game { Game }
import ./light
import ./reading { Brights, Screen }
import ./square

with Env = FakeEnv.new(),
  Log = FakeLog.new(),
  Signals = FakeSignals.new(),
  Stdin = FakeStdin { input: [], stays_open: true },
  Stdout, Console = FakeStdout.new(),
  Terminal = FakeTerminal.new()

test "Q and then Y quits, as does P and then Q, and the terminal is put back" {
  // If the q were lost, the program would rightly keep running.
  run_as_written()
  Stdin.after(1s, "\r")
  Stdin.after(each(2s, 4500ms), each("qy", "pq"))
  expect main() == 0 and Terminal.mode is :normal
  expect Stdout.out.contains("Arrows run")
}

test "a capital Q holds the countdown until Enter, and a capital Y answers it" {
  run_as_written()
  Stdin.after(1s, "2Q")
  Stdin.after(5s, "\r")
  Stdin.after(5200ms, "QY")
  expect main() == 0

  statuses = frames_drawn().map(frame => copy frame.text().lines()[23])
  asked = statuses.find_where(line => line.contains("Quit this game?")) else panic("it didn't ask")
  expect statuses[asked..].any(line => line.starts_with(" The Market. Ready in 3  "))
}

test "Ctrl-C isn't a success, on the title or under the question" {
  run_as_written()
  if each(false, true) {
    Stdin.after(500ms, "\r")
    Stdin.after(4s, "q")
  }

  Stdin.after(5s, "\x03")
  expect main() == 130
}

test "the terminal is put back after SIGTERM" {
  run_as_written()  // If the signal were lost, the program would rightly keep running.
  Signals.after(1s, :term)
  _ = main()
  expect Terminal.mode is :normal and Signals.exit_signal == :term
}

test "it says so if there's no terminal" {
  Terminal.attached = false
  expect main() == 1 and Log.lines.any(line => line.contains("can't use the terminal"))
}

test "each run of the program is a different game" {
  run_as_written()
  var drawn = List<List<u8>>()
  for _ in 0..2 {
    start = Stdout.out.size
    Stdin.after(1s, "q")
    expect main() == 0
    drawn.push(copy Stdout.out[start..])
  }

  expect drawn[0] != drawn[1]
}

// A terminal that stops taking output for a while, and after that takes `lag` over each write.
type SlowStdout { lag: Duration, stalls_at: MonotonicTime, recovers_at: MonotonicTime }

SlowStdout is Stdout {
  forward write, flush

  fn write_unbuffered(self, data: [u8], more_ms: Int) -> Stdout.write_unbuffered {
    now = Clock.monotonic()
    if now >= @stalls_at { _ = tasks.sleep(max(@recovers_at - now, @lag)) }
    Stdout.write_unbuffered(data, more_ms)
  }
}

const end_of_frame = "\x1b[?2026l"

// What the terminal showed, a frame at a time, until the program left the screen.
fn frames_drawn() -> List<tui.Frame> {
  var screen = tui.Pane.new(80, 24, 0), frames = List<tui.Frame>()
  for output in Stdout.out.utf8_lossy().split_text(end_of_frame) {
    _ = screen.push(output.bytes)
    if not screen.frame(0).text().is_blank() { frames.push(screen.frame(0)) }
  }

  frames
}

// A tick is known by the total of the times on its scoreboard.
fn ticks_drawn() -> List<Int> {
  var ticks = frames_drawn().map(frame => {
    frame.text().lines()[0].words().filter_map(word => word.replace(".", "").to_int()).sum() / 5
  })

  ticks.dedup()
  ticks
}

const countdown = 3s

type Milliseconds = Int where 0 <= it <= 1500

test "however slow the terminal is, every tick is drawn, and the game goes on after a stall" (
  lag: Milliseconds,
  stall_start: Milliseconds,
  stall_length: Milliseconds,
) {
  set_time_limit(120s)
  run_as_written()
  Stdin.input = ['\r']
  started_by = Clock.monotonic() + countdown + 50ms
  stalls_at = started_by + Duration.from_ms(stall_start)
  recovers_at = stalls_at + Duration.from_ms(stall_length)

  // A fake's scheduled key, unlike a real one, doesn't arrive while a timer is always overdue.
  Signals.after(countdown + 4s, :term)
  with Stdout = SlowStdout { lag: Duration.from_ms(lag), stalls_at, recovers_at } {
    expect main() == 130
  }

  ticks = ticks_drawn()
  expect ticks == List.filled_by(ticks.size, i => i)

  // After the stall, a tick waits for one write and one beat at most.
  expect ticks.size >= stall_start / 50 + (3950 - stall_start - stall_length) / (lag + 50)
}

test "the countdown waits for a terminal that has stalled, so each of its numbers is seen" {
  run_as_written()
  Stdin.input = ['\r']
  now = Clock.monotonic()
  Signals.after(6500ms, :term)
  with Stdout = SlowStdout { lag: 0ms, stalls_at: now + 500ms, recovers_at: now + 5s } {
    expect main() == 130
  }

  expect ticks_drawn() == [0]
  for number in 1..=3 {
    expect frames_drawn().any(frame => frame.text().contains("Ready in {number}"))
  }
}

// Starts a round, and returns what the terminal shows before its first tick is over.
fn start_of_round() -> tui.Frame {
  run_as_written()
  Stdin.after(100ms, "\rp")
  Stdin.after(200ms, "q")
  expect main() == 0

  frames = frames_drawn()
  frames[frames.size - 1]
}

// The character and the style that each child's shadow is drawn in.
fn looks_of_shadows() -> List<(Char, tui.Style)> {
  screen = Screen(start_of_round())
  starts = Name.all.map(chaser => Game.new(chaser))
  Name.all.map(owner => {
    cell = square.cells.first_where(cell => {
      cell.is_open(:fountain)
        and starts.all(
          start => start.shadows.at(cell)?.owner == owner and start.child(owner).at != cell
        )
    }) else panic("everyone starts in the light")

    screen.right(cell)
  })
}

test "on every kind of terminal, each child's shadow has a look of its own" {
  term: Str? = each(none, "dumb", "xterm", "xterm-256color")
  if term is some(name) { Env.vars["TERM"] = name }
  if each(false, true) { Env.vars["COLORTERM"] = "truecolor" }
  if each(false, true) { Env.vars["NO_COLOR"] = "1" }

  looks = looks_of_shadows()
  for look in looks {
    expect look.0 != ' ' and looks.count(other => other == look) == 1
  }
}

fn dots_at_start() -> List<tui.Style> {
  dots = start_of_round()
    .runs()[2..22]
    .flat_map(runs => runs.filter(run => run.text.contains(".")).map(run => run.style))
  expect not dots.is_empty()
  dots
}

test "in 16 colors, the lit paving isn't red at the start of a round" {
  Env.vars["TERM"] = "xterm"
  for dot in dots_at_start() { expect dot.background is not :red | :numbered(9) }
}

test "in 16 or 256 colors, the dots can be seen at the start of a round" {
  Env.vars["TERM"] = each("xterm", "xterm-256color")
  for dot in dots_at_start() { expect dot.color != dot.background }
}

test "on a terminal that lacks bright colors, all 648 dots can be seen, and the shade has none" {
  Env.vars["TERM"] = each("linux", "screen")
  frame = start_of_round()
  runs = frame.runs()[2..22].flat_map(row => row)
  for brights in Brights.all {
    seen = runs.filter(run => brights.show(run.style).color != brights.show(run.style).background)
    expect seen.sum(run => run.text.count(".")) == 648
  }

  screen = Screen(frame)
  for cell in square.cells_where(cell => light.is_shade(cell, :fountain)) {
    expect not screen.text_at(cell).contains(".")
  }
}

fn has_color(frame: tui.Frame) -> Bool {
  frame.runs()
    .any(row => row.any(run => run.style.color != :usual or run.style.background != :usual))
}

fn expect_monochrome_picture() {
  expect looks_of_shadows().map(look => look.0) == ['░', '/', '\\', '+', '*']
  frames = frames_drawn()
  expect not frames.any(frame => has_color(frame))

  // The chaser is in reverse video, once on the scoreboard and once in the square.
  marked = ui.highlighted_text(frames[frames.size - 1])
  expect Name.all.any(name => marked.words().list() == [name.upright, name.upright])
}

test "on a monochrome terminal, each shadow has its own hatching" {
  Env.vars["TERM"] = each("vt100", "vt220", "linux-m", "xterm-mono")
  if each(false, true) { Env.vars["COLORTERM"] = "truecolor" }
  expect_monochrome_picture()
}

test "a terminal has no colors just if its name begins with vt and a digit, or ends in -m or -mono" {
  set_time_limit(120s)
  (start, is_old) = each(
    ("vt0", true),
    ("vt52", true),
    ("vt9x", true),
    ("vt", false),
    ("vte", false),
    ("xvt100", false),
    ("xterm", false),
  )

  (end, is_mono) = each(
    ("-m", true),
    ("-mono", true),
    ("-256color-m", true),
    ("", false),
    ("-256color", false),
    ("-m-w", false),
    ("-mono2", false),
    ("mono", false),
  )

  Env.vars["TERM"] = start + end
  if each(false, true) { Env.vars["COLORTERM"] = "truecolor" }
  if is_old or is_mono { expect_monochrome_picture() } else { expect has_color(start_of_round()) }
}
