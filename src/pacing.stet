// Notices when the terminal is behind. term_ui doesn't wait for one that's slow or stuck: its
// timers run on, and it skips the frames in between.
import screen_io { ScreenIo }

pub shared port Backlog = Writes { begin, finish, is_empty }

// How many writes the terminal has yet to take.
pub type Writes { unfinished: Size = 0 }

pub fn Writes.new() -> Writes { Writes {} }

pub fn Writes.begin(edit self) { @unfinished += 1 }

pub fn Writes.finish(edit self) {
  @unfinished = Size.of(@unfinished - 1) else panic("a write begins before it finishes")
}

pub fn Writes.is_empty(self) -> Bool { @unfinished == 0 }

// Passes everything on to the real screen, and keeps the backlog up to date.
pub data WatchedScreen {}

pub WatchedScreen is ScreenIo {
  forward size, palette, is_full_screen, hold, release, write, read, wait_for_resize, suspend

  fn draw(self, text: Str) -> ScreenIo.draw {
    Backlog.begin()
    outcome = ScreenIo.draw(text)
    Backlog.finish()
    outcome
  }
}
