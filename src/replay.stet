// Keeps the run-up to the closest tags, and plays it back. It keeps the states themselves, so a
// replay is drawn from just what the game was.
import ./child { ticks_per_second }
import ./game { Game, Tag }

const clips_kept = 3
const run_up_ticks = 5 * ticks_per_second / 2

// Each tick is shown for twice as long, and the tag itself is held.
const slowdown = 2
const hold_ticks = 2 * ticks_per_second

// The last state is the tick of the tag.
pub data Clip { tag: Tag, states: List<Frozen<Game>> }

// The closest tag is first in `clips`.
pub type Recorder { recent: Deque<Frozen<Game>>, pub readonly clips: List<Clip> }

pub fn Recorder.new() -> Recorder { Recorder { recent: Deque(), clips: [] } }

// Call this after every tick.
pub fn Recorder.record(edit self, game: Game) {
  @recent.push_back(Frozen.of(game))
  if @recent.size > run_up_ticks { @recent.pop_front() }

  if game.new_tag() is some(tag) {
    @clips.push(Clip { tag, states: @recent.map(state => state) })
    @clips.sort_by(clip => (clip.tag.to_tip, -clip.tag.chase_ticks))
    @clips.truncate(clips_kept)
  }
}

// How far the replays have got.
pub data Position { clip: Size = 0, ticks: Size = 0 }

// Returns none when the last clip has ended.
pub fn Position.next(self, clips: [Clip]) -> Position? {
  if @ticks + 1 < slowdown * clips[@clip].states.size + hold_ticks {
    return Position { clip: @clip, ticks: @ticks + 1 }
  }

  if @clip + 1 < clips.size { Position { clip: @clip + 1 } } else { none }
}

pub fn Position.state(self, clips: [Clip]) -> read Game {
  states = clips[@clip].states
  states[min(@ticks / slowdown, states.size - 1)].value
}
