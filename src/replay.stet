// Keeps the run-up to the closest tags, and plays it back. It keeps the states themselves, so a
// replay is drawn from just what the game was.
import ./child { ticks_per_second }
import ./game { Game, Tag }

const clips_kept = 3
const run_up_ticks = 5 * ticks_per_second / 2

// Each tick is shown for twice as long, and the tag itself is held.
const slowdown = 2
const hold_ticks = 2 * ticks_per_second

// The last state is the tick of the tag.
pub data Clip { tag: Tag, states: List<Frozen<Game>> }

// The states are the ones that end with `history[last]`, in order and with none left out.
pub spec fn is_run_up(states: [Frozen<Game>], history: [Game], last: Int) -> Bool {
  0 <= last < history.size
    and states.size == min(last + 1, run_up_ticks)
    and every i, state in states { state.value == history[last + 1 - states.size + i] }
}

pub spec fn really_happened(clip: Clip, history: [Game]) -> Bool {
  any last in 0..history.size {
    history[last].new_tag() == clip.tag and is_run_up(clip.states, history, last)
  }
}

spec fn ranks_before(tag: Tag, other: Tag) -> Bool {
  if tag.is_at_feet != other.is_at_feet { return other.is_at_feet }
  if tag.to_tip != other.to_tip { return tag.to_tip < other.to_tip }
  if tag.chase_ticks != other.chase_ticks { return tag.chase_ticks > other.chase_ticks }
  tag.clock < other.clock
}

// The closest comes first, and no tag comes twice.
spec fn are_ranked(clips: [Clip]) -> Bool {
  every j in 0..clips.size {
    every i in 0..j { ranks_before(clips[i].tag, clips[j].tag) }
  }
}

// A tag is only left out if three others rank before it.
spec fn is_kept_or_beaten(tag: Tag, clips: [Clip]) -> Bool {
  (any clip in clips { clip.tag == tag })
    or clips.size == 3 and every clip in clips { ranks_before(clip.tag, tag) }
}

// The closest tag is first in `clips`. `history` is every state that has been recorded.
pub type Recorder {
  recent: Deque<Frozen<Game>>,
  pub readonly clips: List<Clip>,
  pub readonly history: ProofOnly<List<Game>>,
}
  claim @recent.size == min(@history.size, run_up_ticks)
  claim every i in 0..@recent.size {
    @recent[i].value == @history[@history.size - @recent.size + i]
  }
  claim every clip in @clips { really_happened(clip, @history) }
  claim @clips.size == min(@history.count(state => state.new_tag() is not none), 3)
  claim are_ranked(@clips)
  claim every state in @history {
    if state.new_tag() is some(tag) { is_kept_or_beaten(tag, @clips) }
  }

  // If a tag at a child's feet is replayed, every tag that wasn't at the feet has come before it.
  claim every j, clip in @clips {
    every state in @history {
      if clip.tag.is_at_feet and state.new_tag() is some(tag) and not tag.is_at_feet {
        any i in 0..j { @clips[i].tag == tag }
      }
    }
  }

pub fn Recorder.new() -> Recorder {
  claim result.history.is_empty()

  Recorder { recent: Deque(), clips: [], history: proof_only([]) }
}

// Call this after every tick.
pub fn Recorder.record(edit self, game: Game) {
  proved require every state in @history { state.clock < game.clock }

  claim @history == old @history + [game]

  @history = proof_only(@history + [game])
  @recent.push_back(Frozen.of(game))
  if @recent.size > run_up_ticks { @recent.pop_front() }

  if game.new_tag() is some(tag) {
    keep_if_close(edit @clips, Clip { tag, states: @recent.map(state => state) })
  }
}

fn keep_if_close(edit clips: List<Clip>, take latest: Clip) {
  proved require clips.size <= 3,
    are_ranked(clips),
    every clip in clips { clip.tag.clock < latest.tag.clock }

  claim clips.size == min(old clips.size + 1, 3) and are_ranked(clips)
  claim every clip in clips { clip == old latest or (old clips).has(clip) }
  claim every tag: Tag {
    if tag == old latest.tag or is_kept_or_beaten(tag, old clips) { is_kept_or_beaten(tag, clips) }
  }

  clips.push(latest)
  clips.sort_by(
    clip => (clip.tag.is_at_feet, clip.tag.to_tip, -clip.tag.chase_ticks, clip.tag.clock)
  )
  clips.truncate(clips_kept)
}

// How far the replays have got.
pub data Position { clip: Size = 0, ticks: Size = 0 }

// Returns none when the last clip has ended.
pub fn Position.next(self, clips: [Clip]) -> Position? {
  proved require @clip < clips.size

  // Nothing is skipped, and a clip only ends once its last state has been held for two seconds.
  claim if @ticks + 1 < 2 * clips[@clip].states.size + 40 {
    result is some(next) and next.clip == @clip and next.ticks == @ticks + 1
  } else if @clip + 1 < clips.size {
    result is some(next) and next.clip == @clip + 1 and next.ticks == 0
  } else {
    result is none
  }

  if @ticks + 1 < slowdown * clips[@clip].states.size + hold_ticks {
    return Position { clip: @clip, ticks: @ticks + 1 }
  }

  if @clip + 1 < clips.size { Position { clip: @clip + 1 } } else { none }
}

// A clip goes through its states at half speed, and then stays on the tag.
pub spec fn Position.is_at(self, shown: Game, clips: [Clip]) -> Bool {
  clips.get(@clip) is some(clip) and any i, state in clip.states {
    shown == state.value and 2 * i <= @ticks and (@ticks < 2 * i + 2 or i == clip.states.size - 1)
  }
}

pub fn Position.state(self, clips: [Clip]) -> read Game {
  proved require @clip < clips.size, not clips[@clip].states.is_empty()

  states = clips[@clip].states
  states[min(@ticks / slowdown, states.size - 1)].value
}
