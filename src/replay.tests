import ./computer { Computer }

test "the three closest tags of a round are replayed, tick for tick as they happened" {
  set_time_limit(120s)
  var played = Game.new(:bo), computer = Computer.new(7), recorder = Recorder.new()
  var history: List<Game> = [played], tags = List<Tag>()
  while not played.is_over() {
    played.tick(computer.next_moves(played))
    recorder.record(played)
    if played.chaser != history[history.size - 1].chaser {
      tags.push(played.last_tag else panic("no tag"))
    }

    history.push(played)
  }

  clips = recorder.clips
  expect clips.size == 3 and tags.size > 10
  for i, clip in clips {
    closer = tags.count(tag => {
      tag.to_tip < clip.tag.to_tip
        or tag.to_tip == clip.tag.to_tip and tag.chase_ticks > clip.tag.chase_ticks
    })

    expect closer <= i and clips.count(other => other.tag == clip.tag) == 1
  }

  var position: Position? = Position {}, shown = List<Int>()
  while position is some(now) {
    state = now.state(clips)
    expect state == history[state.clock]
    shown.push(state.clock)
    position = now.next(clips)
  }

  shown.dedup()
  expect shown == clips.flat_map(clip => List.filled_by(50, i => clip.tag.clock - 49 + i))
}
