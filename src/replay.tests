import ./computer { Computer }
import ./square { Cell }

// The tags are given in the order that they were made. Each sort keeps the order of its ties.
fn plainly_ranked(tags: [Tag]) -> List<Tag> {
  closest_first = tags.sorted_by(tag => -tag.chase_ticks).sorted_by(tag => tag.to_tip)
  closest_first.filter(tag => not tag.is_at_feet) + closest_first.filter(tag => tag.is_at_feet)
}

test "the three closest tags of a round are replayed, tick for tick as they happened" {
  set_time_limit(120s)
  var played = Game.new(:bo), computer = Computer.new(7), recorder = Recorder.new()
  var history: List<Game> = [played], tags = List<Tag>()
  while not played.is_over() {
    played.tick(computer.next_moves(played))
    recorder.record(played)
    if played.chaser != history[history.size - 1].chaser {
      tags.push(played.last_tag else panic("no tag"))
    }

    history.push(played)
  }

  clips = recorder.clips
  expect clips.size == 3 and tags.size > 10
  expect tags.any(tag => tag.is_at_feet) and tags.any(tag => not tag.is_at_feet)
  for tag in tags {
    expect tag.is_at_feet == (history[tag.clock].child(tag.caught).at == tag.at)
  }

  expect clips.map(clip => clip.tag) == plainly_ranked(tags).first_items(3)

  var position: Position? = Position {}, shown = List<Int>()
  while position is some(now) {
    state = now.state(clips)
    expect state == history[state.clock]
    shown.push(state.clock)
    position = now.next(clips)
  }

  shown.dedup()
  expect shown == clips.flat_map(clip => List.filled_by(50, i => clip.tag.clock - 49 + i))
}

fn tag_at(clock: game.Ticks, is_at_feet: Bool, to_tip: Size, chase_ticks: game.Ticks) -> Tag {
  Tag { chaser: :bo, caught: :vi, at: Cell { x: 0, y: 0 }, is_at_feet, to_tip, clock, chase_ticks }
}

fn replayed(tags: [Tag]) -> List<Tag> {
  var clips = List<Clip>()
  for tag in tags { keep_if_close(edit clips, Clip { tag, states: [] }) }
  clips.map(clip => clip.tag)
}

test "tags at a child's feet come after the others, however near the tip they were" {
  a = tag_at(200, is_at_feet: true, to_tip: 0, chase_ticks: 200)
  b = tag_at(260, is_at_feet: false, to_tip: 4, chase_ticks: 60)
  c = tag_at(310, is_at_feet: false, to_tip: 0, chase_ticks: 50)
  d = tag_at(610, is_at_feet: true, to_tip: 5, chase_ticks: 300)
  expect replayed([a, b, c, d]) == [c, b, a]
}

test "tags at a child's feet are still replayed if there aren't three others" {
  d = tag_at(300, is_at_feet: true, to_tip: 5, chase_ticks: 300)
  a = tag_at(500, is_at_feet: true, to_tip: 0, chase_ticks: 200)
  expect replayed([d, a]) == [a, d]
}

test "of tags that are otherwise alike, the longer chase comes first, and then the earlier tag" {
  is_at_feet = each(false, true)
  tags = List.filled_by(4, i => tag_at(100 * (i + 1), is_at_feet, 2, if i == 2 { 60 } else { 50 }))
  expect replayed(tags) == [tags[2], tags[0], tags[1]]
}
