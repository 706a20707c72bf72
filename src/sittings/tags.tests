// That each tag is seen, in the round and in its replay.
import random
import extra/term_ui as ui
import extra/tui
import ../child { Move }
import ../game { Game }
import ../hud
import ../reading { Screen, frame_of, scene_of }
import ../replay { Position, Recorder }
import ../square { Cell }
import ../staging
import ../styles
import ../traffic
import ../view { Sitting }

const steering_keys = ["w", "s", "a", "d", "x", " "]

// The player runs about at random, except when they're it.
test "through a whole round, every tag is on a cell that's drawn as that child's shadow" {
  set_time_limit(120s)
  var sitting = Sitting.new(), rng = random.new(3), tags = 0
  _ = sitting.frame()
  while not sitting.app.game.is_over() {
    was_it = sitting.app.game.chaser
    if was_it == :player {
      _ = sitting.chase_if_it()
    } else if rng.chance(0.15) {
      sitting.session.send_keys(steering_keys[rng.below(steering_keys.size)])
    }

    frame = sitting.next_frame()
    played = sitting.app.game

    // One name on the scoreboard is marked as it.
    expect ui.highlighted_text(frame).lines()[0].trim() == played.chaser.upright
    if played.chaser == was_it { continue }
    tags += 1
    expect Screen(frame).right(played.child(was_it).at)
      == ('░', styles.shadow(played.chaser, :true_color))
  }

  expect tags >= 5
}

test "a tag on the last tick is drawn too, before the results cover the middle of the square" {
  // The player tags Bo and then stands close by, so Bo tags back as soon as the count ends.
  bo_at = Cell { x: 20, y: 5 }
  var staged = staging.scene(:player, Cell { x: 26, y: 5 }, bo_at)
  staging.play(edit staged, staged.ticks_left() - game.count_ticks - 2)
  staging.play(edit staged, 10, Move { direction: :left })
  staging.play(edit staged, staged.ticks_left() - 1)

  var sitting = Sitting.at(staged)
  _ = sitting.play("", 1)
  expect sitting.app.game.is_over() and sitting.app.game.new_tag()?.at == bo_at
  expect Screen(sitting.frame()).right(bo_at) == ('░', styles.shadow(:player, :true_color))
  expect sitting.play("", 1).count("s as it") == 5
}

test "a replay puts on the screen what was there before the tag, at half speed, and holds the tag" {
  set_time_limit(120s)

  // Only the last 25 seconds of the round are played on the screen.
  car = traffic.Car { sets_off_at: 3250, is_on_top_road: true }
  var staged = Game.new(:bo, [car], square: each(:fountain, :canal))
  staging.play(edit staged, 3100)

  var sitting = Sitting.at(staged), seen = List<List<List<tui.Run>>>()
  _ = sitting.frame()
  while not sitting.app.game.is_over() {
    _ = sitting.chase_if_it()

    // A replay has all that was on the screen but the arrow.
    (frame, played) = (sitting.next_frame(), sitting.app.game)
    expect scene_of(frame) == scene_of(frame_of(played, sitting.app.next_step()))
    seen.push(scene_of(frame_of(played)))
  }

  clips = sitting.app.recorder.clips
  expect clips.size == 3
  _ = sitting.play("", 80)
  for i, clip in clips {
    run_up = seen[..clip.tag.clock - staged.clock].last_items(50)
    for tick in 0..2 * run_up.size + 40 {
      frame = sitting.next_frame()
      expect scene_of(frame) == run_up[min(tick / 2, run_up.size - 1)]
      expect frame.text().contains("REPLAY {i + 1}/3  {hud.caption(clip.tag)} ")
    }
  }

  expect sitting.play("", 1).contains("Time to go home.")
}

test "Vi has no shadow while her lamp is out, is caught as it comes on, and the replay shows it" {
  set_time_limit(120s)
  (lamp, vi, tip) = (Cell { x: 11, y: 3 }, Cell { x: 13, y: 2 }, Cell { x: 14, y: 1 })
  var staged = staging.after_vi(Cell { x: 15, y: 1 }, vi), recorder = Recorder.new()
  staging.play(edit staged, 360 - staged.clock)
  for tick in 361..=500 {
    staging.play(edit staged, 1, Move { direction: if tick == 450 { :left } else { none } })
    recorder.record(staged)
    shown = Screen(frame_of(staged))
    is_out = 400 <= tick < 500
    expect shown.text_at(lamp)
      == if is_out { "xx" } else if 370 <= tick < 400 { "!!" } else { "()" }
    expect shown.text_at(Cell { x: 13, y: 3 }) == if is_out { "  " } else { ". " }
    expect shown.text_at(tip).contains("░") != is_out
    expect staged.chaser == if tick == 500 { :vi } else { :player }
  }

  replayed = List.filled_by(140, ticks => {
    Screen(frame_of(Position { ticks }.state(recorder.clips))).text_at(lamp)
  })

  expect replayed.join("") == "xx".repeat(98) + "()".repeat(42)
}
