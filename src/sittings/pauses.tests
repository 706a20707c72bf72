// What a pause stops, and what it shows.
import colors { ColorSupport }
import random
import ../game { Game }
import ../reading { Screen, marked_as_it }
import ../square { Cell }
import ../staging
import ../view { Sitting }

test "P stops the clock, and keys don't steer meanwhile" {
  var sitting = Sitting.new()
  expect sitting.play("", 20).starts_with(" 2:59     ME  0.00      BO  1.00")
  expect sitting.play("pa", 40).contains("Paused.") and sitting.app.game.clock == 20
  expect sitting.play(each("p", "\r"), 20).starts_with(" 2:58")
  expect sitting.player_at() == Cell { x: 19, y: 13 }
}

test "a pause in the first count shows Bo as it, and his blink goes on as if there'd been none" {
  set_time_limit(120s)
  key = each("p", "q")
  var sitting = Sitting.getting_ready()
  _ = sitting.play("", 60)
  for tick in 1..=40 {
    blink = if (tick - 1) % 10 < 5 { "" } else { "BO" }
    expect marked_as_it(sitting.next_frame()) == blink
    _ = sitting.play(key)
    expect marked_as_it(sitting.frame()) == "BO"
    expect marked_as_it(sitting.frame_in(:no_color)) == "BO"
    _ = sitting.play("p")
    expect marked_as_it(sitting.frame()) == blink
  }
}

test "in any pause, on any terminal, all that's drawn of the chaser is marked, and nobody else is" {
  set_time_limit(120s)

  // In a huddle, tags come one after another, and children are drawn over each other.
  huddle = staging.huddle(:vi)
  var sitting = Sitting.at(if each(true, false) { huddle } else { Game.new(:al) })
  var rng = random.new(6), tags = 0
  for _ in 0..1200 {
    if not sitting.chase_if_it() {
      sitting.app.controls.turn(square.Direction.all[rng.below(4)])
    }

    if rng.chance(0.05) { sitting.app.controls.toggle_duck() }
    sitting.app.tick()
    played = sitting.app.game
    if played.new_tag() is not none { tags += 1 }

    sitting.press(:char(if rng.chance(0.5) { 'p' } else { 'q' }))
    frame = sitting.frame_in(ColorSupport.all[rng.below(ColorSupport.all.size)])
    sitting.press(:enter)

    it = played.chaser
    letters = if played.child(it).is_ducking { it.ducked } else { it.upright }
    drawn =
      Screen(frame).text_at(played.child(it).at).chars.filter(char => letters.contains("{char}"))
    expect marked_as_it(frame).chars.filter(char => char is not '←' | '→' | '↑' | '↓') == drawn
    expect not drawn.is_empty() or played.new_tag()?.is_at_feet == true
  }

  expect tags >= 2
}
