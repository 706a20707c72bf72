// Rules that span ticks. They exist only to be proved, and none of this runs in the game.
// A lemma can't call what edits its arguments, so each is a function that claims to return true.
// `stet check --unused` lists such functions, but they aren't dead code.
part of app

// If the player steps on the next tick, it's the step that was foretold.
fn a_step_is_foretold(take app: App) -> Bool {
  require app.phase is not :title

  claim result

  (from, foretold) = (app.game.child(:player).at, app.next_step())
  app.tick()
  to = app.game.child(:player).at
  to == from or foretold is some(direction) and from.step(direction, app.game.square) == to
}

// Whatever the player does, no computer runner stays on a cell with another child for ten ticks.
fn no_runner_rests_on_another(take app: App, name: Name, inputs: [Controls; 10]) -> Bool {
  require app.phase is :playing, app.countdown == 0, app.game.ticks_left() >= 10, name != :player

  claim result

  cell = app.game.child(name).at
  for ticks, controls in inputs {
    invariant app.phase is :playing and app.countdown == 0 and app.game.ticks_left() >= 10 - ticks
    invariant app.game.child(name).at != cell or app.game.child(name).stride >= ticks
    invariant ticks <= child.full_stride + 1

    is_sharing = Name.all.any(other => other != name and app.game.child(other).at == cell)
    if app.game.chaser == name or app.game.child(name).at != cell or not is_sharing { return true }
    app.controls = controls
    app.tick()
  }

  false
}
