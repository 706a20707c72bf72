// A rule that spans keys. It exists only to be proved, and doesn't run in the game.
// It's a function, and not a lemma, for the reason that proofs/app.stet gives.
part of view

// However often Q is pressed in a running game, and whatever else but an answer follows it, the
// game doesn't end, and P or Enter goes on from just where it was.
fn a_stray_q_loses_nothing(before: App, keys: [Key], answer: Key) -> Bool {
  require before.phase is :playing, answer is :char('p') | :enter
  require keys.first() == :char('q'), keys.all(key => key is not :char('y' | 'p') | :enter)

  claim result

  var app = before
  for i, key in keys {
    invariant app.has_same_progress_and_steering(before)
    invariant app.phase == if i == 0 { :playing } else { :paused(:asking_to_quit) }

    if quits(app.phase, key, is_too_small: false) { return false }
    press(edit app, key)
    app.tick()
  }

  if quits(app.phase, answer, is_too_small: false) { return false }
  press(edit app, answer)
  app.phase is :playing
    and (app.game, app.countdown, app.controls, app.evening)
      == (before.game, before.countdown, before.controls, before.evening)
}
