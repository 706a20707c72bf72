// The state of the whole program. It knows nothing about the screen or the clock.
part proofs/app

import random { Rng }
import ./chaser
import ./child { Name }
import ./computer { Computer }
import ./controls { Controls }
import ./evening { Evening }
import ./game { Game }
import ./replay { Position, Recorder }
import ./square { Direction, Square }
import ./traffic

const countdown_ticks = 3 * child.ticks_per_second

// How long the winner is shown before the replays begin.
const announcement_ticks = 4 * child.ticks_per_second

pub type Pause = resting | asking_to_quit

// The children play by themselves behind the title.
pub type Phase =
  | title
  | playing
  | paused(Pause)
  | announcing(ticks_left: Size)
  | replaying(Position)
  | results

// A round is on from the start of its countdown until its results come up, even while it's paused.
// This is for claims. `App.next_step` mustn't use it, since it's checked against it.
pub spec fn Phase.is_round_on(self) -> Bool { self is :playing | :paused(_) }

pub type App {
  pub readonly phase: Phase,
  // How many more ticks the round waits before its first.
  pub readonly countdown: Size = 0,
  pub readonly game: Game,
  // This is none on the title, and for a single round.
  pub readonly evening: Evening?,
  pub controls: Controls,
  computer: Computer,
  pub readonly recorder: Recorder,
  rng: Rng,
}
  // What's recorded is the ticks that led up to now, with none left out.
  claim every i, state in @recorder.history {
    state.clock == @game.clock - (@recorder.history.size - 1 - i)
  }
  claim if @recorder.history.last() is some(state) { state == @game }

  // A countdown never interrupts a round.
  claim if @countdown > 0 { @phase.is_round_on() and @game.is_at_start() }

  // The evening has the rounds before this one, and this one too once its results have come up.
  claim if @evening is some(so_far) {
    if @phase.is_round_on() {
      so_far.rounds.size == Int(@game.square)
    } else {
      @phase is not :title
        and so_far.rounds.size == Int(@game.square) + 1
        and so_far.rounds.last() == @game.ticks_as_it
    }
  }

  // Nobody is named the winner before the round is over.
  claim if @phase is :title {
    @recorder.history.is_empty() and not @game.is_over()
  } else {
    @phase.is_round_on() or @game.is_over()
  }
  claim if @phase is :replaying(position) { position.clip < @recorder.clips.size }

pub fn App.new(take rng: Rng) -> App {
  claim result.phase is :title and result.game.clock == 0 and result.recorder.history.is_empty()

  // Behind the title is a round that the computer plays alone, so it needs no countdown.
  demonstration = random_round(:fountain, none, edit rng)
  App { ..App.playing(demonstration, rng), phase: :title }
}

fn App.getting_ready(square: Square, take evening: Evening?, take rng: Rng) -> App {
  require evening is none or evening?.next_square() == square

  claim result.is_getting_ready(square) and result.evening == evening

  round = random_round(square, evening?.next_chaser(), edit rng)
  App { ..App.playing(round, rng, evening), countdown: countdown_ticks }
}

// The cars are left to chance, and so is the first chaser if none is given.
fn random_round(square: Square, given_chaser: Name?, edit rng: Rng) -> Game {
  first_chaser = given_chaser else Name.all[rng.below(child.count)]
  Game.new(first_chaser, traffic.timetable(game.round_ticks, edit rng), square: square)
}

// A new round has its whole countdown and three minutes, and nothing left from the one before.
spec fn App.is_getting_ready(self, square: Square) -> Bool {
  @phase is :playing
    and @countdown == 60
    and @game.square == square
    and @game.clock == 0
    and @recorder.history.is_empty()
}

// Plays on from this state of a round.
pub fn App.playing(take round: Game, take rng: Rng, take evening: Evening? = none) -> App {
  require evening is none or evening?.next_square() == round.square

  computer = Computer.new(rng.next())
  App {
    phase: :playing,
    game: round,
    evening,
    controls: Controls.new(),
    computer,
    recorder: Recorder.new(),
    rng,
  }
}

pub fn App.tick(edit self) {
  // While a round is on, it goes forward by one tick, which is recorded. Then it stays as it ended.
  claim if old @phase is :playing and old @countdown == 0 and not (old @game).is_over() {
    @phase is :playing
      and @game.clock == old @game.clock + 1
      and @recorder.history == old @recorder.history + [@game]
  } else {
    old @phase is :title or @game == old @game and @recorder == old @recorder
  }

  claim @countdown
    == if old @phase is :playing { max(old @countdown - 1, 0) } else { old @countdown }
  claim if old @phase is :playing and (old @game).is_over() { @phase is :announcing(_) }

  // The evening only changes as a round's results come up, when it gains that round's times.
  claim if old @phase is :playing and (old @game).is_over() and old @evening is some(before) {
    @evening is some(after) and after.rounds == before.rounds + [@game.ticks_as_it]
  } else {
    @evening == old @evening
  }

  // The announcement runs down, and the replays follow by themselves. A pause waits for a key.
  claim if old @phase is :announcing(left) {
    if left > 1 { @phase == :announcing(left - 1) } else { @begins_replays() }
  }

  claim if old @phase is :title | :paused(_) | :results { @phase == old @phase }

  // The replays run from their start to their end.
  claim if old @phase is :replaying(position) {
    @phase == if position.next(@recorder.clips) is some(next) { :replaying(next) } else { :results }
  } else if @phase is :replaying(position) {
    position == Position {}
  }

  match @phase {
    :title => @demonstrate()
    :playing if @countdown > 0 => @count_down()
    // The last tick is drawn like any other before the results cover it, as it may have a tag.
    :playing if @game.is_over() => {
      if edit @evening is some(so_far) { so_far.add(@game) }
      @phase = :announcing(announcement_ticks)
    }
    :playing => @play()
    :announcing(left) => @phase = if left > 1 { :announcing(left - 1) } else { @first_replay() }
    :replaying(position) => @phase = if position.next(@recorder.clips) is some(next) {
      :replaying(next)
    } else {
      :results
    }
    :paused(_) | :results => {}
  }
}

fn App.demonstrate(edit self) {
  proved require @phase is :title

  claim before Game.tick(played, moves) {
    chaser.goes_for_nearest_shadow(played, moves[Int(played.chaser)])
  }

  @game.tick(@computer.next_moves(@game))
  if @game.is_over() { self = App.new(@rng) }
}

fn App.count_down(edit self) {
  proved require @countdown > 0

  // Turns don't queue up while nobody can move, so the round begins with the last that was typed.
  _ = @controls.next_move(@game.child(:player))
  @countdown -= 1
}

fn App.play(edit self) {
  proved require @phase is :playing, @countdown == 0, not @game.is_over()

  claim before Game.tick(played, moves) {
    played.chaser == :player or chaser.goes_for_nearest_shadow(played, moves[Int(played.chaser)])
  }

  // The player's move is the one that the controls gave.
  claim before Game.tick(_, moves) {
    last Controls.next_move returned move and moves[Int(Name.player)] == move
  }

  var moves = @computer.next_moves(@game)
  moves[Int(Name.player)] = @controls.next_move(@game.child(:player))
  was_it = @game.chaser == :player
  @game.tick(moves)

  // A player who was caught ducking wouldn't want to begin the chase at half speed.
  if @game.chaser == :player and not was_it { @controls.stand_up() }
  @recorder.record(@game)
}

// The way of the player's next step, or none if there's no round on or they're going nowhere.
pub fn App.next_step(self) -> Direction? {
  if @phase is not :playing | :paused(_) { return none }
  is_counting = @game.chaser == :player and @game.count_left > 0
  @controls.next_step(
    @game.child(:player).at,
    @game.square,
    must_wait: @countdown > 0 or is_counting,
  )
}

spec fn App.begins_replays(self) -> Bool {
  has_tag = @recorder.history.count(state => state.new_tag() is not none) > 0
  if has_tag { @phase == :replaying(Position {}) } else { @phase is :results }
}

// A round may end without a single tag.
fn App.first_replay(self) -> Phase {
  if @recorder.clips.is_empty() { :results } else { :replaying(Position {}) }
}

// The progress is the round, its countdown, its replays and the evening's scores.
pub spec fn App.has_same_progress_and_steering(self, before: App) -> Bool {
  @game == before.game
    and @countdown == before.countdown
    and @recorder == before.recorder
    and @evening == before.evening
    and @controls == before.controls
}

pub fn App.replay_again(edit self) {
  claim @has_same_progress_and_steering(old self)
  claim if old @phase is :results { @begins_replays() } else { @phase == old @phase }

  if @phase is :results { @phase = @first_replay() }
}

pub fn App.toggle_pause(edit self) {
  claim @has_same_progress_and_steering(old self)

  if @phase is :playing {
    @phase = :paused(:resting)
  } else if @phase is :paused(_) {
    @phase = :playing
  }
}

pub fn App.ask_to_quit(edit self) {
  claim @has_same_progress_and_steering(old self)

  if @phase is :playing { @phase = :paused(:asking_to_quit) }
}

// What Enter does.
pub fn App.go_on(edit self) {
  // After round 1 or 2, the evening goes on in the next square. Of those who have the least total,
  // the leftmost on the scoreboard is it.
  claim if old @phase is :results and old @evening is some(so_far) and old @game.square != :canal {
    @is_getting_ready(if old @game.square == :fountain { :market } else { :canal })
      and @evening == old @evening
      and every other: Name {
        (so_far.total(@game.chaser), Int(@game.chaser)) <= (so_far.total(other), Int(other))
      }
  } else if old @phase is :title | :results {
    @is_getting_ready(:fountain) and @evening is some(fresh) and fresh.rounds.is_empty()
  } else {
    @has_same_progress_and_steering(old self)
  }

  match @phase {
    :playing => {}
    :paused(_) => @phase = :playing
    :announcing(_) => @phase = @first_replay()
    :replaying(_) => @phase = :results
    :title | :results => self = if @next_square() is some(square) {
      App.getting_ready(square, @evening, @rng)
    } else {
      App.getting_ready(:fountain, Evening.new(), @rng)
    }
  }
}

// Where the evening goes on, or none if there's no evening to go on with.
pub fn App.next_square(self) -> Square? { @evening?.next_square() }

// Whether there's nothing under way, so that the player may choose what to play.
pub fn App.offers_choice(self) -> Bool {
  claim result
    == (@phase is :title or @phase is :results and (@evening is none or @game.square is :canal))

  @phase is :title | :results and @next_square() is none
}

pub fn App.begin_single_round(edit self, square: Square) {
  claim if (old self).offers_choice() {
    @is_getting_ready(square) and @evening is none
  } else {
    identical(self, old self)
  }

  if @offers_choice() { self = App.getting_ready(square, none, @rng) }
}
