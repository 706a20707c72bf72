// Helpers for setting up a round.
import random { Rng }
import ./child { Move, Name }
import ./computer { Computer }
import ./game { Game }
import ./square { Cell, Direction, Square }
import ./traffic

// The first is shaded in Fountain Square, and the second is lit in every square.
pub const in_shade = Cell { x: 0, y: 0 }
pub const in_light = Cell { x: 36, y: 0 }

pub const top_right = Cell { x: 39, y: 0 }
pub const bottom_right = Cell { x: 39, y: 19 }

// The places of the player, and of all four others on one cell.
pub fn apart(player: Cell, others: Cell) -> [Cell; child.count] {
  [player, others, others, others, others]
}

// Nobody has moved yet, the chaser has finished counting, and the other children are in the shade.
pub fn scene(chaser: Name, player: Cell, bo: Cell) -> Game {
  var staged = Game.new(chaser, places: [player, bo, in_shade, in_shade, in_shade])
  play(edit staged, game.count_ticks)
  staged
}

// The children share one lit cell, and so tag each other in turn, every 41 ticks. One of them may
// stand `aside` instead.
pub fn huddle(chaser: Name, aside: (Name, Cell)? = none) -> Game {
  var places = [Cell { x: 27, y: 3 }; child.count]
  if aside is some((name, place)) { places[Int(name)] = place }
  Game.new(chaser, places: places)
}

// The others have stood in a huddle and taken turns at being it, while the player kept out of it.
pub fn player_winning(player: Cell) -> Game {
  var staged = huddle(:bo, aside: (:player, player))
  play(edit staged, 170)
  expect staged.winners() == [:player] and staged.chaser == :bo
  staged
}

// A new round with cars all through it, and a computer to play it.
pub fn with_traffic(chaser: Name, square: Square, edit rng: Rng) -> (Game, Computer) {
  computer = Computer.new(rng.next())
  (Game.new(chaser, traffic.timetable(game.round_ticks, edit rng), square: square), computer)
}

// Every state of such a round, from its start to its end, as the computer plays all five children.
pub fn computer_round(chaser: Name, square: Square, edit rng: Rng) -> List<Game> {
  var (played, computer) = with_traffic(chaser, square, edit rng)
  var states: List<Game> = [played]
  while not played.is_over() {
    played.tick(computer.next_moves(played))
    states.push(played)
  }

  states
}

// At the Canal, the player is it and has finished counting. All but Vi are far away, in the light.
pub fn after_vi(player: Cell, vi: Cell) -> Game {
  var staged = Game.new(:player, [], [player, in_light, in_light, in_light, vi], :canal)
  play(edit staged, game.count_ticks)
  staged
}

// A whole round in which each child has one turn at being it, for this many seconds. They stand
// along the top edge, and the chaser waits below the next one until it's time to step up.
pub fn finished(square: Square, first: Name, seconds: [Int; child.count]) -> Game {
  var places = [Cell { x: 17, y: 0 }; child.count]
  for i in 0..child.count { places[i].x += i }
  var staged = Game.new(first, [], places, square)
  while not staged.is_over() {
    chaser = Int(staged.chaser)
    (from, to) = (staged.children[chaser].at, staged.children[(chaser + 1) % child.count].at)
    var moves = [Move {}; child.count]
    moves[chaser].direction = if staged.ticks_as_it[chaser] + 1 == 20 * seconds[chaser] {
      :up
    } else if from.y == 0 {
      :down
    } else {
      Direction.all.first_where(direction => direction.x * (to.x - from.x) > 0)
    }

    staged.tick(moves)
  }

  staged
}

pub fn play(edit staged: Game, ticks: Int, player: Move = Move {}, bo: Move = Move {}) {
  for _ in 0..ticks { staged.tick([player, bo, Move {}, Move {}, Move {}]) }
}
