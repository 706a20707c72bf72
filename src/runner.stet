// How a computer child plays when it isn't it. It picks a spot that it can reach well ahead of the
// chaser, runs there with its shadow turned away, and rests a moment, ducking if that helps.
import random { Rng }
import ./child { Move, Name }
import ./game { Game }
import ./square { Cell, Square, cells_where }
import ./walking { Distances }

// These are in steps between the chaser and the nearest part of the runner's shadow.
const too_close = 5
const worrying = 10
const out_of_danger = 16

// A spot is safe enough if the runner would get there this many steps before the chaser. Given
// that, a child would sooner stay near enough to tease than skulk along the edge.
const safe_lead = 7
const teasing_distance = 17

// A child doesn't think of everything, so it only compares a few spots.
const spots_considered = 14
const shade_bonus = 8
const crowd_penalty = 6
const lure_bonus = 16

// A runner who leads the chaser to a child stops within this many steps of them.
const lure_steps = 2

// How soon a child who's being chased thinks again, in ticks.
const reaction_time = 9

// Each square's open cells.
const paving: List<List<Cell>> = Square.all.map(square => cells_where(cell => cell.is_open(square)))

// The times are by the game's clock. At `thinks_at` it will pick another spot.
pub type Runner { spot: Cell? = none, chose_at: game.Ticks = 0, thinks_at: Int = 0 }
  // A runner who has nowhere to go picks a spot at once.
  claim @spot is not none or @thinks_at == 0

pub fn Runner.new() -> Runner { Runner {} }

// Whether a child other than this one is on the cell.
fn is_taken(cell: Cell, game: Game, name: Name) -> Bool {
  Name.all.any(other => other != name and game.child(other).at == cell)
}

// A runner who shares a cell asks for a step off it, as soon as it could take one upright.
pub spec fn makes_room(game: Game, name: Name, move: Move) -> Bool {
  body = game.child(name)
  not (is_taken(body.at, game, name) and body.is_ready(false))
    or move.direction is some(direction) and body.at.step(direction, game.square) is not none
}

// `danger` is how many steps each cell is from the chaser.
pub fn Runner.next_move(
  edit self,
  game: Game,
  name: Name,
  danger: Distances,
  edit rng: Rng,
) -> Move {
  claim makes_room(game, name, result)

  body = game.child(name)
  if not body.is_ready(false) { return Move { is_ducking: body.is_ducking } }

  at = body.at
  upright = margin(at, false, game, danger)
  ducked = margin(at, true, game, danger)

  is_startled = upright <= too_close and game.clock >= @chose_at + reaction_time
  has_lost_spot = @spot is some(wanted) and is_taken(wanted, game, name)
  if is_startled or has_lost_spot or game.clock >= @thinks_at {
    @choose_spot(game, name, danger, edit rng)
  }

  spot = @spot else return Move {}
  if at == spot { return Move { is_ducking: upright <= worrying } }
  direction = walking.best_step(at, [spot], game.square, next => -margin(next, false, game, danger))
    else panic("all of the paving is connected")

  // Ducking is slow, so on the run it's only worth it to snatch a shadow from under a foot.
  Move { direction, is_ducking: upright <= 1 and ducked >= 3 }
}

// How many steps the chaser would need to reach the shadow of a child who stood here.
fn margin(at: Cell, is_ducking: Bool, game: Game, danger: Distances) -> Int {
  var fewest = out_of_danger
  for source in game.lights {
    for cell in source.shadow(at, is_ducking, game.square) {
      if danger.at(cell) is some(steps) { fewest = min(fewest, steps) }
    }
  }

  fewest
}

fn Runner.choose_spot(edit self, game: Game, name: Name, danger: Distances, edit rng: Rng) {
  walk = walking.distances_to([game.child(name).at], game.square)
  var spots = rng.sample(paving[Int(game.square)], spots_considered)
  if @spot is some(current) and current != game.child(name).at { spots.push(current) }
  lure = lure_spot(game, name, edit rng)
  if lure is some(beside_leader) { spots.push(beside_leader) }
  spots.retain(spot => not is_taken(spot, game, name))

  spot = spots.max_by(spot => {
    appeal(spot, game, name, walk, danger) + if spot == lure { lure_bonus } else { 0 }
  }) else panic("there's more paving than children")

  travel_time = 3 * steps_to(spot, walk)
  self = Runner {
    spot,
    chose_at: game.clock,
    thinks_at: game.clock + travel_time + rng.between(5, 40),
  }
}

// A chaser only goes for the nearest shadow, so a child in a far corner would be left in peace. The
// others spoil that, by leading the chaser to whoever is winning.
fn lure_spot(game: Game, name: Name, edit rng: Rng) -> Cell? {
  [leader] = game.winners() else return none
  if leader == name or leader == game.chaser { return none }

  // It's left to chance, or two runners on one cell would keep choosing alike, and never part.
  walk = walking.distances_to([game.child(leader).at], game.square)
  rng.choice(
    paving[Int(game.square)].filter(
      spot => steps_to(spot, walk) <= lure_steps and not is_taken(spot, game, name)
    )
  )
}

fn appeal(spot: Cell, game: Game, name: Name, walk: Distances, danger: Distances) -> Int {
  (own_steps, chaser_steps) = (steps_to(spot, walk), steps_to(spot, danger))
  is_sheltered = not game.lights.any(source => source.shines_on(spot, game.square))
  is_crowded = Name.all.any(other => other != name and game.child(other).at.steps_apart(spot) <= 4)

  var score = 3 * min(chaser_steps - own_steps, safe_lead) - own_steps / 3
  if chaser_steps > teasing_distance { score -= (chaser_steps - teasing_distance) / 2 }
  if is_sheltered { score += shade_bonus }
  if is_crowded { score -= crowd_penalty }
  score
}

fn steps_to(spot: Cell, distances: Distances) -> Int {
  distances.at(spot) else panic("all of the paving is connected")
}
