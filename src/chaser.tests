import ./light
import ./staging { in_shade, play, scene }

// Bo is it, and everyone else stands still. Returns the steps that Bo took before a tag.
fn steps_to_tag(edit staged: Game) -> Int? {
  var steps = 0
  for _ in 0..300 {
    before = staged.child(:bo).at
    play(edit staged, 1, bo: next_move(staged))
    steps += before.steps_apart(staged.child(:bo).at)
    if staged.chaser != :bo { return steps }
  }

  none
}

test "the nearest shadow is the shortest walk away, and not the closest in a straight line" {
  // The player is two cells off, but over a hedge. Jo is four cells off, along open paving.
  (player, bo, jo) = (Cell { x: 34, y: 6 }, Cell { x: 36, y: 6 }, Cell { x: 36, y: 10 })
  var staged = Game.new(:bo, places: [player, bo, jo, in_shade, in_shade])
  staged.tick([Move { is_ducking: true }; child.count])
  expect next_move(staged) == Move { direction: :down }
}

test "a shadow on the water is passed over" {
  var staged = scene(:bo, Cell { x: 16, y: 8 }, Cell { x: 19, y: 12 })
  expect staged.shadows.at(Cell { x: 19, y: 10 })?.owner == :player
  expect steps_to_tag(edit staged) == 7
  expect staged.last_tag?.at == Cell { x: 16, y: 8 }
}

test "when everyone is in the shade, the chaser goes to wait by them" {
  var staged = scene(:bo, in_shade, Cell { x: 10, y: 2 })
  while staged.lights == light.streetlamps(:fountain) {
    expect staged.chaser == :bo
    play(edit staged, 1, bo: next_move(staged))
  }

  expect staged.child(:bo).at == in_shade
}

// Spreads out from the chaser a step at a time, until it touches another child's shadow.
fn plain_steps_to_shadow(staged: Game) -> Int {
  var reached = Set.of([staged.child(:bo).at]), steps = 0
  while not reached.any(cell => staged.shadows.at(cell) is some(shadow) and shadow.owner != :bo) {
    for cell in reached.keys() {
      for (x, y) in [(0, 1), (1, 0), (0, -1), (-1, 0)] {
        if square.cell_at(cell.x + x, cell.y + y) is some(next)
            and next.ground(staged.square) is :paving {
          reached.add(next)
        }
      }
    }

    steps += 1
  }

  steps
}

test "a child who stands still in the light is caught in the fewest steps" (
  player: Cell,
  bo: Cell,
) {
  place = each(Square.all)
  if not player.is_open(place) or not bo.is_open(place) or light.is_shade(player, place) { return }

  // The others stand with the player, since in the shade they'd bring a kiosk's light on.
  var staged = Game.new(:bo, places: [player, bo, player, player, player], square: place)
  play(edit staged, game.count_ticks)
  fewest = plain_steps_to_shadow(staged)
  expect steps_to_tag(edit staged) == fewest
}
