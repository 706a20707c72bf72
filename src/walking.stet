// Walking distances, which go round whatever is in the way.
import ./square { Cell, Direction, Grid, Square }

// How many steps each cell is from the nearest goal, or none if there's no way to one.
pub type Distances = Grid<Size?>

// Whether some walk of at most this many steps ends on a goal.
pub spec fn can_reach(from: Cell, goals: [Cell], steps: Int, square: Square) -> Bool {
  if steps < 0 { return false }
  goals.has(from) or any direction: Direction {
    from.step(direction, square) is some(next) and can_reach(next, goals, steps - 1, square)
  }
}

spec fn is_within(distances: Distances, cell: Cell, steps: Int) -> Bool {
  distances.at(cell) is some(distance) and distance <= steps
}

// Every goal is marked, and every other marked cell has a nearer neighbor.
spec fn leads_to_goals(distances: Distances, goals: [Cell], square: Square) -> Bool {
  (every goal in goals {
    if goal.is_open(square) { is_within(distances, goal, 0) }
  })
    and every cell: Cell {
      if distances.at(cell) is some(distance) {
        cell.is_open(square)
          and (goals.has(cell) or any direction: Direction {
            cell.step(direction, square) is some(next) and is_within(distances, next, distance - 1)
          })
      }
    }
}

// The neighbor on this side couldn't be brought nearer by going through the cell.
spec fn is_settled_toward(
  distances: Distances,
  cell: Cell,
  direction: Direction,
  square: Square,
) -> Bool {
  if distances.at(cell) is some(distance) and cell.step(direction, square) is some(next) {
    is_within(distances, next, distance + 1)
  } else {
    true
  }
}

spec fn is_settled(distances: Distances, cell: Cell, square: Square) -> Bool {
  every direction: Direction { is_settled_toward(distances, cell, direction, square) }
}

spec fn are_exact(distances: Distances, goals: [Cell], square: Square) -> Bool {
  leads_to_goals(distances, goals, square)
    and every cell: Cell { is_settled(distances, cell, square) }
}

// A breadth-first search, outward from all of the goals at once.
pub fn distances_to(goals: [Cell], square: Square) -> Distances {
  claim are_exact(result, goals, square)

  var distances = Grid<Size?>.filled(none), waiting = Deque<Cell>()
  for i, goal in goals {
    invariant every j in 0..i {
      if goals[j].is_open(square) { distances.at(goals[j]) == some(0) }
    }

    invariant every cell: Cell {
      if distances.at(cell) is not none {
        cell.is_open(square) and goals.has(cell) and waiting.has(cell)
      }
    }

    if goal.is_open(square) {
      distances.set(goal, 0)
      waiting.push_back(goal)
    }
  }

  while not waiting.is_empty() {
    invariant leads_to_goals(distances, goals, square)
    invariant every cell: Cell { is_settled(distances, cell, square) or waiting.has(cell) }

    from = waiting.remove(0)
    for i, direction in Direction.all {
      invariant leads_to_goals(distances, goals, square)
      invariant every cell: Cell {
        cell == from or is_settled(distances, cell, square) or waiting.has(cell)
      }

      invariant every j in 0..i { is_settled_toward(distances, from, Direction.all[j], square) }

      if shorten(edit distances, from, direction, goals, square) is some(next) {
        waiting.push_back(next)
      }
    }
  }

  distances
}

// Marks the neighbor on this side if the way through `from` is its best so far, and returns it.
fn shorten(
  edit distances: Distances,
  from: Cell,
  direction: Direction,
  goals: [Cell],
  square: Square,
) -> Cell? {
  proved require leads_to_goals(distances, goals, square)

  claim leads_to_goals(distances, goals, square)

  distance = distances.at(from) else panic("a cell is marked before it's queued")
  next = try from.step(direction, square)
  if distances.at(next) is some(known) and known <= distance + 1 { return none }
  farther = Size.of(distance + 1) else panic("no walk has more steps than the square has cells")
  distances.set(next, farther)
  next
}

// The marks agree with the plain meaning of a walk.
proof fn marks_are_walks(
  distances: Distances,
  goals: [Cell],
  cell: Cell,
  steps: Int,
  square: Square,
) {
  require are_exact(distances, goals, square), cell.is_open(square)
  claim can_reach(cell, goals, steps, square) == is_within(distances, cell, steps)

  if steps >= 0 {
    prove every direction: Direction {
      if cell.step(direction, square) is some(next) {
        next.step(direction.opposite(), square) == some(cell)
          and can_reach(next, goals, steps - 1, square) == is_within(distances, next, steps - 1)
      }
    } by {
      if cell.step(direction, square) is some(next) {
        marks_are_walks(distances, goals, next, steps - 1, square)
      }
    }
  }
}

proof fn all_marks_are_walks(distances: Distances, goals: [Cell], square: Square) {
  require are_exact(distances, goals, square)
  claim every cell: Cell {
    every steps: Int {
      if cell.is_open(square) {
        can_reach(cell, goals, steps, square) == is_within(distances, cell, steps)
      }
    }
  } by {
    if cell.is_open(square) { marks_are_walks(distances, goals, cell, steps, square) }
  }
}

// Whether no walk from here to any goal is shorter than the best one that begins this way. There's
// no step to take if the walker is on a goal already, or can't reach any.
pub spec fn is_best_step(step: Direction?, from: Cell, goals: [Cell], square: Square) -> Bool {
  if step is some(direction) {
    from.step(direction, square) is some(next)
      and (any steps: Int { can_reach(from, goals, steps, square) })
      and (any steps: Int { can_reach(next, goals, steps, square) })
      and every steps: Int {
        if can_reach(from, goals, steps, square) { can_reach(next, goals, steps - 1, square) }
      }
  } else {
    goals.has(from) or every steps: Int { not can_reach(from, goals, steps, square) }
  }
}

// Of several ways that are equally short, this takes the one with the least `cost`.
pub fn best_step(from: Cell, goals: [Cell], square: Square, cost: fn(Cell) -> Int) -> Direction? {
  require from.is_open(square)

  claim is_best_step(result, from, goals, square)

  distances = distances_to(goals, square)
  proof all_marks_are_walks(distances, goals, square)

  distance = try distances.at(from)
  var best: Direction? = none, least_cost = 0
  for i, direction in Direction.all {
    invariant best is not none or every j in 0..i {
      if from.step(Direction.all[j], square) is some(tried) {
        not is_within(distances, tried, distance - 1)
      }
    }

    next = from.step(direction, square) else continue
    if distances.at(next) is some(left)
        and left < distance
        and (best is none or cost(next) < least_cost) {
      best = direction
      least_cost = cost(next)
    }
  }

  best
}
