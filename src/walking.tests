fn distance(from: Cell, goals: [Cell]) -> Size? { distances_to(goals, :fountain).at(from) }

const west_of_fountain = Cell { x: 16, y: 9 }
const east_of_fountain = Cell { x: 23, y: 9 }

test "a walk goes round the fountain" {
  expect distance(west_of_fountain, [east_of_fountain]) == 11
  expect best_step(west_of_fountain, [east_of_fountain], :fountain, _ => 0) == :up
}

test "there's no way to a goal in the water, or to no goal" {
  expect distance(west_of_fountain, [Cell { x: 17, y: 9 }]) is none
  expect best_step(west_of_fountain, [], :fountain, _ => 0) is none
}

test "all of the paving can be walked to, in every square" {
  place = each(Square.all)
  distances = distances_to([Cell { x: 0, y: 0 }], place)
  for cell in square.cells {
    expect (distances.at(cell) is not none) == cell.is_open(place)
  }
}

test "the cost only chooses between ways that are equally short" {
  goals = [Cell { x: 13, y: 12 }]
  expect best_step(west_of_fountain, goals, :fountain, cell => cell.x) == :left
  expect best_step(west_of_fountain, goals, :fountain, cell => -cell.y) == :down
  expect best_step(west_of_fountain, goals, :fountain, cell => cell.y) == :left
}

test "a walk crosses the canal by the nearest bridge" {
  (north, south) = (Cell { x: 13, y: 8 }, Cell { x: 13, y: 11 })
  expect distances_to([south], :canal).at(north) == 11
  expect best_step(north, [south], :canal, _ => 0) == :left
}
