// The squares that the game is played in: their cells, and what stands on each of them.

pub const width = 40
pub const height = 20

pub type Column = Int where 0 <= it < width
pub type Row = Int where 0 <= it < height

// A place inside the square. (0, 0) is the top left.
pub data Cell { x: Column, y: Row }

// Returns none for a place outside the square.
pub fn cell_at(x: Int, y: Int) -> Cell? { Cell { x: try Column.of(x), y: try Row.of(y) } }

pub const cells: List<Cell> = cells_where(_ => true)

pub fn cells_where(is_wanted: pure fn(Cell) -> Bool) -> List<Cell> {
  claim every cell: Cell { result.has(cell) == is_wanted(cell) }

  var found = List<Cell>()
  for y in 0..height {
    for x in 0..width {
      invariant every cell: Cell {
        found.has(cell) == ((cell.y < y or cell.y == y and cell.x < x) and is_wanted(cell))
      }

      if is_wanted(Cell { x, y }) { found.push(Cell { x, y }) }
    }
  }

  found
}

// A rectangle of cells, which includes its four edges.
pub data Area { left: Column, top: Row, right: Column, bottom: Row }

pub fn Area.has(self, cell: Cell) -> Bool {
  @left <= cell.x <= @right and @top <= cell.y <= @bottom
}

// An evening's rounds are played in this order.
pub table Square | title: Str {
  fountain       | "Fountain Square"
  market         | "The Market"
  canal          | "The Canal"
}

pub fn Square.number(self) -> Int { Int(self) + 1 }

// What stands in a square. The rest of it is paving.
data Plan { lamps: List<Cell>, kiosks: List<Area>, hedges: List<Area>, water: List<Area> }

const fountain_plan = Plan {
  lamps: [Cell { x: 11, y: 5 }, Cell { x: 30, y: 5 }, Cell { x: 9, y: 14 }, Cell { x: 28, y: 14 }],
  kiosks: [
    Area { left: 4, top: 3, right: 6, bottom: 6 },
    Area { left: 33, top: 13, right: 35, bottom: 16 },
  ],
  hedges: [
    Area { left: 17, top: 3, right: 23, bottom: 3 },
    Area { left: 16, top: 16, right: 22, bottom: 16 },
    Area { left: 35, top: 4, right: 35, bottom: 8 },
    Area { left: 4, top: 11, right: 4, bottom: 15 },
  ],
  water: [Area { left: 17, top: 8, right: 22, bottom: 11 }],
}

const market_plan = Plan {
  lamps: [Cell { x: 8, y: 10 }, Cell { x: 20, y: 9 }, Cell { x: 31, y: 9 }],
  kiosks: [
    Area { left: 6, top: 2, right: 8, bottom: 5 },
    Area { left: 29, top: 3, right: 31, bottom: 6 },
    Area { left: 8, top: 13, right: 10, bottom: 16 },
    Area { left: 31, top: 14, right: 33, bottom: 17 },
  ],
  hedges: [
    Area { left: 17, top: 5, right: 22, bottom: 5 },
    Area { left: 17, top: 14, right: 22, bottom: 14 },
  ],
  water: [],
}

const canal_plan = Plan {
  lamps: [Cell { x: 11, y: 3 }, Cell { x: 28, y: 3 }, Cell { x: 28, y: 16 }, Cell { x: 11, y: 16 }],
  kiosks: [
    Area { left: 3, top: 2, right: 5, bottom: 5 },
    Area { left: 34, top: 14, right: 36, bottom: 17 },
  ],
  hedges: [],
  // The three gaps are the bridges.
  water: [
    Area { left: 0, top: 9, right: 6, bottom: 10 },
    Area { left: 10, top: 9, right: 18, bottom: 10 },
    Area { left: 21, top: 9, right: 29, bottom: 10 },
    Area { left: 33, top: 9, right: 39, bottom: 10 },
  ],
}

fn Square.plan(self) -> read Plan {
  match self {
    :fountain => fountain_plan
    :market => market_plan
    :canal => canal_plan
  }
}

pub fn Square.lamps(self) -> [Cell] { @plan().lamps }

pub fn Square.kiosks(self) -> [Area] { @plan().kiosks }

pub type Ground = paving | lamp | kiosk | water | hedge

pub fn Cell.ground(self, square: Square) -> Ground {
  plan = square.plan()
  if plan.lamps.has(self) { return :lamp }
  if plan.kiosks.any(kiosk => kiosk.has(self)) { return :kiosk }
  if plan.hedges.any(hedge => hedge.has(self)) { return :hedge }
  if plan.water.any(pool => pool.has(self)) { :water } else { :paving }
}

// Whether a child can stand here.
pub fn Cell.is_open(self, square: Square) -> Bool { @ground(square) is :paving }

pub table Direction | x: Int | y: Int {
  up                | 0      | -1
  down              | 0      | 1
  left              | -1     | 0
  right             | 1      | 0
}

pub spec fn Direction.opposite(self) -> Direction {
  match self {
    :up => :down
    :down => :up
    :left => :right
    :right => :left
  }
}

// Returns the cell that one step leads to, or none if something's in the way.
pub fn Cell.step(self, direction: Direction, square: Square) -> Cell? {
  // A walk is made of these steps, so one that's refused would be missing from every claim about
  // it.
  claim every next: Cell {
    (result == next)
      == (next.is_open(square) and match direction {
        :up => next.x == @x and next.y == @y - 1
        :down => next.x == @x and next.y == @y + 1
        :left => next.x == @x - 1 and next.y == @y
        :right => next.x == @x + 1 and next.y == @y
      })
  }

  next = try cell_at(@x + direction.x, @y + direction.y)
  if next.is_open(square) { next } else { none }
}

// How many steps apart two cells would be if nothing were in the way.
pub fn Cell.steps_apart(self, other: Cell) -> Int {
  claim result == max(@x, other.x) - min(@x, other.x) + max(@y, other.y) - min(@y, other.y)

  (@x - other.x).abs() + (@y - other.y).abs()
}

// A value for every cell.
pub type Grid<T> { rows: [[T; width]; height] }

pub fn Grid.filled<T: Plain>(value: T) -> Grid<T> { Grid { rows: [[value; width]; height] } }

pub fn Grid.at<T: Plain>(self, cell: Cell) -> T { @rows[cell.y][cell.x] }

pub fn Grid.set<T: Plain>(edit self, cell: Cell, value: T) { @rows[cell.y][cell.x] = value }
