test "only places inside the square are cells" {
  expect cell_at(39, 19) == Cell { x: 39, y: 19 }
  expect cell_at(each(-1, 40), 0) is none
  expect cell_at(0, each(-1, 20)) is none
  expect cells.size == width * height
}

test "Fountain Square is the same when it's turned half way round, so neither side is better" {
  for cell in cells {
    expect cell.ground(:fountain)
      == Cell { x: width - 1 - cell.x, y: height - 1 - cell.y }.ground(:fountain)
  }
}

const fountain_map = """
  ........................................
  ........................................
  ........................................
  ....###..........%%%%%%%................
  ....###............................%....
  ....###....O..................O....%....
  ....###............................%....
  ...................................%....
  .................~~~~~~............%....
  .................~~~~~~.................
  .................~~~~~~.................
  ....%............~~~~~~.................
  ....%...................................
  ....%............................###....
  ....%....O..................O....###....
  ....%............................###....
  ................%%%%%%%..........###....
  ........................................
  ........................................
  ........................................
  """

const market_map = """
  ........................................
  ........................................
  ......###...............................
  ......###....................###........
  ......###....................###........
  ......###........%%%%%%......###........
  .............................###........
  ........................................
  ........................................
  ....................O..........O........
  ........O...............................
  ........................................
  ........................................
  ........###.............................
  ........###......%%%%%%........###......
  ........###....................###......
  ........###....................###......
  ...............................###......
  ........................................
  ........................................
  """

const canal_map = """
  ........................................
  ........................................
  ...###..................................
  ...###.....O................O...........
  ...###..................................
  ...###..................................
  ........................................
  ........................................
  ........................................
  ~~~~~~~...~~~~~~~~~..~~~~~~~~~...~~~~~~~
  ~~~~~~~...~~~~~~~~~..~~~~~~~~~...~~~~~~~
  ........................................
  ........................................
  ........................................
  ..................................###...
  ..................................###...
  ...........O................O.....###...
  ..................................###...
  ........................................
  ........................................
  """

table symbol(ground: Ground) -> Char {
  :paving => '.'
  :lamp   => 'O'
  :kiosk  => '#'
  :water  => '~'
  :hedge  => '%'
}

test "each square is laid out as planned, and only its paving can be stood on" {
  (square, map) =
    each((Square.fountain, fountain_map), (Square.market, market_map), (Square.canal, canal_map))
  rows = map.lines().map(line => line.char_list())
  for cell in cells {
    expect symbol(cell.ground(square)) == rows[cell.y][cell.x]
    expect cell.is_open(square) == (rows[cell.y][cell.x] == '.')
  }
}
