// Helpers for setting up a scene in which only a child or two matter, and for looking at it.
import extra/tui { Color, Frame }
import ./child { Move, Name }
import ./game { Game }
import ./square { Cell, Direction, Square }

// The first is shaded in Fountain Square, and the second is lit in every square.
pub const in_shade = Cell { x: 0, y: 0 }
pub const in_light = Cell { x: 36, y: 0 }

// Nobody has moved yet, the chaser has finished counting, and the other children are in the shade.
pub fn scene(chaser: Name, player: Cell, bo: Cell) -> Game {
  var staged = Game.new(chaser, places: [player, bo, in_shade, in_shade, in_shade])
  play(edit staged, game.count_ticks)
  staged
}

// The others have stood in a huddle and taken turns at being it, while the player kept out of it.
pub fn player_winning(player: Cell) -> Game {
  huddle = Cell { x: 27, y: 3 }
  var staged = Game.new(:bo, places: [player, huddle, huddle, huddle, huddle])
  play(edit staged, 170)
  expect staged.winners() == [:player] and staged.chaser == :bo
  staged
}

// At the Canal, the player is it and has finished counting. All but Vi are far away, in the light.
pub fn after_vi(player: Cell, vi: Cell) -> Game {
  var staged = Game.new(:player, [], [player, in_light, in_light, in_light, vi], :canal)
  play(edit staged, game.count_ticks)
  staged
}

// A whole round in which each child has one turn at being it, for this many seconds. They stand
// along the top edge, and the chaser waits below the next one until it's time to step up.
pub fn finished(square: Square, first: Name, seconds: [Int; child.count]) -> Game {
  var places = [Cell { x: 17, y: 0 }; child.count]
  for i in 0..child.count { places[i].x += i }
  var staged = Game.new(first, [], places, square)
  while not staged.is_over() {
    chaser = Int(staged.chaser)
    (from, to) = (staged.children[chaser].at, staged.children[(chaser + 1) % child.count].at)
    var moves = [Move {}; child.count]
    moves[chaser].direction = if staged.ticks_as_it[chaser] + 1 == 20 * seconds[chaser] {
      :up
    } else if from.y == 0 {
      :down
    } else {
      Direction.all.first_where(direction => direction.x * (to.x - from.x) > 0)
    }

    staged.tick(moves)
  }

  staged
}

pub fn play(edit staged: Game, ticks: Int, player: Move = Move {}, bo: Move = Move {}) {
  for _ in 0..ticks { staged.tick([player, bo, Move {}, Move {}, Move {}]) }
}

// The character at the right of a cell on the screen, and its style.
pub fn right_half(frame: Frame, cell: Cell) -> (Char, tui.Style) {
  row = frame.runs()[cell.y + 2]
    .flat_map(run => run.text.char_list().map(char => (char, run.style)))
  row[2 * cell.x + 1]
}

// Both of a cell's characters on the screen.
pub fn text_at(frame: Frame, cell: Cell) -> Text {
  row = frame.text().lines()[cell.y + 2].pad_end(80).char_list()
  "{row[2 * cell.x]}{row[2 * cell.x + 1]}"
}

// What a terminal does with the eight bright colors. It shows those that it lacks as their plain
// ones. The Linux console has no bright backgrounds, and makes an ink bright in place of bold.
pub type Brights = all_bright | bright_inks | bright_for_bold | none_bright

pub const plain_colors = [Color.black, :red, :green, :yellow, :blue, :magenta, :cyan, :white]

fn plain(color: Color) -> Color {
  if color is :numbered(number) and number < 16 { plain_colors[number % 8] } else { color }
}

fn bright(color: Color) -> Color {
  if plain_colors.find(color) is some(number) { :numbered(u8(number + 8)) } else { color }
}

pub fn Brights.show(self, sent: tui.Style) -> tui.Style {
  color = match self {
    :all_bright => return sent
    :bright_inks => sent.color
    :bright_for_bold => if sent.bold { bright(sent.color) } else { sent.color }
    :none_bright => plain(sent.color)
  }

  tui.Style { ..sent, color, background: plain(sent.background) }
}
