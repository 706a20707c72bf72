// Helpers for reading back what's on the screen.
import extra/tui { Color, Frame, Style }
import ./game { Game }
import ./hud
import ./picture { Picture }
import ./square { Cell, Direction }

// Each of a whole screen's characters, with its style.
pub type Screen { pub readonly rows: List<List<(Char, Style)>> }

pub fn Screen.new(frame: Frame) -> Screen {
  rows = frame.runs().map(runs => {
    var row = runs.flat_map(run => run.text.char_list().map(char => (char, run.style)))
    row.grow_to(80, (' ', Style {}))
    row
  })

  Screen { rows }
}

// The scoreboard and a road are above the square.
pub fn Screen.halves(self, cell: Cell) -> [(Char, Style)] {
  @rows[cell.y + 2][2 * cell.x..2 * cell.x + 2]
}

pub fn Screen.left(self, cell: Cell) -> (Char, Style) { @halves(cell)[0] }

pub fn Screen.right(self, cell: Cell) -> (Char, Style) { @halves(cell)[1] }

pub fn Screen.text_at(self, cell: Cell) -> Text { "{@left(cell).0}{@right(cell).0}" }

// The scoreboard and the picture of this state, in full color.
pub fn frame_of(game: Game, next_step: Direction? = none) -> Frame {
  hud.scene(Picture { game, palette: :true_color, next_step })
}

// Everything but the status line, with its colors.
pub fn scene_of(frame: Frame) -> List<List<tui.Run>> { frame.runs().first_items(hud.rows - 1) }

// The lines of the card that's on the screen, without its border or its blank lines.
pub fn card_lines(shown: Str) -> List<Text> {
  shown.lines()
    .filter_map(line => line.split_text("│").get(1))
    .map(inside => inside.words().list().join(" "))
    .filter(line => not line.is_empty())
}

// Each cell of the square that has an arrow, and how it reads.
pub fn arrows(frame: Frame) -> List<Text> {
  var found = List<Text>()
  for y, line in frame.text().lines()[2..22] {
    chars = line.char_list()
    for column, char in chars {
      if char is '←' | '→' | '↑' | '↓' {
        found.push("({column / 2}, {y}) {chars[column - 1]}{char}")
      }
    }
  }

  found
}

// The characters in the square that are marked as the chaser's.
pub fn marked_as_it(frame: Frame) -> Text {
  frame.runs()[2..22]
    .flat_map(runs => runs.filter(run => run.style.reverse))
    .map(run => run.text)
    .join("")
}

// What a terminal does with the eight bright colors. It shows those that it lacks as their plain
// ones. The Linux console has no bright backgrounds, and makes an ink bright in place of bold.
pub type Brights = all_bright | bright_inks | bright_for_bold | none_bright

pub const plain_colors = [Color.black, :red, :green, :yellow, :blue, :magenta, :cyan, :white]

fn plain(color: Color) -> Color {
  if color is :numbered(number) and number < 16 { plain_colors[number % 8] } else { color }
}

fn bright(color: Color) -> Color {
  if plain_colors.find(color) is some(number) { :numbered(u8(number + 8)) } else { color }
}

pub fn Brights.show(self, sent: Style) -> Style {
  color = match self {
    :all_bright => return sent
    :bright_inks => sent.color
    :bright_for_bold => if sent.bold { bright(sent.color) } else { sent.color }
    :none_bright => plain(sent.color)
  }

  Style { ..sent, color, background: plain(sent.background) }
}
