// The colors for terminals that have only 16 or 256. They're chosen by hand, since the nearest
// color to a blend of lights may be that of the dot on it, or a child's.
import colors { ColorSupport }
import extra/tui { Color }

// `of_16` and `of_256` are the terminal's own numbers for its colors. Some terminals show 8 to 15
// as 0 to 7, so the gray of lamplit paving may be black.
pub table Swatch | of_16: u8 | of_256: u8 {
  black          | 0         | 16
  chaser         | 9         | 196
  player         | 15        | 231
  bo             | 14        | 81
  jo             | 11        | 191
  al             | 13        | 212
  vi             | 12        | 141
  shade          | 0         | 16
  dim_paving     | 8         | 95
  paving         | 8         | 137
  bright_paving  | 8         | 173
  dot            | 7         | 16
  beam           | 3         | 144
  flash          | 1         | 167
  leaves         | 10        | 71
  hedge          | 2         | 22
  shadowed_hedge | 0         | 233
  ripples        | 6         | 39
  water          | 4         | 25
  shadowed_water | 0         | 17
}

// Returns none for a terminal that has all colors, or has none.
pub fn Swatch.color(self, palette: ColorSupport) -> Color? {
  match palette {
    :ansi16 => :numbered(@of_16)
    :ansi256 => :numbered(@of_256)
    :true_color | :no_color | :plain => none
  }
}

// Whether white shows up better than black on this color. Of 16, all lamplit paving is one gray,
// which many terminals make a dark one, as they do Vi's blue.
pub fn is_dark(color: Color, palette: ColorSupport) -> Bool {
  [Swatch.black, :shade, :dim_paving, :flash].any(dark => dark.color(palette) == color)
    or palette is :ansi16 and Swatch.vi.color(palette) == color
}
