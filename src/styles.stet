// Chooses the colors of everything in the picture, for each kind of terminal.
import colors { ColorSupport }
import shading { Rgb, rgb }
import extra/tui { Color, Style }
import ./child { Name }
import ./lighting

// A color, with the terminal's own numbers for it among 16 colors and among 256. Those are chosen
// by hand, since the nearest to a blend of lights may be that of the dot on it, or a child's. Some
// terminals show 8 to 15 as 0 to 7, so the gray of lamplit paving may be black.
data Swatch { tint: Rgb, of_16: u8, of_256: u8 }

table coat(name: Name) -> Swatch {
  :player => Swatch { tint: rgb(1, 1, 1), of_16: 15, of_256: 231 }
  :bo     => Swatch { tint: rgb(0.3, 0.85, 1), of_16: 14, of_256: 81 }
  :jo     => Swatch { tint: rgb(0.8, 1, 0.25), of_16: 11, of_256: 191 }
  :al     => Swatch { tint: rgb(1, 0.5, 0.9), of_16: 13, of_256: 212 }
  :vi     => Swatch { tint: rgb(0.62, 0.6, 1), of_16: 12, of_256: 141 }
}

const black = Swatch { tint: shading.black, of_16: 0, of_256: 16 }
const white = Swatch { tint: shading.white, of_16: 15, of_256: 231 }
const chaser_red = Swatch { tint: rgb(0.95, 0.1, 0.1), of_16: 9, of_256: 196 }

const hedge = Swatch { tint: rgb(0.2, 0.55, 0.25), of_16: 2, of_256: 22 }
const shadowed_hedge = Swatch { ..hedge, of_16: 0, of_256: 233 }
const leaves = Swatch { ..hedge, of_16: 10, of_256: 71 }

const water = Swatch { tint: rgb(0.2, 0.5, 1), of_16: 4, of_256: 25 }
const shadowed_water = Swatch { ..water, of_16: 0, of_256: 17 }
const ripples = Swatch { ..water, of_16: 6, of_256: 39 }

const stone = rgb(0.7, 0.66, 0.62)
const dot = Swatch { tint: stone, of_16: 7, of_256: 16 }
const shaded_paving = Swatch { tint: stone, of_16: 0, of_256: 16 }
const dim_paving = Swatch { tint: stone, of_16: 8, of_256: 95 }
const middling_paving = Swatch { tint: stone, of_16: 8, of_256: 137 }
const bright_paving = Swatch { tint: stone, of_16: 8, of_256: 173 }
const paving_in_beam = Swatch { tint: stone, of_16: 3, of_256: 144 }
const paving_in_flash = Swatch { tint: stone, of_16: 1, of_256: 167 }

// Lamplight is judged by how much green it has.
const dim_below: F32 = 0.42
const bright_from: F32 = 0.65

// These have no swatches, so a terminal shows the nearest colors that it has.
const asphalt = rgb(0.1, 0.1, 0.14)
const awning = rgb(0.62, 0.16, 0.2)
const canvas = rgb(0.8, 0.74, 0.62)
const lamp_glass = rgb(1, 0.86, 0.3)
const paintwork = rgb(0.15, 0.35, 0.8)
const iron = rgb(0.1, 0.1, 0.1)

pub const road = in_full_color(asphalt * 3, asphalt)
pub const car = in_full_color(shading.white, paintwork)
pub const red_stripe = in_full_color(awning * 0.8, awning)
pub const pale_stripe = in_full_color(canvas * 0.8, canvas)
pub const lit_window = in_full_color(iron, lamp_glass)
pub const dark_window = in_full_color(canvas, iron)
pub const lit_lamp = in_full_color(shading.white, lamp_glass)
pub const failing_lamp = in_full_color(iron, lamp_glass)
pub const dead_lamp = in_full_color(stone, iron)

// Black and white stand out equally from a gray of this level.
const middle_gray = 118

// Of the numbered colors that letters or the arrow are drawn on, these show white better than
// black. They include 8 and 12, a gray and a blue that many terminals make dark.
const dark_numbers: [u8] = [0, 1, 8, 12, 16, 95, 167]

// The chaser's is reversed, so that it stands out even on a terminal that has no colors.
pub fn badge(name: Name, is_chaser: Bool, palette: ColorSupport) -> Style {
  if is_chaser {
    return Style { ..style_of(chaser_red, white, palette), bold: true, reverse: true }
  }

  ink = ink_on(coat(name).color(palette), dark_ink: black.tinted(iron))

  // Of 16 colors, bold black is often shown as gray.
  Style { ..style_of(ink, coat(name), palette), bold: palette is not :ansi16 }
}

pub fn shadow(owner: Name, palette: ColorSupport) -> Style {
  // With 16 or 256 colors, a shadow has the color that its owner wears, and that nobody else does.
  claim if palette is :ansi16 | :ansi256 {
    result.color != result.background and every name: Name {
      (result.color == badge(name, false, palette).background) == (name == owner)
    }
  }

  // Without the bright ones, it still can't be taken for another child's color, or the chaser's.
  claim if palette is :ansi16 {
    every name: Name {
      differ_without_brights(result.color, badge(name, true, palette).color)
        and (name == owner
          or differ_without_brights(result.color, badge(name, false, palette).background))
    }
  }

  worn = coat(owner)
  style_of(worn.tinted(worn.tint * 0.8), black.tinted(worn.tint * 0.08), palette)
}

// What's left of the light where this child's shadow falls on a hedge or on water.
pub fn light_in_shadow(owner: Name) -> Rgb { lighting.night + coat(owner).tint * 0.12 }

// No one color shows up both in the shade and in headlights, so the arrow is white or black.
pub fn arrow(under: Style, palette: ColorSupport) -> Style {
  claim if palette is :ansi16 and differ_without_brights(under.color, under.background) {
    differ_without_brights(result.color, result.background)
  }

  // The chaser's colors are reversed, so a new ink would be a new background.
  if under.reverse { return under }
  Style { ..under, color: ink_on(under.background, dark_ink: black).color(palette) }
}

// `main_light` is all that 16 or 256 colors can show of the lights that `lit` is a blend of.
pub fn of_paving(lit: Rgb, main_light: lighting.MainLight, palette: ColorSupport) -> Style {
  (ink, paper) = match main_light {
    :flash => (black, paving_in_flash)
    :headlights => (black, paving_in_beam)
    :lamplight if lit.g < dim_below => (dot, dim_paving)
    :lamplight if lit.g < bright_from => (dot, middling_paving)
    :lamplight => (dot, bright_paving)
    :sky => (dot, shaded_paving)
  }

  slab = paper.tint * lit
  style_of(ink.tinted(slab * 0.8), paper.tinted(slab), palette)
}

pub fn of_water(lit: Rgb, is_shadowed: Bool, palette: ColorSupport) -> Style {
  paper = if is_shadowed { shadowed_water } else { water }
  style_of(ripples.tinted(ripples.tint * lit * 1.8), paper.tinted(paper.tint * lit), palette)
}

pub fn of_hedge(lit: Rgb, is_shadowed: Bool, palette: ColorSupport) -> Style {
  paper = if is_shadowed { shadowed_hedge } else { hedge }
  style_of(leaves.tinted(leaves.tint + leaves.tint * lit), paper.tinted(paper.tint * lit), palette)
}

// A car's beam on the road. `nearness` is 1 at its headlights, and 0 at the end of their reach.
pub fn beam(nearness: F32) -> Style {
  tint = asphalt + lighting.glow(:headlights) * 0.6 * nearness
  in_full_color(tint, tint)
}

// Colors 8 to 15 are the bright forms of 0 to 7, and some terminals show the plain ones instead.
pub spec fn differ_without_brights(a: Color, b: Color) -> Bool {
  a is :numbered(m) and b is :numbered(n) and m < 16 and n < 16 and m % 8 != n % 8
}

fn ink_on(paper: Color, dark_ink: Swatch) -> Swatch {
  is_dark = if paper is :rgb(r, g, b) {
    3 * Int(r) + 6 * Int(g) + Int(b) < 10 * middle_gray
  } else {
    paper is :numbered(number) and dark_numbers.has(number)
  }

  if is_dark { white } else { dark_ink }
}

fn style_of(ink: Swatch, paper: Swatch, palette: ColorSupport) -> Style {
  Style { color: ink.color(palette), background: paper.color(palette) }
}

// The result looks no different on a terminal with 16 or 256 colors.
fn Swatch.tinted(self, tint: Rgb) -> Swatch { Swatch { ..self, tint } }

fn Swatch.color(self, palette: ColorSupport) -> Color {
  match palette {
    :ansi16 => :numbered(@of_16)
    :ansi256 => :numbered(@of_256)
    :true_color | :no_color | :plain => full_color(@tint)
  }
}

fn in_full_color(ink: Rgb, paper: Rgb) -> Style {
  Style { color: full_color(ink), background: full_color(paper) }
}

fn full_color(tint: Rgb) -> Color { :rgb(channel(tint.r), channel(tint.g), channel(tint.b)) }

fn channel(level: F32) -> u8 { u8(F64(level * 255).to_int_clamped(0, 255)) }
