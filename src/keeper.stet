// A kiosk's keeper, who switches a light on when children loiter in the shade. Otherwise hiding
// there all evening would always win.
import ./child { ticks_per_second }
import ./light { Light }
import ./square { Area, Cell, Square }

const patience = 3 * ticks_per_second
const warning_ticks = 3 * ticks_per_second / 2

// The light stays on for this long after the last child has left.
const lit_ticks = 3 * ticks_per_second

// `watching` holds how long children have loitered, and the others hold the ticks that are left.
pub type Mood = watching(Size) | warning(Size) | lit(Size)

pub type Keeper { pub readonly kiosk: Area, pub readonly mood: Mood = :watching(0) }

pub fn Keeper.new(kiosk: Area) -> Keeper { Keeper { kiosk } }

fn Keeper.bulb(self) -> Light {
  Light { x: (@kiosk.left + @kiosk.right) / 2, y: (@kiosk.top + @kiosk.bottom) / 2, kind: :kiosk }
}

pub fn Keeper.light(self) -> Light? {
  if @mood is :lit(_) { @bulb() } else { none }
}

pub fn Keeper.minds(self, cell: Cell, square: Square) -> Bool {
  @bulb().shines_on(cell, square) and light.is_shade(cell, square)
}

// Patience only comes back as slowly as it was lost, so stepping out and in again doesn't help.
pub fn Keeper.tick(edit self, has_loiterer: Bool) {
  @mood = match @mood {
    :watching(loitered) if not has_loiterer => :watching(max(loitered - 1, 0))
    :watching(loitered) => if loitered + 1 < patience {
      :watching(loitered + 1)
    } else {
      :warning(warning_ticks)
    }
    :warning(left) => if left > 1 { :warning(left - 1) } else { :lit(lit_ticks) }
    :lit(_) if has_loiterer => :lit(lit_ticks)
    :lit(left) => if left > 1 { :lit(left - 1) } else { :watching(0) }
  }
}
