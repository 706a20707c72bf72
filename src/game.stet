// The state of one round, and the rules that take it from one tick to the next.
import ./child { Child, Move, Name }
import ./keeper { Keeper }
import ./lamps
import ./light { Light }
import ./shadows { Shadows }
import ./square { Cell, Square }
import ./traffic { Car }

pub const round_ticks = 180 * child.ticks_per_second
pub type Ticks = Int where 0 <= it <= round_ticks

// A child who has just become it stands still and counts, so there's no tagging straight back.
pub const count_ticks = 2 * child.ticks_per_second

// Lists of children, of their moves and of their times are in the order of their names.
pub type Moves = [Move; child.count]
pub type Times = [Ticks; child.count]

// `is_at_feet` says that it was made on the caught child's own cell. `to_tip` is how much of the
// shadow lay beyond the chaser's foot, and `chase_ticks` is how long the chaser had been it.
pub data Tag {
  chaser: Name,
  caught: Name,
  at: Cell,
  is_at_feet: Bool,
  to_tip: Size,
  clock: Ticks,
  chase_ticks: Ticks,
}

pub type Game {
  pub readonly square: Square,
  pub readonly children: [Child; child.count],
  cars: List<Car>,
  pub readonly keepers: List<Keeper>,
  pub readonly lights: List<Light>,
  // Tags are judged on these, and the picture is drawn from them.
  pub readonly shadows: Shadows,
  pub readonly chaser: Name,
  pub readonly count_left: Size = count_ticks,
  pub readonly last_tag: Tag? = none,
  pub readonly clock: Ticks = 0,
  pub readonly ticks_as_it: Times = [0; child.count],
}
  claim every body in @children { body.at.is_open(@square) }

  // Each tick of the round so far has been charged to one child.
  claim @ticks_as_it.sum() == @clock
  claim if @last_tag is some(tag) { tag.clock <= @clock and tag.caught == @chaser }

  // The lights and the shadows are always this tick's, and none is missing.
  claim are_switched_on(@lights, @square, @clock, @cars, @keepers)
  claim shadows.are_real(@shadows, @children, @lights, @square)
  claim shadows.are_complete(@shadows, @children, @lights, @square, @new_tag()?.chaser else @chaser)

const starts = [
  Cell { x: 19, y: 13 },
  Cell { x: 8, y: 9 },
  Cell { x: 14, y: 2 },
  Cell { x: 26, y: 2 },
  Cell { x: 31, y: 10 },
]

pub fn Game.new(
  chaser: Name,
  cars: List<Car> = [],
  places: [Cell; child.count] = starts,
  square: Square = :fountain,
) -> Game {
  require places.all(place => place.is_open(square))

  // Everyone starts level, and the first chaser has to count like any other.
  claim result.clock == 0 and result.last_tag is none and result.cars == cars
  claim result.chaser == chaser and result.count_left == count_ticks and result.square == square
  claim every name: Name { result.child(name) == Child.new(places[Int(name)]) }

  var children = [Child.new(places[0]); child.count]
  for i in 1..child.count { children[i] = Child.new(places[i]) }
  keepers = square.kiosks().map(kiosk => Keeper.new(kiosk))
  lights = lights_at(square, 0, cars, keepers)
  Game {
    square,
    children,
    cars,
    keepers,
    lights,
    shadows: shadows.cast(children, lights, square, chaser),
    chaser,
  }
}

spec fn are_switched_on(
  lights: [Light],
  square: Square,
  clock: Ticks,
  cars: [Car],
  keepers: [Keeper],
) -> Bool {
  every source: Light {
    lights.has(source)
      == ((any lamp in square.lamps() {
        light.streetlamp(lamp) == source and lamps.state(lamp, square, clock) is not :out
      })
        or (any car in cars { car.headlights(clock) == source })
        or any keeper in keepers { keeper.light() == source })
  }
}

fn lights_at(square: Square, clock: Ticks, cars: [Car], keepers: [Keeper]) -> List<Light> {
  claim are_switched_on(result, square, clock, cars, keepers)

  shining = square.lamps().filter(lamp => lamps.state(lamp, square, clock) is not :out)
  shining.map(lamp => light.streetlamp(lamp))
    + cars.filter_map(car => car.headlights(clock))
    + keepers.filter_map(keeper => keeper.light())
}

pub fn Game.child(self, name: Name) -> Child { @children[Int(name)] }

pub fn Game.time_as_it(self, name: Name) -> Ticks { @ticks_as_it[Int(name)] }

pub fn Game.ticks_left(self) -> Ticks { round_ticks - @clock }

pub spec fn Game.is_at_start(self) -> Bool { @clock == 0 and @count_left == count_ticks }

pub fn Game.is_over(self) -> Bool {
  claim result == (@clock * child.tick_length.ms() >= 3 * 60 * 1000)

  @clock == round_ticks
}

// The tag that was made on this very tick, if there was one.
pub fn Game.new_tag(self) -> Tag? {
  tag = try @last_tag
  if tag.clock == @clock { tag } else { none }
}

// Everyone moves, then the shadows fall, and then the chaser's feet are checked.
pub fn Game.tick(edit self, moves: Moves) {
  require not @is_over()

  claim @clock == old @clock + 1 and @cars == old @cars and @square == old @square
  claim every name: Name {
    @time_as_it(name) == (old self).time_as_it(name) + if name == old @chaser { 1 } else { 0 }
  }

  claim every name: Name {
    child.keeps_to_speed_limit((old self).child(name), @child(name))
  }

  // Every child makes its own move, except that a chaser who's counting stands still.
  claim every name: Name {
    move = if name == old @chaser and old @count_left > 0 { Move {} } else { moves[Int(name)] }
    child.obeys((old self).child(name), move, @child(name), @square)
  }

  // Someone else becomes it exactly when the chaser, having counted, is on that child's shadow.
  claim if old @count_left == 0 and @shadows.at(@child(old @chaser).at) is some(shadow) {
    @chaser == shadow.owner
  } else {
    @chaser == old @chaser
  }

  // So nobody whose shadow is under the chaser's feet goes unnoticed, whatever light throws it.
  claim every name: Name {
    if old @count_left == 0
        and name != old @chaser
        and shadows.is_thrown_on(@child(old @chaser).at, @child(name), @lights, @square) {
      @chaser != old @chaser
    }
  }

  // Nobody is caught on a cell that their own shadow doesn't fall on.
  claim if @chaser != old @chaser {
    shadows.is_thrown_on(@child(old @chaser).at, @child(@chaser), @lights, @square)
  }

  // Each tag is noted as it happened, and starts the count. Otherwise the count runs down.
  claim if @chaser != old @chaser {
    @count_left == count_ticks
      and @new_tag() is some(tag)
      and tag.chaser == old @chaser
      and tag.at == @child(old @chaser).at
      and tag.is_at_feet == (tag.at == @child(tag.caught).at)
      and @shadows.at(tag.at) == shadows.Shadow { owner: tag.caught, to_tip: tag.to_tip }
      and tag.chase_ticks == @clock - (old @last_tag?.clock else 0)
  } else {
    @count_left == max(old @count_left - 1, 0) and @last_tag == old @last_tag
  }

  is_counting = @count_left > 0
  var children = @children
  for name in Name.all {
    children[Int(name)].act(
      if is_counting and name == @chaser { Move {} } else { moves[Int(name)] },
      @square,
    )
  }

  for edit keeper in @keepers {
    keeper.tick(
      Name.all.any(name => name != @chaser and keeper.minds(children[Int(name)].at, @square))
    )
  }

  @lights = lights_at(@square, @clock + 1, @cars, @keepers)
  @shadows = shadows.cast(children, @lights, @square, @chaser)
  @children = children
  @ticks_as_it[Int(@chaser)] += 1
  @clock += 1
  if is_counting { @count_left -= 1 } else { @tag_underfoot() }
}

fn Game.tag_underfoot(edit self) {
  proved require @new_tag() is none

  at = @child(@chaser).at
  shadow = @shadows.at(at) else return
  if shadow.owner == @chaser { return }

  @last_tag = Tag {
    chaser: @chaser,
    caught: shadow.owner,
    at,
    is_at_feet: at == @child(shadow.owner).at,
    to_tip: shadow.to_tip,
    clock: @clock,
    chase_ticks: @clock - (@last_tag?.clock else 0),
  }

  @chaser = shadow.owner
  @count_left = count_ticks
}

// Everyone who has been it for the least time.
pub fn Game.winners(self) -> List<Name> {
  claim not result.is_empty()
  claim every name: Name {
    result.has(name) == every other: Name { @time_as_it(name) <= @time_as_it(other) }
  }

  least = @ticks_as_it.min()
  Name.all.filter(name => @time_as_it(name) == least)
}
