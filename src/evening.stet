// The scores of an evening, which is one round in each square.
import ./child { Name }
import ./game { Game, Times }
import ./square { Square }

pub type Total = Int where 0 <= it <= 3 * game.round_ticks

// `rounds` has those that are finished, in the order that they were played.
pub type Evening { pub readonly rounds: List<Times> = [] }
  claim @rounds.size <= 3
  claim every times in @rounds { times.sum() == game.round_ticks }

pub fn Evening.new() -> Evening { Evening {} }

// Where the first unfinished round is played, or none once the evening is over.
pub fn Evening.next_square(self) -> Square? { Square.all.get(@rounds.size) }

pub fn Evening.is_over(self) -> Bool { @next_square() is none }

pub fn Evening.add(edit self, round: Game) {
  // So no round can be counted twice, or before it has ended.
  proved require round.is_over(), @next_square() == round.square

  @rounds.push(round.ticks_as_it)
}

pub fn Evening.total(self, name: Name) -> Total {
  claim result == @time_in(0, name) + @time_in(1, name) + @time_in(2, name)

  @rounds.sum(times => Int(times[Int(name)]))
}

// A round that isn't finished counts for nothing.
spec fn Evening.time_in(self, round: Int, name: Name) -> Int {
  if @rounds.get(round) is some(times) { times[Int(name)] } else { 0 }
}

// The least total is first, and equals are in the order of the scoreboard.
pub fn Evening.standings(self) -> List<Name> {
  claim is_permutation(result, Name.all)
  claim every i in 1..result.size {
    (@total(result[i - 1]), Int(result[i - 1])) < (@total(result[i]), Int(result[i]))
  }

  Name.all.sorted_by(name => @total(name))
}

// Everyone who has the least total, in the order of the scoreboard.
pub fn Evening.leaders(self) -> List<Name> {
  claim not result.is_empty()
  claim every name: Name {
    result.has(name) == every other: Name { @total(name) <= @total(other) }
  }

  least = Name.all.map(name => @total(name)).min()
  Name.all.filter(name => @total(name) == least)
}

// Returns none before the first round, whose chaser is left to chance.
pub fn Evening.next_chaser(self) -> Name? {
  if @rounds.is_empty() { none } else { @leaders()[0] }
}
