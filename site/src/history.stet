// The latest laps of every ring, from which the bands of color are printed.
import ./motion { Course }
import ./rules/yard { Yard }

pub const depth = 80

// An edit changes the lap that's about to begin, so a number can be used again. A serial never is.
pub data Lap { number: Int, serial: Int, courses: List<Course> }

// The oldest is first, and the last is the one that's under way.
pub type History { pub readonly laps: List<Frozen<Lap>> = [], serial: Int = 0 }

pub fn History.new() -> History { History {} }

// Works out the lap that the yard is about to make. It replaces any that has this number or a later
// one.
pub fn History.plan(edit self, number: Int, yard: Yard) {
  @serial += 1
  @laps.retain(lap => number - depth < lap.number < number)
  @laps.push(Frozen.of(Lap { number, serial: @serial, courses: yard.rings.map(Course.of) }))
}

pub fn History.current(self) -> read Lap { @laps[@laps.size - 1] }
