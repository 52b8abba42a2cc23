// The latest laps of every ring, from which the bands of color are printed.
import ./motion { Course }
import ./rules/yard { Yard }

pub const depth = 80

// An edit changes the lap that's about to begin, so a number can be used again. A serial never is.
// `doused` has the places where such edits have put out the earlier laps' flashes.
pub data Lap { number: Int, serial: Int, courses: List<Course>, doused: Set<Int> }

// The oldest is first, and the last is the one that's under way. A lap whose serial is below
// `first_serial` belongs to a past that has been left behind.
pub type History {
  pub readonly laps: List<Frozen<Lap>> = [],
  pub readonly first_serial: Int = 0,
  serial: Int = 0,
}

pub fn History.new() -> History { History {} }

pub fn History.forget(edit self) {
  @laps.clear()
  @first_serial = @serial + 1
}

// Works out the lap that the yard is about to make.
pub fn History.plan(edit self, number: Int, yard: Yard) {
  claim @ends_with(number, yard)

  @put(number, yard, Set())
}

// An edit has changed the yard, so this works out the same lap again, and puts out the flashes that
// no longer belong.
pub fn History.replan_and_douse(edit self, yard: Yard) {
  claim @ends_with(old @current().number, yard)

  @put(@current().number, yard, doused_by_edit(@current(), yard))
}

// The lap replaces any that has its number or a later one.
fn History.put(edit self, number: Int, yard: Yard, take doused: Set<Int>) {
  @serial += 1
  @laps.retain(lap => number - depth < lap.number < number)
  @laps.push(Frozen.of(Lap { number, serial: @serial, courses: yard.rings.map(Course.of), doused }))
}

// An edit puts out a ring's flashes if it changes the ring's balls. A splice moves no ball, but may
// leave a ring with none.
fn doused_by_edit(planned: Lap, edited: Yard) -> Set<Int> {
  cells = planned.courses.flat_map(course => course.ring.cells)
  had_balls = Set.of(cells.filter(cell => cell.has_ball).map(cell => cell.place))
  var doused = planned.doused
  for ring in edited.rings {
    if ring.runs.is_empty() or ring.cells.any(cell => cell.has_ball != had_balls.has(cell.place)) {
      for cell in ring.cells { doused.add(cell.place) }
    }
  }

  doused
}

pub fn History.is_doused_after(self, time: F64, place: Int) -> Bool {
  @laps.any(lap => F64(lap.number) > time and lap.doused.has(place))
}

// The lap that's under way has this number, and a course for each of the yard's rings.
pub spec fn History.ends_with(self, number: Int, yard: Yard) -> Bool {
  @laps.last() is some(lap)
    and lap.number == number
    and lap.courses.map(course => course.ring) == yard.rings
}

pub fn History.current(self) -> read Lap { @laps[@laps.size - 1] }
