// A yard on a layout, with the clock that sends the carriers round.
import shading { Vec2, mix, saturate }
import ./edits { Edit, has_same_track }
import ./history { History }
import ./layout { Layout }
import ./motion { Course }
import ./rules/ring { Ring, is_one_lap_on }
import ./rules/yard { Refusal, Yard, has_same_lengths }
import ./scenes { Scene }
import ./signaller { Signaller }
import ./switches

// `phase` is how much of the next lap has been shown, from 0 to 1. `throws` says how far over each
// switch is. `lengths_when_edited` is set when a scene opens, when a snapshot is restored, when a
// person's edit is made and when the signaller throws a switch, and at no other time.
pub type World {
  pub readonly scene: Scene,
  pub readonly layout: Layout,
  pub readonly yard: Yard,
  pub readonly history: History,
  pub readonly laps: Int,
  pub readonly phase: F32 = 0,
  pub readonly throws: List<F32>,
  pub readonly alarm: Alarm = Alarm {},
  pub signaller: Signaller? = none,
  lengths_when_edited: ProofOnly<List<List<Int>>>,
}
  // Between edits, each ring's list of run lengths stays exactly the same.
  claim lengths_by_ring(@yard) == @lengths_when_edited
  // The beads are drawn from the history, which never falls behind the yard.
  claim @history.ends_with(@laps, @yard)

spec fn lengths_by_ring(yard: Yard) -> [List<Int>] { yard.rings.map(ring => ring.lengths) }

// What a person can get back. The yard has every ball, the tray and how each switch lies.
pub data Snapshot { scene: Scene, yard: Yard, laps: Int }

// That's two thousand years at top speed. A count from far beyond it would overflow.
pub const most_laps = 1_000_000_000_000

// The places of a ring that was refused. Its strength fades from 1 to 0.
pub data Alarm { places: List<Int> = [], strength: F32 = 0 }

const throw_seconds: F32 = 0.3
const alarm_seconds: F32 = 2.5

pub fn World.new(scene: Scene) -> World { opening(scene, History()) }

pub fn World.at(snapshot: Snapshot) -> World { starting_from(snapshot, History()) }

// Changes to another scene. The history is handed on, so that its serials don't repeat.
pub fn World.open(edit self, scene: Scene) {
  self = World { ..opening(scene, @history), signaller: @signaller }
}

// A scene has already been running for a while when it opens, so that it has a past to show.
fn opening(scene: Scene, take past: History) -> World {
  var world = starting_from(Snapshot { scene, yard: scene.yard(), laps: -history.depth }, past)
  while world.laps < 0 { world.finish_lap() }
  world
}

// The count that a person is shown. A text can begin at the last lap that may be loaded. The trains
// run on from there, but this stays, so that whatever the page writes or keeps can be read back.
pub fn World.counted_laps(self) -> Int { min(@laps, most_laps) }

// In mid-lap, it's of the lap's start.
pub fn World.snapshot(self) -> Snapshot {
  Snapshot { scene: @scene, yard: @yard, laps: @counted_laps() }
}

pub fn World.restore(edit self, snapshot: Snapshot) {
  claim @scene == snapshot.scene and @yard == snapshot.yard and @laps == snapshot.laps
  claim @phase == 0 and @signaller == old @signaller

  // The bands have nothing to show but the lap that's about to begin.
  claim @history.laps.size == 1

  self = World { ..starting_from(snapshot, @history), signaller: @signaller }
}

fn starting_from(snapshot: Snapshot, take past: History) -> World {
  (layout, yard) = (snapshot.scene.layout(), snapshot.yard)
  throws = layout.switches.map(switch => F32(Int(switches.is_thrown(yard, switch))))
  past.forget()
  past.plan(snapshot.laps, yard)
  World {
    scene: snapshot.scene,
    layout,
    yard,
    history: past,
    laps: snapshot.laps,
    throws,
    lengths_when_edited: proof_only(lengths_by_ring(yard)),
  }
}

// Stands a wide layout on end for a tall stage, and lays it down again for a wide one.
pub fn World.fit_to(edit self, stage_size: Vec2) {
  claim identical(@yard, old @yard)

  (low, high) = @layout.bounds()
  size = high - low
  is_oblong = (size.x - size.y).abs() > 1
  if is_oblong and (size.x > size.y) != (stage_size.x > stage_size.y) {
    @layout = @layout.transposed()
  }
}

// Lets this many laps pass, but stops once the count of laps reaches `limit`.
pub fn World.run(edit self, laps: F32, limit: Int? = none) {
  claim if old @signaller is none { lengths_by_ring(@yard) == lengths_by_ring(old @yard) }

  // The signaller may move a run to another ring, but that's all.
  claim has_same_lengths(@yard.rings, old @yard.rings) and @yard.tray == old @yard.tray

  @phase += laps
  while @phase >= 1 and not @has_reached(limit) {
    @finish_lap()
    @let_signaller_work()
    @phase -= 1
  }

  if @has_reached(limit) { @phase = 0 }
}

// Goes on with the lap that's under way, for someone who's waiting to make an edit.
pub fn World.hurry(edit self, laps: F32) {
  // Their edit meets the rings that they saw, whether or not the signaller is on.
  claim has_same_track(@yard, old @yard) and lengths_by_ring(@yard) == lengths_by_ring(old @yard)

  if @phase == 0 { return }
  @phase += laps
  if @phase >= 1 {
    @finish_lap()
    @phase = 0
  }
}

fn World.has_reached(self, limit: Int?) -> Bool { limit is some(last) and @laps >= last }

pub fn World.time(self) -> F64 { F64(@laps) + F64(@phase) }

// The count of laps when every ball is next in a box.
pub fn World.next_rest(self) -> Int { @laps + Int(@phase > 0) }

fn World.finish_lap(edit self) {
  claim @laps == old @laps + 1 and @signaller == old @signaller and @yard.tray == old @yard.tray
  claim lengths_by_ring(@yard) == lengths_by_ring(old @yard)
  claim every number, ring in @yard.rings {
    is_one_lap_on(ring.cells, (old @yard.rings)[number].cells)
  }

  claim has_same_lengths(@yard.rings, old @yard.rings)

  @yard.step()
  @laps += 1
  @history.plan(@laps, @yard)
}

fn World.let_signaller_work(edit self) {
  claim if old @signaller is none { identical(self, old self) }
  claim has_same_lengths(@yard.rings, old @yard.rings) and @yard.tray == old @yard.tray

  if edit @signaller is some(signaller) and signaller.work(edit @yard, @layout) {
    @lengths_when_edited = proof_only(lengths_by_ring(@yard))
    @history.replan_and_douse(@yard)
  }
}

// Edits are made between laps, while every ball is in a box.
pub fn World.make(edit self, change: Edit) {
  require @phase == 0

  // A refusal raises the alarm at most, whichever edit it was.
  claim if fails { identical(self, World { ..old self, alarm: @alarm }) }
  claim if fails {
    edits.may_refuse(old @yard, @layout, change)
  } else {
    edits.is_made(@yard, old @yard, @layout, change)
  }

  claim edits.spares_the_rest(@yard, old @yard, @layout, change)

  _ = edits.apply(edit @yard, @layout, change) catch refusal {
    if refusal is :too_full(cells) {
      @alarm = Alarm { places: cells.map(cell => cell.place), strength: 1 }
    }

    fail refusal
  }

  @lengths_when_edited = proof_only(lengths_by_ring(@yard))
  @history.replan_and_douse(@yard)
}

// Moves the things that go by the clock, and not by the count of laps.
pub fn World.animate(edit self, seconds: F32) {
  claim identical(@yard, old @yard)

  @alarm.strength = max(@alarm.strength - seconds / alarm_seconds, 0)
  for number, switch in @layout.switches {
    change = if switches.is_thrown(@yard, switch) { seconds } else { -seconds }
    @throws[number] = saturate(@throws[number] + change / throw_seconds)
  }
}

// There's one for each of the yard's rings.
pub fn World.courses(self) -> [Course] {
  claim result.map(course => course.ring) == @yard.rings

  @history.current().courses
}

pub fn World.middle_of(self, place: Int) -> Vec2 { @layout.point(place, 0.5, @throws) }

// The point that's `along` boxes round a ring, where the middle of its first box is at 0.5.
pub fn World.point(self, ring: Ring, along: F32) -> Vec2 {
  at = along.floor().to_int_clamped().floor_mod(ring.cells.size)
  @layout.point(ring.cells[at].place, along - along.floor(), @throws)
}

// Points along a stretch of a ring, which are close enough together to look like a curve.
pub fn World.path(self, ring: Ring, from: F32, to: F32) -> List<Vec2> {
  pieces_per_box = max(48 / F32(ring.cells.size), 3)
  pieces = ((to - from) * pieces_per_box).ceil().to_int_clamped(1, 10_000)
  List.filled_by(pieces + 1, k => @point(ring, mix(from, to, F32(k) / F32(pieces))))
}
