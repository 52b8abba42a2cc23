// The form in which the browser keeps a world. It may have been changed by hand, so it has no rings
// and no tray. Those are built again by the yard's own edits, which refuse what breaks a rule.
import format { Flat }
import json { Json }
import ./rules/ring { balls_in }
import ./rules/yard { Yard, supply }
import ./scenes { Scene }
import ./switches
import ./world { Snapshot, most_laps }

// `thrown` has the numbers of the switches that are thrown, and `balls` the places that have a
// ball. Both are in order.
pub data Kept { scene: Scene, thrown: List<Int>, balls: List<Int>, laps: Int, is_paused: Bool }
pub Kept is Json { is_saved = true }

// A tab `is_looking` at a link from when it opens one until the next step. Meanwhile, `covered` is
// the track that it had before the link, unless it was a new tab.
pub data Looking { is_looking: Bool = false, covered: Kept? = none }
pub Looking is Json

// What a tab keeps for its own reloads.
pub data TabKept { kept: Kept, looking: Flat<Looking> }
pub TabKept is Json { is_saved = true }

pub fn Kept.of(snapshot: Snapshot, is_paused: Bool) -> Kept {
  claim result.scene == snapshot.scene
    and result.laps == snapshot.laps
    and result.is_paused == is_paused
  claim result.balls.size == supply - snapshot.yard.tray

  (layout, yard) = (snapshot.scene.layout(), snapshot.yard)
  thrown = switches.thrown_in(yard, layout)
  var balls = List<Int>()
  for number, ring in yard.rings {
    invariant balls.size == yard.rings[..number].sum(earlier => balls_in(earlier.cells))

    balls.append(ring.cells.filter(cell => cell.has_ball).map(cell => cell.place))
  }

  balls.sort()
  Kept { scene: snapshot.scene, thrown, balls, laps: snapshot.laps, is_paused }
}

// It's none if this isn't how any world would be kept.
pub fn Kept.snapshot(self) -> Snapshot? {
  claim if result is some(found) {
    found.scene == @scene and found.laps == @laps and found.yard.tray + @balls.size == supply
  }

  if not (0 <= @laps <= most_laps) { return none }
  layout = @scene.layout()

  // Each switch is thrown while the track is empty, so that no ring is too full on the way.
  var yard = switches.empty_yard(layout, @thrown)
  for place in 0..layout.box_count() {
    if @balls.has(place) {
      yard.paint(yard.spot_of(place), true) catch _ { return none }
    }
  }

  // This turns away a ball or a switch that doesn't exist, or is listed twice.
  snapshot = Snapshot { scene: @scene, yard, laps: @laps }
  if Kept.of(snapshot, @is_paused) == self { snapshot } else { none }
}
