import ./rules/ring { boxes_in }
import ./scenes { Scene }
import ./test_helpers/random_tracks { painted_yard }
import ./test_helpers/textbook { pair_off }

fn all_lengths(yard: Yard) -> List<Int> { yard.rings.flat_map(ring => ring.lengths).sorted() }

test "the signaller keeps joining and splitting rings, and never breaks a run" {
  scene = each(Scene.junction, Scene.eight, Scene.quilt, Scene.rosette)
  var yard = scene.yard(), signaller = Signaller(1), joins = 0, splits = 0
  (layout, lengths) = (scene.layout(), all_lengths(yard))
  for _ in 0..200 {
    rings_before = yard.rings.size
    yard.step()
    signaller.work(edit yard, layout)
    joins += Int(yard.rings.size < rings_before)
    splits += Int(yard.rings.size > rings_before)
    expect all_lengths(yard) == lengths
  }

  expect joins >= 3 and splits >= 3 and joins + splits <= 200 / laps_between_throws
}

// Each run as the places of its balls, found by the textbook and not by the program.
fn all_runs(yard: Yard) -> List<List<Int>> {
  yard.rings
    .flat_map(
      ring => pair_off(boxes_in(ring.cells)).map(run => run.balls.map(at => ring.cells[at].place))
    )
    .sorted()
}

test "the signaller breaks no run on a painted or crowded track" (scene: Scene, seed: u32) {
  var dice = random.new(seed), signaller = Signaller(seed)
  var yard = painted_yard(scene, edit dice)
  layout = scene.layout()
  for _ in 0..20 {
    yard.step()
    before = copy yard
    signaller.work(edit yard, layout)
    if yard != before { expect all_runs(yard) == all_runs(before) }
  }
}

test "the signaller waits while a split would be refused, and throws the switch once it may" {
  // A run of 28 and the boxes where it lands fill the small wheel, so the switch is clear.
  var yard = Yard([72, 56]), signaller = Signaller(1)
  layout = Scene.eight.layout()
  switch = layout.switches[0]
  switches.throw(edit yard, switch)
  for place in 100..128 { yard.paint(yard.spot_of(place), true) }
  before = copy yard
  expect switches.is_clear(yard, switch)
  signaller.work(edit yard, layout)
  expect yard == before

  yard.paint(yard.spot_of(127), false)
  signaller.work(edit yard, layout)
  expect yard.rings.map(ring => ring.lengths) == [[], [27]]
}

test "the signaller leaves a layout with no switches alone" {
  var yard = Scene.overtaking.yard(), signaller = Signaller(1)
  signaller.work(edit yard, Scene.overtaking.layout())
  expect yard == Scene.overtaking.yard()
}
