// The changes that a person can make to a yard between laps.
import random
import ./layout { Layout }
import ./rules/ring { Ring, balls_in }
import ./rules/yard { Refusal, Spot, Yard, is_painted, is_straightened, stays_on_one_wheel, supply }
import ./switches

const longest_scattered = 8

pub type Edit =
  | throw(switch: Int)
  | straighten
  | paint(place: Int, has_ball: Bool)
  | clear
  | scatter(seed: Int)

pub fn apply(edit yard: Yard, layout: Layout, change: Edit) {
  claim if fails { identical(yard, old yard) } else { is_made(yard, old yard, layout, change) }
  claim if fails { may_refuse(old yard, layout, change) }
  claim spares_the_rest(yard, old yard, layout, change)

  // Only a switch changes the track.
  claim if change is not :throw(_) | :straighten { has_same_track(yard, old yard) }

  match change {
    :throw(number) => switches.throw(edit yard, layout.switches[number])
    :straighten => yard.straighten(layout.boundaries())
    :paint(place, has_ball) => yard.paint(yard.spot_of(place), has_ball)
    :clear => clear(edit yard)
    :scatter(seed) => scatter(edit yard, seed)
  }
}

// The yard is as the edit asked. A scattering may put its runs anywhere.
pub spec fn is_made(now: Yard, before: Yard, layout: Layout, change: Edit) -> Bool {
  match change {
    :throw(number) => switches.is_spliced_at(now, before, layout.switches[number])
    :straighten => is_straightened(now.rings, before.rings, layout.boundaries())
    :paint(place, has_ball) => is_painted(now.rings, before.rings, before.spot_of(place), has_ball)
    :clear => now.tray == supply and has_same_track(now, before)
    :scatter(_) => has_same_track(now, before)
  }
}

// The only reasons for a refusal. Scattering has none on a track of up to 600 boxes.
pub spec fn may_refuse(yard: Yard, layout: Layout, change: Edit) -> Bool {
  match change {
    :throw(number) => switches.must_refuse(yard, layout.switches[number])
    :straighten => yard.must_refuse_straightening(layout.boundaries())
    :paint(place, has_ball) => yard.must_refuse_paint(yard.spot_of(place), has_ball)
    :clear => false
    :scatter(_) => box_count(yard) > 3 * supply
  }
}

// Each ring that an edit isn't aimed at is still there, just as it was.
pub spec fn spares_the_rest(now: Yard, before: Yard, layout: Layout, change: Edit) -> Bool {
  every ring in before.rings { is_aimed_at(ring, layout, change) or now.rings.has(ring) }
}

spec fn is_aimed_at(ring: Ring, layout: Layout, change: Edit) -> Bool {
  match change {
    :throw(number) => layout.switches.get(number) is some(switch) and switches.lies_on(ring, switch)
    :straighten => not stays_on_one_wheel(ring, layout.boundaries())
    :paint(place, _) => any cell in ring.cells { cell.place == place }
    :clear | :scatter(_) => true
  }
}

fn clear(edit yard: Yard) {
  claim succeeds and yard.tray == supply and has_same_track(yard, old yard)

  for ring in 0..yard.rings.size {
    invariant has_same_track(yard, old yard)
    invariant every done in yard.rings[..ring] { balls_in(done.cells) == 0 }

    cells = copy yard.rings[ring].cells
    for at, cell in cells {
      invariant has_same_track(yard, old yard)
      invariant every done in yard.rings[..ring] { balls_in(done.cells) == 0 }
      invariant every k, box in yard.rings[ring].cells {
        box.has_ball == (k >= at and cells[k].has_ball)
      }

      if cell.has_ball { yard.paint(Spot { ring, at }, false) }
    }
  }
}

// Replaces the balls with random runs. Each has twice its length of empty boxes ahead of it, or a
// little more, so no ring is over a third full. A long enough track would empty the tray part of
// the way through, so the work is done on a copy.
fn scatter(edit yard: Yard, seed: Int) {
  claim if fails { identical(yard, old yard) }
  claim has_same_track(yard, old yard)
  claim if box_count(old yard) <= 3 * supply { succeeds }

  var draft = yard
  clear(edit draft)
  var dice = random.new(seed)
  for ring in 0..draft.rings.size {
    invariant is_scattered_up_to(ring, draft, yard)

    size = draft.rings[ring].cells.size
    var back = 0
    while size - back >= 3 {
      invariant is_scattered_up_to(ring + 1, draft, yard)
      invariant 3 * balls_in(draft.rings[ring].cells) <= back

      length = 1 + dice.below(min((size - back) / 3, longest_scattered))
      for at in back..back + length {
        invariant is_scattered_up_to(ring + 1, draft, yard)
        invariant 3 * balls_in(draft.rings[ring].cells) <= back + 3 * (at - back)

        proof has_ball_to_spare(draft, yard, ring)
        draft.paint(Spot { ring, at }, true)
      }

      back += 3 * length + dice.below(4)
    }
  }

  yard = draft
}

// No ring is over a third full, and those from this number on are still empty.
spec fn is_scattered_up_to(number: Int, draft: Yard, yard: Yard) -> Bool {
  has_same_track(draft, yard) and every other, ring in draft.rings {
    3 * balls_in(ring.cells) <= if other < number { ring.cells.size } else { 0 }
  }
}

// While one ring has room for another ball within its third, so has the tray.
proof fn has_ball_to_spare(draft: Yard, yard: Yard, ring: Size) {
  require is_scattered_up_to(ring + 1, draft, yard), ring < draft.rings.size
  require 3 * balls_in(draft.rings[ring].cells) < draft.rings[ring].cells.size
  claim 3 * (supply - draft.tray) < box_count(yard)
}

spec fn box_count(yard: Yard) -> Int { yard.rings.sum(ring => ring.cells.size) }

// The same boxes make up the same rings, in the same order.
pub spec fn has_same_track(now: Yard, before: Yard) -> Bool {
  now.rings.size == before.rings.size and every number, ring in now.rings {
    ring.cells.size == before.rings[number].cells.size
      and every at, cell in ring.cells { cell.place == before.rings[number].cells[at].place }
  }
}

pub fn explain(refusal: Refusal) -> Text {
  match refusal {
    :too_full(cells) => "Refused: that would leave {balls_in(cells)} balls in a ring of {cells.size} boxes. A ring has to stay under half full."
    :tray_is_empty => "The tray is empty. Erase some balls to put them back in it."
  }
}
