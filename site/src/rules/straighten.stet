// Straighten, which gives each wheel a ring of its own.
//
// A yard knows nothing of wheels, so it's given their `boundaries`, which are the places where one
// wheel's boxes end and the next one's begin. A ring that runs over several wheels is *joined*.
part of yard

// It's done at once, since one splice at a time could pass through a ring that's too full, though
// no wheel is.
pub fn Yard.straighten(edit self, boundaries: [Int]) {
  claim fails == old @must_refuse_straightening(boundaries)
  claim if fails {
    identical(self, old self)
  } else {
    is_straightened(@rings, old @rings, boundaries)
  }

  claim has_same_cells(@rings, old @rings) and @tray == old @tray

  // A wheel that's already a ring of its own keeps its boxes in their order, and so its runs.
  claim every ring in old @rings { not stays_on_one_wheel(ring, boundaries) or @rings.has(ring) }

  // If they all are, nothing changes, so it isn't a step.
  claim if old @rings.all(ring => stays_on_one_wheel(ring, boundaries)) {
    identical(self, old self)
  }

  joined =
    @rings.filter(ring => not stays_on_one_wheel(ring, boundaries)).flat_map(ring => ring.cells)
  prove joined == joined_cells(@rings, boundaries)
  proof are_apart_or_joined(@rings, boundaries)
  @rings =
    @rings.filter(ring => stays_on_one_wheel(ring, boundaries)) + wheels_from(joined, boundaries)
}

// A ring for each wheel that has any of these cells.
fn wheels_from(joined: [Cell], boundaries: [Int]) -> List<Ring> {
  claim fails == has_half_full_wheel(joined, boundaries)
  claim if succeeds and joined.is_empty() { result.is_empty() }
  claim if succeeds {
    every ring in result {
      stays_on_one_wheel(ring, boundaries) and is_wheel_from(ring, joined, boundaries)
    }
  }

  claim if succeeds { result.sum(ring => balls_in(ring.cells)) == balls_in(joined) }
  claim if succeeds {
    every cell: Cell {
      result.sum(ring => copies_in(cell, ring.cells)) == copies_in(cell, joined)
    }
  }

  var rings = List<Ring>()
  for wheel in 0..boundaries.size + 1 {
    invariant if joined.is_empty() { rings.is_empty() }
    invariant every ring in rings { stays_on_one_wheel(ring, boundaries) }
    invariant every ring in rings { is_wheel_from(ring, joined, boundaries) }
    invariant every done in 0..wheel { not is_half_full_wheel(on_wheel(done, joined, boundaries)) }
    invariant rings.sum(ring => balls_in(ring.cells))
      == joined.count(cell => cell.has_ball and wheel_number(cell, boundaries) < wheel)
    invariant every cell: Cell {
      rings.sum(ring => copies_in(cell, ring.cells))
        == if wheel_number(cell, boundaries) < wheel { copies_in(cell, joined) } else { 0 }
    }

    cells =
      joined.filter(cell => wheel_number(cell, boundaries) == wheel).sorted_by(cell => cell.place)
    prove every cell: Cell {
      copies_in(cell, cells)
        == if wheel_number(cell, boundaries) == wheel { copies_in(cell, joined) } else { 0 }
    }

    prove balls_in(cells)
      == joined.count(cell => cell.has_ball and wheel_number(cell, boundaries) == wheel)
    prove joined.count(cell => cell.has_ball and wheel_number(cell, boundaries) < wheel + 1)
      == joined.count(cell => cell.has_ball and wheel_number(cell, boundaries) < wheel)
        + balls_in(cells)
    prove is_half_full_wheel(on_wheel(wheel, joined, boundaries)) == is_half_full_wheel(cells)
    if cells.is_empty() { continue }
    if not can_be_ring(cells) { fail Refusal.too_full(cells) }
    rings.push(Ring(cells))
  }

  rings
}

// That's so of a wheel that has no thrown switch, and of no other ring.
pub fn stays_on_one_wheel(ring: Ring, boundaries: [Int]) -> Bool {
  ring.cells.all(cell => wheel_number(cell, boundaries) == wheel_number(ring.cells[0], boundaries))
}

// It's from 0 to the number of boundaries, as the layout lists its wheels.
fn wheel_number(cell: Cell, boundaries: [Int]) -> Int {
  boundaries.count(boundary => boundary <= cell.place)
}

// Some wheel that's in a joined ring is half full or more.
pub spec fn Yard.must_refuse_straightening(self, boundaries: [Int]) -> Bool {
  has_half_full_wheel(joined_cells(@rings, boundaries), boundaries)
}

spec fn has_half_full_wheel(cells: [Cell], boundaries: [Int]) -> Bool {
  any wheel in 0..=boundaries.size { is_half_full_wheel(on_wheel(wheel, cells, boundaries)) }
}

// A wheel that's already a ring of its own has no joined cells, and `is_half_full` alone would take
// those 0 balls for half of 0 boxes.
spec fn is_half_full_wheel(cells: [Cell]) -> Bool { not cells.is_empty() and is_half_full(cells) }

// No ball has moved, and no ring leaves its wheel. A new ring is made from those that did.
pub spec fn is_straightened(now: [Ring], before: [Ring], boundaries: [Int]) -> Bool {
  has_same_cells(now, before) and every ring in now {
    stays_on_one_wheel(ring, boundaries)
      and (before.has(ring) or is_wheel_from(ring, joined_cells(before, boundaries), boundaries))
  }
}

// It has all of these cells that are on its wheel, in order, and no others.
spec fn is_wheel_from(ring: Ring, cells: [Cell], boundaries: [Int]) -> Bool {
  is_permutation(ring.cells, on_wheel(wheel_number(ring.cells[0], boundaries), cells, boundaries))
    and every at in 1..ring.cells.size { ring.cells[at - 1].place <= ring.cells[at].place }
}

spec fn joined_cells(rings: [Ring], boundaries: [Int]) -> [Cell] {
  rings.filter(ring => not stays_on_one_wheel(ring, boundaries)).flat_map(ring => ring.cells)
}

spec fn on_wheel(wheel: Int, cells: [Cell], boundaries: [Int]) -> [Cell] {
  cells.filter(cell => wheel_number(cell, boundaries) == wheel)
}

// Each box and each ball is either in a ring that stays on one wheel, or in a joined one.
proof fn are_apart_or_joined(rings: [Ring], boundaries: [Int]) {
  spec apart = rings.filter(ring => stays_on_one_wheel(ring, boundaries))
  spec joined = joined_cells(rings, boundaries)
  claim apart.sum(ring => balls_in(ring.cells)) + joined.count(cell => cell.has_ball)
    == rings.sum(ring => balls_in(ring.cells))
  claim every cell: Cell {
    apart.sum(ring => copies_in(cell, ring.cells)) + copies_in(cell, joined)
      == rings.sum(ring => copies_in(cell, ring.cells))
  }

  if rings.size > 0 { are_apart_or_joined(rings[..rings.size - 1], boundaries) }
}
