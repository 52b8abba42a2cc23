// All of the rings, and the tray that holds the balls which aren't on any of them.
import ./cuts { ends_empty, opened_at, placed_runs }
import ./ring { Cell, Ring, balls_in, can_be_ring, is_one_lap_on }

part straighten

pub const supply = 200

pub type Yard { pub readonly rings: List<Ring> = [], pub readonly tray: Int = supply }
  // Balls are never created or lost.
  claim @tray >= 0 and @tray + @rings.sum(ring => balls_in(ring.cells)) == supply

// A box, by its ring's number and its position in that ring. A splice changes both.
pub data Spot { ring: Size, at: Size }

// `too_full` has the cells of the ring that the edit would have made.
pub type Refusal = too_full(List<Cell>) | tray_is_empty

// Empty rings of these sizes, whose places are numbered from 0 in order.
pub fn Yard.new(sizes: [Int]) -> Yard {
  var yard = Yard {}, first_place = 0
  for size in sizes {
    cells = List.filled_by(size, at => Cell { place: first_place + at, has_ball: false })
    if not can_be_ring(cells) { panic("a ring needs at least one box") }
    yard.rings.push(Ring(cells))
    first_place += size
  }

  yard
}

// Rings of these cells, whose balls come from a full tray.
pub fn Yard.of(rings: [List<Cell>]) -> Yard {
  proved require every cells in rings { can_be_ring(cells) }
  proved require rings.sum(cells => balls_in(cells)) <= supply
  claim result.rings.map(ring => ring.cells) == rings

  Yard {
    rings: rings.map(cells => Ring(cells)),
    tray: supply - rings.sum(cells => balls_in(cells)),
  }
}

// Each ring's cells from its first box on, with the rings in the order of those boxes. Unlike
// `rings`, it doesn't depend on which splices were made on the way here.
pub fn Yard.in_order(self) -> List<List<Cell>> {
  claim is_permutation(result, @rings.map(ring => ring.from_first_box()))
  claim every k in 1..result.size { result[k - 1][0].place <= result[k][0].place }
  claim every cells in result { can_be_ring(cells) }
  claim result.sum(cells => balls_in(cells)) == supply - @tray

  @rings.map(ring => ring.from_first_box()).sorted_by(cells => cells[0].place)
}

pub fn Yard.has(self, spot: Spot) -> Bool {
  spot.ring < @rings.size and spot.at < @rings[spot.ring].cells.size
}

pub fn Yard.spot_of(self, place: Int) -> Spot {
  claim @has(result) and @rings[result.ring].cells[result.at].place == place

  for number, ring in @rings {
    if ring.cells.find_where(cell => cell.place == place) is some(at) {
      return Spot { ring: number, at }
    }
  }

  panic("there's no box at place {place}")
}

// Whether the carrier comes to this box with nothing on board.
pub fn Yard.is_quiet_at(self, spot: Spot) -> Bool {
  require @has(spot)

  @rings[spot.ring].load_at(spot.at) == 0
}

// Sends a carrier once round every ring.
pub fn Yard.step(edit self) {
  claim @rings.size == old @rings.size and @tray == old @tray
  claim every number, ring in @rings { ring.lengths == (old @rings)[number].lengths }
  claim every number, ring in @rings { is_one_lap_on(ring.cells, (old @rings)[number].cells) }

  for edit ring in @rings { ring = ring.after_lap() }
}

// Moves a ball from the tray to a box, or back. A box that's already as asked is left alone.
pub fn Yard.paint(edit self, spot: Spot, has_ball: Bool) {
  require @has(spot)
  claim fails == old @must_refuse_paint(spot, has_ball)
  claim if fails { identical(self, old self) }
  claim if succeeds { is_painted(@rings, old @rings, spot, has_ball) }

  var cells = @rings[spot.ring].cells
  taken = Int(has_ball) - Int(cells[spot.at].has_ball)
  cells[spot.at].has_ball = has_ball
  if not can_be_ring(cells) { fail Refusal.too_full(cells) }
  if taken > @tray { fail Refusal.tray_is_empty }
  @rings[spot.ring] = Ring(cells)
  @tray -= taken
}

// It would add a ball, and either the tray has none or the ring would be half full.
pub spec fn Yard.must_refuse_paint(self, spot: Spot, has_ball: Bool) -> Bool {
  cells = @rings[spot.ring].cells
  has_ball
    and not cells[spot.at].has_ball
    and (@tray == 0 or 2 * (balls_in(cells) + 1) >= cells.size)
}

// That box is as asked, and every other is as it was.
pub spec fn is_painted(now: [Ring], before: [Ring], spot: Spot, has_ball: Bool) -> Bool {
  cells = before[spot.ring].cells
  now.size == before.size
    and (every number, ring in now { number == spot.ring or ring == before[number] })
    and now[spot.ring].cells == cells.with_item_at(spot.at, Cell { ..cells[spot.at], has_ball })
}

// Exchanges the tracks that lead into two boxes. That joins their rings if they're in different
// ones, and splits their ring in two if they share one.
pub fn Yard.splice(edit self, a: Spot, b: Spot) {
  require @has(a), @has(b), a != b
  claim fails == old @must_refuse_splice(a, b)
  claim if fails { identical(self, old self) }
  claim if succeeds {
    @rings.size == old @rings.size + if a.ring == b.ring { 1 } else { -1 }
  }

  claim has_same_cells(@rings, old @rings)
  claim if succeeds { is_spliced(@rings, old @rings, a, b) }

  // A ring that it doesn't touch keeps its boxes in their order, and so its runs.
  claim every number, ring in old @rings {
    number == a.ring or number == b.ring or @rings.has(ring)
  }

  // If the carrier comes to both boxes empty, it breaks up no run.
  claim if old @is_quiet_at(a) and old @is_quiet_at(b) { has_same_runs(@rings, old @rings) }

  spec before = @rings
  if a.ring == b.ring { @split(a.ring, a.at, b.at) } else { @join(a, b) }
  proof if ends_empty(opened_at(before[a.ring].cells, a.at))
      and ends_empty(opened_at(before[b.ring].cells, b.at)) {
    if a.ring == b.ring {
      split_keeps_runs(@rings, before, a.ring, a.at, b.at)
    } else {
      join_keeps_runs(@rings, before, a, b)
    }
  }
}

// It would leave a ring half full or more.
pub spec fn Yard.must_refuse_splice(self, a: Spot, b: Spot) -> Bool {
  cells = @rings[a.ring].cells
  a.ring == b.ring
    and (is_half_full(stretch(cells, a.at, b.at)) or is_half_full(stretch(cells, b.at, a.at)))
}

spec fn is_half_full(cells: [Cell]) -> Bool { 2 * cells.count(cell => cell.has_ball) >= cells.size }

fn Yard.split(edit self, number: Size, a: Size, b: Size) {
  proved require number < @rings.size and a != b
  proved require a < @rings[number].cells.size and b < @rings[number].cells.size
  spec cells = old @rings[number].cells
  claim fails == (is_half_full(stretch(cells, a, b)) or is_half_full(stretch(cells, b, a)))
  claim if fails { identical(self, old self) } else { is_split(@rings, old @rings, number, a, b) }
  claim has_same_cells(@rings, old @rings)

  (first, second) = (stretch(@rings[number].cells, a, b), stretch(@rings[number].cells, b, a))
  if not can_be_ring(first) { fail Refusal.too_full(first) }
  if not can_be_ring(second) { fail Refusal.too_full(second) }
  prove every cell: Cell {
    copies_in(cell, first) + copies_in(cell, second) == copies_in(cell, cells)
  }

  @rings[number] = Ring(first)
  @rings.push(Ring(second))
}

// Two rings that are each under half full make one that is too, so a join is never refused.
fn Yard.join(edit self, a: Spot, b: Spot) {
  proved require @has(a) and @has(b) and a.ring != b.ring
  claim is_joined(@rings, old @rings, a, b)
  claim has_same_cells(@rings, old @rings)

  first = stretch(@rings[a.ring].cells, a.at, a.at)
  second = stretch(@rings[b.ring].cells, b.at, b.at)
  prove every cell: Cell {
    copies_in(cell, first + second)
      == copies_in(cell, @rings[a.ring].cells) + copies_in(cell, @rings[b.ring].cells)
  }

  @rings[a.ring] = Ring(first + second)
  @rings.remove(b.ring)
}

// The cells from one position up to another, going round the ring. It's all the way round if the
// two are the same.
fn stretch(cells: [Cell], from: Size, to: Size) -> List<Cell> {
  proved require from < cells.size and to < cells.size
  claim result.size == if from < to { to - from } else { to - from + cells.size }
  claim every k, cell in result { cell == cells[(from + k) % cells.size] }

  if from < to { cells[from..to].list() } else { cells[from..] + cells[..to] }
}

// All that a splice does to the list of rings.
pub spec fn is_spliced(now: [Ring], before: [Ring], a: Spot, b: Spot) -> Bool {
  if a.ring == b.ring {
    is_split(now, before, a.ring, a.at, b.at)
  } else {
    is_joined(now, before, a, b)
  }
}

// The stretch from a to b closes into a ring, and so does the rest, which goes last in the list.
spec fn is_split(now: [Ring], before: [Ring], number: Size, a: Size, b: Size) -> Bool {
  now.size == before.size + 1
    and now[number].cells == stretch(before[number].cells, a, b)
    and now[before.size].cells == stretch(before[number].cells, b, a)
    and every other, ring in before { other == number or now[other] == ring }
}

// One ring goes all the way round from a, and then all the way round from b. The rings that came
// after b's move up in the list.
spec fn is_joined(now: [Ring], before: [Ring], a: Spot, b: Spot) -> Bool {
  now.size == before.size - 1
    and now[a.ring - Int(a.ring > b.ring)].cells
      == stretch(before[a.ring].cells, a.at, a.at) + stretch(before[b.ring].cells, b.at, b.at)
    and every other, ring in before {
      other == a.ring or other == b.ring or now[other - Int(other > b.ring)] == ring
    }
}

// No box is added or removed, and each ball is in the box where it was.
spec fn has_same_cells(now: [Ring], before: [Ring]) -> Bool {
  every cell: Cell {
    now.sum(ring => copies_in(cell, ring.cells)) == before.sum(ring => copies_in(cell, ring.cells))
  }
}

spec fn copies_in(cell: Cell, cells: [Cell]) -> Int { cells.count(other => other == cell) }

// The same balls make up the same runs, though a run may be on another ring.
pub spec fn has_same_runs(now: [Ring], before: [Ring]) -> Bool {
  has_same_lengths(now, before) and every run: List<Int> {
    now.sum(ring => placed_runs(ring).count_of(run))
      == before.sum(ring => placed_runs(ring).count_of(run))
  }
}

// Taking all of the rings together, there are as many runs of each length as there were.
pub spec fn has_same_lengths(now: [Ring], before: [Ring]) -> Bool {
  every length: Int {
    now.sum(ring => ring.lengths.count_of(length))
      == before.sum(ring => ring.lengths.count_of(length))
  }
}

proof fn split_keeps_runs(now: [Ring], before: [Ring], number: Size, a: Size, b: Size) {
  require number < before.size, a != b, a < before[number].cells.size, b < before[number].cells.size
  require is_split(now, before, number, a, b)
  require ends_empty(opened_at(before[number].cells, a)),
    ends_empty(opened_at(before[number].cells, b))
  claim has_same_runs(now, before)

  (whole, first, second) = (before[number], now[number], now[before.size])
  prove opened_at(whole.cells, a) == first.cells + second.cells
  prove opened_at(whole.cells, b) == second.cells + first.cells
  cuts.last_piece_ends_empty(first.cells, second.cells)
  cuts.last_piece_ends_empty(second.cells, first.cells)
  cuts.runs_are_shared_out(whole, a, first, 0, second, 0)
  prove now == before.with_item_at(number, first) + [second]
}

proof fn join_keeps_runs(now: [Ring], before: [Ring], a: Spot, b: Spot) {
  require a.ring < before.size, b.ring < before.size, a.ring != b.ring
  require a.at < before[a.ring].cells.size, b.at < before[b.ring].cells.size
  require is_joined(now, before, a, b)
  require ends_empty(opened_at(before[a.ring].cells, a.at)),
    ends_empty(opened_at(before[b.ring].cells, b.at))
  claim has_same_runs(now, before)

  whole = now[a.ring - Int(a.ring > b.ring)]
  cuts.runs_are_shared_out(whole, 0, before[a.ring], a.at, before[b.ring], b.at)
  replaced = before.with_item_at(a.ring, whole)
  prove now == replaced[..b.ring] + replaced[b.ring + 1..]
}
