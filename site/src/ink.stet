// Turns a lap into rows of pixels, as if each bead left a trail of ink on paper that moved under
// it. Each wheel has a strip of columns of its own, and time runs down.
import shading { Rgba, white }
import ./history { Lap }
import ./layout { Layout }
import ./motion { Course, Trip }
import ./palette { run_color }

pub const rows_per_lap = 8
pub const columns_per_box = 8

// A strip has a spare box at each end, which repeats the one at its other end. So the paper can be
// smoothed with no seam where a wheel closes.
pub fn width(layout: Layout) -> Int {
  (layout.box_count() + 2 * layout.wheels.size) * columns_per_box
}

// The column where a wheel's first box begins.
pub fn first_column(layout: Layout, wheel: Int) -> Int {
  (layout.wheels[wheel].first_place + 2 * wheel + 1) * columns_per_box
}

// The pixels are as `Rgba.to_bytes` gives them, and their colors are scaled by their alpha.
pub fn print(lap: Lap, layout: Layout) -> List<u32> {
  var pixels = List<u32>()
  for number in 0..rows_per_lap {
    var row = List.filled(layout.box_count() * columns_per_box, u32(0))
    for course in lap.courses {
      for trip in course.trips { print_trip(edit row, course, trip, number) }
    }

    for wheel in layout.wheels {
      strip = row[wheel.first_place * columns_per_box..][..wheel.size * columns_per_box]
      pixels.extend(strip.last_items(columns_per_box))
      pixels.extend(strip)
      pixels.extend(strip.first_items(columns_per_box))
    }
  }

  pixels
}

fn print_trip(edit row: List<u32>, course: Course, trip: Trip, row_number: Int) {
  (cells, color) = (course.ring.cells, run_color(trip.length()))
  (first, covers) = covers_of(trip, row_number)
  for k, cover in covers {
    place = cells[(first + k).floor_div(columns_per_box).floor_mod(cells.size)].place
    column = place * columns_per_box + (first + k).floor_mod(columns_per_box)
    ink = if palette.is_long(trip.length()) and is_on_bar(column) { white } else { color }
    row[column] = Rgba.from_bytes(row[column]).mix(ink.opaque(), min(cover, 1)).to_bytes()
  }
}

// A long run's band is crossed by a white bar at every other box. The band is too thin to show a
// stripe along its length.
fn is_on_bar(column: Int) -> Bool { column % (2 * columns_per_box) < columns_per_box / 2 }

// How much of a row's time each column spends under the train, from the first that's touched. That
// smears a fast train along the row, so that its band has a straight edge and not a staircase.
fn covers_of(trip: Trip, row_number: Int) -> (Int, List<F32>) {
  (phase, scale) = ((F32(row_number) + 0.5) / F32(rows_per_lap), F32(columns_per_box))
  middles = List.filled_by(trip.length(), bead => trip.along(bead, phase) * scale)
  fastest =
    List.filled_by(trip.length(), bead => (trip.to[bead] - trip.from[bead]).abs()).max() else 0
  smear = max(F32(fastest) * scale / F32(rows_per_lap), 1)
  reach = (scale + smear) / 2
  first = column_at(middles[0] - reach)
  var covers = List.filled(column_at(middles[middles.size - 1] + reach) + 1 - first, F32(0))
  for middle in middles {
    for column in column_at(middle - reach)..=column_at(middle + reach) {
      overlap = reach - (F32(column) + 0.5 - middle).abs()
      covers[column - first] += overlap.clamp(0, min(scale, smear)) / smear
    }
  }

  (first, covers)
}

fn column_at(x: F32) -> Int { x.floor().to_int_clamped() }
