import random
import ./test_helpers/rings { every_ring, large_ring, picture_of, ring_of }
import ./test_helpers/textbook { pair_off }

fn trips_in(picture: Str) -> List<Trip> { Course.of(ring_of(picture)).trips }

test "a run on its own moves by its length, even past the last box" {
  expect trips_in(".....ooo.") == [Trip { from: [5, 6, 7], to: [8, 9, 10] }]
}

test "a short run is pushed back while a long one passes through it" {
  expect trips_in("oo.oo.....")
    == [Trip { from: [0, 1, 4], to: [5, 6, 7] }, Trip { from: [3], to: [2] }]
}

test "each run lands on a run of its own length, on every small ring" {
  size = each(1..=12)
  for boxes in every_ring(size) {
    ring = ring_of(picture_of(boxes))
    trips = Course.of(ring).trips
    expect trips.all(
      trip => trip.from.size == trip.to.size and trip.from.is_sorted() and trip.to.is_sorted()
    )
    expect trips.map(trip => trip.to.map(at => at % size)).sorted()
      == ring.after_lap().runs.sorted()

    // A run moves into boxes that are next to it, or that only shorter runs lie between.
    for trip in trips {
      own = trip.from + trip.to
      shorter = trips
        .filter(other => other.length() < trip.length())
        .flat_map(other => other.from + other.to)
      for at in (own.min() else 0)..(own.max() else 0) { expect own.has(at) or shorter.has(at) }
    }
  }
}

fn expect_textbook_trips(ring: Ring) {
  size = ring.cells.size
  trips = Course.of(ring).trips
  expect trips.all(trip => trip.from.is_sorted() and trip.to.is_sorted())
  expect trips.map(trip => (trip.from.map(at => at % size), trip.to.map(at => at % size))).sorted()
    == pair_off(boxes_in(ring.cells)).map(run => (run.balls, run.landings)).sorted()
}

test "each run lands where the textbook says, on every small ring" {
  for boxes in every_ring(each(1..=14)) { expect_textbook_trips(ring_of(picture_of(boxes))) }
}

test "each run lands where the textbook says, lap after lap, on rings as large as the page's" (
  seed: u32,
) {
  var dice = random.new(seed)
  var ring = ring_of(picture_of(large_ring(edit dice)))
  for _ in 0..10 {
    expect_textbook_trips(ring)
    ring = ring.after_lap()
  }
}
