import test_tabs { open_tab, wait }
import ./draw/bands { lap_width }
import ./looking { brightness, color_at, draw_frame, length_shown, open_page }

with test_tabs

test "a browser with no GPU is told so" {
  tab = open_tab("/")
  wait(50ms)
  expect tab.is_visible("This page needs a browser that has WebGPU.")
}

test "each run glides toward its next boxes, in the color of its length" {
  set_time_limit(180s)
  tab = open_page()
  wait(200ms)
  draw_frame(tab)
  var expected = World(:junction)
  expected.advance(0.5)
  course = expected.courses()[0]
  trip = course.trips[0]
  middle = expected.point(course.ring, trip.along(trip.length() / 2, 0.5))
  expect length_shown(color_at(tab, expected.layout, middle)) == trip.length()
  left_behind = expected.point(course.ring, trip.along(0, 0))
  expect brightness(color_at(tab, expected.layout, left_behind)) < 110
}

test "a run's past lies in a band of its color" {
  set_time_limit(180s)
  tab = open_page()
  draw_frame(tab)
  start = World(:junction)
  wheel = start.layout.wheels[0]
  var bands_seen = 0
  for lap in start.history.laps.last_items(14).first_items(10) {
    course = lap.courses[0]
    for trip in course.trips.filter(
      trip => trip.to[0] - trip.from[0] == trip.length()
        and trip.from[trip.length() - 1] - trip.from[0] < trip.length()
    ) {
      on_track =
        start.point(course.ring, (trip.along(0, 0.5) + trip.along(trip.length() - 1, 0.5)) / 2)
      spread = ((0.15 - F32(lap.number) - 0.5) * lap_width / wheel.radius()).exp()
      expect length_shown(color_at(tab, start.layout, on_track / spread)) == trip.length()
      bands_seen += 1
    }
  }

  expect bands_seen > 10
}
