import test_tabs { open_tab, wait }
import ./looking { brightness, color_at, draw_frame, length_shown, open_page }

with test_tabs

test "a browser with no GPU is told so" {
  tab = open_tab("/")
  wait(50ms)
  expect tab.is_visible("This page needs a browser that has WebGPU.")
}

test "each run glides toward its next boxes, in the color of its length" {
  tab = open_page()
  wait(200ms)
  draw_frame(tab)
  var expected = World(:junction)
  expected.advance(0.5)
  course = expected.courses[0]
  trip = course.trips[0]
  middle = expected.point(course.ring, trip.along(trip.length() / 2, 0.5))
  expect length_shown(color_at(tab, expected.layout, middle)) == trip.length()
  left_behind = expected.point(course.ring, trip.along(0, 0))
  expect brightness(color_at(tab, expected.layout, left_behind)) < 110
}
