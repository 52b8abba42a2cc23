import test_tabs { open_tab, wait }
import ./looking { brightness, color_at, draw_frame, length_shown, open_page }

with test_tabs

test "each ball is drawn in its box, in the color of its run's length" {
  tab = open_page()
  draw_frame(tab)
  start = World(:junction)
  ring = start.yard.rings[0]
  for run in ring.runs {
    for at in run {
      expect length_shown(color_at(tab, start.layout, start.point(ring, F32(at) + 0.5))) == run.size
    }
  }

  empty = ring.cells.find_last_where(cell => not cell.has_ball) else panic("it's under half full")
  expect brightness(color_at(tab, start.layout, start.point(ring, F32(empty) + 0.5))) < 110
}

test "a browser with no GPU is told so" {
  tab = open_tab("/")
  wait(50ms)
  expect tab.is_visible("This page needs a browser that has WebGPU.")
}
