// Several tabs of one browser, some of which have opened a link.
import test_tabs { BrowserTab, wait }
import ./looking { open_at, open_page, summary }
import ./reloading { reload }
import ./typing { load_text, press_and_wait }

with test_tabs

const link = "/#layout:12+13/thrown:1/lap:0/1110000000001100000100000"
const linked = "own | 3 2 1 6 balls in 25 boxes | 6 on the track, 194 in the tray"
const mine = "own | 3 1 4 balls in 13 boxes | 4 on the track, 196 in the tray | Lap 0"

fn open_my_track() -> BrowserTab {
  tab = open_page()
  load_text(tab, "1101100000000")
  tab
}

test "a link that's only played and reloaded leaves my track to its own tab, and to a new one" {
  set_time_limit(10m)
  is_first_closed = each(false, true)
  first = open_my_track()
  if is_first_closed { first.close() }
  second = open_at(link)
  press_and_wait(second, "One lap")
  reload(second)
  expect summary(second) == "{linked} | Lap 1" and second.is_disabled("Undo")
  press_and_wait(second, "One lap")
  expect summary(open_page()) == mine
  if is_first_closed { return }
  reload(first)
  expect summary(first) == mine
}

test "a step in a link's tab makes it the last to change, but my own tab keeps my track" {
  set_time_limit(10m)
  first = open_my_track()
  press_and_wait(open_at(link), "Clear the track")
  expect summary(open_page())
    == "own | 0 balls in 25 boxes | 0 on the track, 200 in the tray | Lap 0"
  reload(first)
  expect summary(first) == mine
}
