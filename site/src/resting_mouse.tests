// The keys' brush, while a mouse lies still and the page shifts under it.
import random
import test_tabs { BrowserTab, css, wait }
import ./test_helpers/browser_tabs { open_page, open_scene }
import ./test_helpers/panels { type_keys }
import ./test_helpers/pointing { point_at_box }
import ./test_helpers/text_dialog { text_shown }
import ./test_helpers/texts { zeros }
import ./world { World }

with test_tabs

// Each key gets some frames, in which the browser finds what's under the mouse now.
fn type_slowly(tab: BrowserTab, keys: Str) {
  for key in keys.words() { type_keys(tab, key) }
}

// The rings' lines in Text.
fn ring_lines(tab: BrowserTab) -> List<Text> {
  text_shown(tab).split_text(" / ").list()[3..].map(line => Text(line))
}

test "a mouse on a row that Clear shrinks leaves the brush on its ring" {
  set_time_limit(5m)
  tab = open_page()
  tab.resize(1280, 720)
  tab.click("Pause")
  wait(400ms)
  tab.point_at(css("main"), 1150.0, 190.0)
  expect tab.texts(css(".ledger .lit small")) == ["34 balls in 120 boxes"]
  type_slowly(tab, "i i l l x k l k l k")
  expect ring_lines(tab) == [zeros(80), "00111{zeros(35)}", zeros(120), zeros(40), zeros(120)]
}

test "a mouse at the edge of a row that painting moves leaves the brush in its box" {
  set_time_limit(5m)
  tab = open_scene(:eight)
  tab.resize(1280, 720)
  for label in ["Clear the track", "Straighten"] { tab.click(label) }
  wait(400ms)
  tab.point_at(css(".ledger li:nth-child(2)"), 100.0, 1.0)
  type_slowly(tab, "l l l l l l k l k l k l k")
  expect ring_lines(tab) == ["000001111{zeros(63)}", zeros(56)]
}

test "a mouse that moves still lights a row's ring or a knob's, and takes the brush or puts it away" {
  set_time_limit(5m)
  (tab, world) = (open_scene(:junction), World(:junction))
  targets: List<(Text, Int)> = [
    (css(".ledger li:nth-child(3)"), 1),
    (css(".ledger li:nth-child(2)"), 1),
    ("Switch 3", 2),
    ("Play", 0),
  ]
  for (target, lit) in targets {
    type_slowly(tab, "l")
    expect has_brush(tab)
    tab.hover(target)
    expect not has_brush(tab) and tab.count(css(".ledger .lit")) == lit
  }

  type_slowly(tab, "l")
  tab.hover(css(".ledger li:nth-child(2)"))
  expect tab.texts(css(".ledger .lit small")) == ["10 balls in 40 boxes"]
  type_slowly(tab, "l")
  point_at_box(tab, world, 20)
  expect box_painted(tab) == (0, 20)

  // A browser may also report a move that goes nowhere.
  type_slowly(tab, "l")
  point_at_box(tab, world, 20)
  expect box_painted(tab) == (0, 21)
}

fn has_brush(tab: BrowserTab) -> Bool { tab.count(css("canvas.on-track")) == 1 }

// The ring and the box that K paints, as Text gives them.
fn box_painted(tab: BrowserTab) -> (Int, Int)? {
  type_slowly(tab, "x k t")
  rings = tab.value("Track").lines()[3..].map(line => line.find('1'))
  type_slowly(tab, "escape")
  ring = try rings.find_where(at => at is not none)
  (ring, try rings[ring])
}

// Places where a row, the ledger's edge, a knob, Show all or a dialog can come and go.
fn resting_places(tab: BrowserTab) -> List<(F64, F64)> {
  (ledger, stage) = (tab.bounding_box(css(".ledger")), tab.bounding_box(css(".stage")))
  knob = tab.bounding_box("Switch 3")
  (knob_x, knob_y) = (knob.x + knob.width / 2.0, knob.y + knob.height / 2.0)
  [
    (ledger.x + 100.0, ledger.y + 100.0),
    (ledger.x + 100.0, ledger.y + ledger.height - 8.0),
    (ledger.x + 100.0, ledger.y + ledger.height + 8.0),
    (knob_x, knob_y),
    (knob_x + 100.0, knob_y),
    (stage.x + stage.width / 2.0, stage.y + stage.height - 24.0),
  ]
}

test "wherever the mouse lies, and whatever shifts under it, only the keys move the brush" {
  set_time_limit(20m)
  (tab, sizes) = (open_scene(:junction), [80, 40, 120, 40, 120])
  tab.click("Clear the track")
  wait(50ms)
  var dice = random.new(1)
  for (x, y) in resting_places(tab) {
    tab.point_at(css("main"), x, y)
    tab.focus(css("canvas"))
    type_slowly(tab, "l")
    start = box_painted(tab)
    expect start is not none
    var (ring, at) = start else return
    var shifts: List<Text> = ["r", "x", "z", "left right", "? escape"]
    dice.shuffle(edit shifts)
    for shift in shifts {
      type_slowly(tab, shift)
      key = dice.choice(["i", "j", "l"]) else panic("there are keys to choose from")
      type_slowly(tab, key)
      (ring, at) = match key {
        "i" => ((ring + 1) % sizes.size, 0)
        "j" => (ring, (at - 1).floor_mod(sizes[ring]))
        else => (ring, (at + 1) % sizes[ring])
      }
    }

    expect box_painted(tab) == (ring, at)
  }
}
