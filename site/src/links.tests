import random
import test_tabs { BrowserTab, css, open_tab, wait }
import ./notation { Problem, parse, write }
import ./test_helpers/browser_tabs { open_one_ring, open_page, reload }
import ./test_helpers/panels { click_and_wait, summary }
import ./test_helpers/random_tracks { random_snapshot }
import ./test_helpers/text_dialog { enter, text_shown }
import ./test_helpers/texts { lines, one_ring, two_wheels }

test "a link loads back as the same world, and not at all once it's cut short" (seed: u32) {
  set_time_limit(2m)
  var dice = random.new(seed)
  snapshot = random_snapshot(edit dice)
  fragment = fragment_for(snapshot)
  expect write(parse(text_in(fragment))) == write(snapshot)
  expect fragment.percent_encode().replace("%3A", ":").replace("%2B", "+").replace("%2F", "/")
    == fragment
  for lost in [1, 5, dice.between(1, fragment.size)] {
    expect parse(text_in(fragment[..fragment.size - lost])) fails Problem { .. }
  }
}

const address = "/#layout:12+13/thrown:1/lap:0/1110000000001100000100000"

test "Copy text copies the field as it stands, and Copy link refuses what Load would"
    with test_tabs {
  set_time_limit(5m)
  tab = open_one_ring()
  tab.click("Text")
  tab.click("Copy text")
  expect tab.copied() == lines(one_ring) and tab.is_visible("The text is copied.")

  enter(tab, "LAP: 2 / 10x.. ")
  tab.click("Copy text")
  tab.click("Copy link")
  expect tab.copied() == "LAP: 2\n10x.. " and tab.has_text(css(".typing .alert"), "Line 2")

  enter(tab, two_wheels)
  tab.click("Copy link")
  link = tab.copied() else panic("nothing was copied")
  expect link.starts_with("http") and link.ends_with(address) and link.count("/") == 6
  expect tab.is_visible("The link is copied.") and tab.count(css(".typing .alert")) == 0
  tab.click("Close")
  expect text_shown(tab) == one_ring and tab.address() == "/"
}

// As the page kept it before it had wheels of a person's own.
const quilt = `{"scene":"quilt","thrown":[3],"balls":[4,5,470],"laps":5,"is_paused":true}`

fn is_that_quilt(tab: BrowserTab) -> Bool {
  summary(tab).starts_with("quilt | 2 2 balls in 40 boxes")
    and summary(tab).contains("0 balls in 80 boxes")
    and summary(tab).ends_with("3 on the track, 197 in the tray | Lap 5")
}

test "a link loads over what was kept, as a step, and a reload brings back the work since"
    with test_tabs {
  set_time_limit(5m)
  tab = open_page(address: address, latest: quilt)
  linked = "own | 3 2 1 6 balls in 25 boxes | 6 on the track, 194 in the tray"
  expect summary(tab) == "{linked} | Lap 0" and tab.is_visible("Play")
  tab.click("Undo")
  expect is_that_quilt(tab) and tab.is_disabled("Undo")
  tab.click("Redo")
  tab.click("One lap")
  wait(400ms)
  reload(tab)
  expect summary(tab) == "{linked} | Lap 1" and tab.count(css(".toast")) == 0
}

test "on a first visit a link pauses the world, and is kept at once" with test_tabs {
  set_time_limit(5m)
  tab = open_page(address: address)
  expect tab.is_visible("Play") and tab.is_enabled("Undo") and tab.address() == "/"
  reload(tab)
  expect text_shown(tab) == two_wheels
}

test "a link that has lost its end gets a notice, and the page opens as usual" with test_tabs {
  set_time_limit(5m)
  tab = open_page(address: address[..address.size - 5], latest: quilt)
  expect is_that_quilt(tab) and tab.is_disabled("Undo")
  expect tab.has_text(css(".toast"), "This link can't be loaded")
  reload(tab)
  expect is_that_quilt(tab) and tab.count(css(".toast")) == 0
}

test "so does a garbled one, which leaves a first visit playing" with test_tabs {
  set_time_limit(5m)
  tab = open_page(address: "/#layout%3A%FF%2")
  expect tab.value("Layout") == "junction" and tab.is_visible("Pause")
  expect tab.has_text(css(".toast"), "This link can't be loaded")
}

test "a link that's pasted into an open page loads too, however often" with test_tabs {
  set_time_limit(5m)
  tab = open_one_ring()
  tab.click("Erase")
  for _ in 0..2 {
    tab.visit(address)
    wait(50ms)
    expect text_shown(tab) == two_wheels
    tab.click("Undo")
    expect text_shown(tab) == one_ring
  }

  // The tool isn't kept, so this is still the same visit.
  expect tab.attribute("Erase", "aria-pressed") == "true"
}

// A test's tab won't visit an address that starts with two slashes, but a browser makes one of
// this.
const doubled = "/.//"

test "with a doubled slash, a reload brings back my work, and a second link loads" with test_tabs {
  set_time_limit(5m)
  tab = open_page(address: "{doubled}#1101100000000")
  expect tab.texts(css(".run")) == ["3", "1"]
  for label in ["Clear the track", "One lap"] { click_and_wait(tab, [label], 400ms) }
  reload(tab)
  expect summary(tab) == "own | 0 balls in 13 boxes | 0 on the track, 200 in the tray | Lap 1"
  tab.visit("{tab.address()}#1110000000")
  wait(50ms)
  expect tab.texts(css(".ledger li")) == ["3 3 balls in 10 boxes"]
}

test "at any address of the page's, a link is read just once, and so is one that's copied there"
    with test_tabs {
  path = each("/", "/index.html", doubled, "{doubled}/", "{doubled}index.html")
  query = each("", "?from=//a", `?from=a\b`)
  tab = open_tab("{path}{query}#10000")
  for _ in 0..2 {
    wait(10ms)
    expect not tab.address().contains("#") and tab.address().contains("?from=") == (query != "")
    for key in ["n", "t"] { tab.press(key) }
    tab.reload()
    tab.press("t")
    expect tab.value("Track") == lines("layout: 5 / thrown: none / lap: 1 / 01000")

    enter(tab, "10000")
    tab.click("Copy link")
    (page, fragment) = (tab.copied() else panic("nothing was copied")).cut('#')
    expect page.ends_with(tab.address())
    tab.visit("{tab.address()}#{fragment else ""}")
  }
}
