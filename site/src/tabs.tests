// Several tabs of one browser, some of which have opened a link.
import random { Rng }
import test_tabs { BrowserTab, css, open_tab, wait }
import ./test_helpers/browser_tabs { open_my_track, open_page, reload }
import ./test_helpers/panels { click_and_wait, summary }
import ./test_helpers/text_dialog { enter, text_shown }
import ./test_helpers/texts { Track, link_to, ones, with_slashes, zeros }

with test_tabs

const link = "/#layout:12+13/thrown:1/lap:0/1110000000001100000100000"
const linked = "own | 3 2 1 6 balls in 25 boxes | 6 on the track, 194 in the tray"
const mine = "own | 3 1 4 balls in 13 boxes | 4 on the track, 196 in the tray | Lap 0"

test "a link that's only played and reloaded leaves my track to its own tab, and to a new one" {
  set_time_limit(10m)
  is_first_closed = each(false, true)
  first = open_my_track()
  if is_first_closed { first.close() }
  second = open_page(address: link)
  click_and_wait(second, ["One lap"], 400ms)
  reload(second)
  expect summary(second) == "{linked} | Lap 1" and second.is_disabled("Undo")
  click_and_wait(second, ["One lap"], 400ms)
  expect summary(open_page()) == mine
  if is_first_closed { return }
  reload(first)
  expect summary(first) == mine
}

test "a step in a link's tab makes it the last to change, but my own tab keeps my track" {
  set_time_limit(10m)
  first = open_my_track()
  click_and_wait(open_page(address: link), ["Clear the track"], 400ms)
  expect summary(open_page())
    == "own | 0 balls in 25 boxes | 0 on the track, 200 in the tray | Lap 0"
  reload(first)
  expect summary(first) == mine
}

test "a link that plays with the signaller on, or is undone and redone, still doesn't count" {
  set_time_limit(10m)
  first = open_my_track()
  first.close()
  second = open_page(address: link)
  second.set_frame_rate(20)
  for label in ["Undo", "Redo", "Signaller", "Play"] { second.click(label) }
  wait(3s)
  expect second.attribute("Switch 1", "aria-pressed") == "false"
  reload(second)
  wait(1s)
  expect second.is_visible("Pause") and summary(open_page()) == mine
}

test "a refusal doesn't make a link's tab count, and Straighten does once it's allowed" {
  set_time_limit(10m)
  first = open_my_track()
  second = open_page(address: "/#layout:12+20/thrown:1/lap:0/{ones(6)}{zeros(26)}")
  for label in ["Switch 1", "Straighten"] {
    click_and_wait(second, [label], 50ms)
    expect second.has_text(css(".toast"), "6 balls in a ring of 12 boxes")
    second.click("Dismiss")
  }

  expect summary(open_page()) == mine
  for label in ["One lap", "One lap", "Straighten"] { click_and_wait(second, [label], 400ms) }
  expect text_shown(open_page())
    == "layout: 12 20 / thrown: none / lap: 2 / 000000000000 / 00000000001111110000"
  reload(first)
  expect summary(first) == mine
}

// A plain model of a tab. It `counts` unless it has opened a link, and taken no step since.
// `own` is the track that it last had while it counted, if it ever did.
data Visit {
  tab: BrowserTab,
  track: Track,
  before_steps: List<Track> = [],
  counts: Bool = true,
  own: Track? = none,
}

fn Visit.take_step(edit self, take track: Track) {
  if track == @track { return }
  @before_steps.push(@track)
  (@track, @counts) = (track, true)
}

fn Visit.follow_link(edit self, take track: Track) {
  @take_step(track)
  @counts = false
}

// These tabs have no GPU, which makes them quick. So they have no buttons or frames either, but
// the keys work, and Text finishes whatever is waiting.
fn track_in(tab: BrowserTab) -> Text {
  wait(10ms)
  tab.press("t")
  shown = tab.value("Track")
  tab.click("Close")
  with_slashes(shown)
}

fn load_track(tab: BrowserTab, track: Track) {
  tab.press("t")
  enter(tab, track.text())
  tab.click("Load")
}

// Does one thing in a tab, and to its model.
fn Visit.wander(edit self, edit dice: Rng, latest: Track) {
  if @counts { @own = @track }
  other = Track { size: dice.between(3, 7) }
  match dice.below(9) {
    0 => {
      load_track(@tab, other)
      @take_step(other)
    }
    1 => {
      @tab.press("x")
      @take_step(Track { ..@track, has_ball: false })
    }
    2 | 3 => {
      @tab.press("n")
      @track.lap += 1
    }
    4 => {
      @tab.press("z")
      if @before_steps.pop() is some(before) { @track = before }
    }
    5 => {
      @tab.visit(link_to(other))
      @follow_link(other)
    }
    // A link that can't be loaded changes nothing.
    6 => @tab.visit("/#11")
    else => {
      @tab.reload()
      @before_steps.clear()
      if not @counts and @own is some(own) and own != latest and own != @track {
        @before_steps.push(own)
      }
    }
  }
}

test "after a reload, Undo still takes back a link over a track that no new tab would have" {
  set_time_limit(5m)
  (own, linked_track, newer) = (Track { size: 9 }, Track { size: 5 }, Track { size: 7 })
  has_newer = each(false, true)
  tab = open_tab("/")
  load_track(tab, own)
  for size in [4, 5] { tab.visit(link_to(Track { size })) }
  if has_newer { load_track(open_tab("/"), newer) }
  for _ in 0..2 { tab.reload() }
  expect track_in(tab) == linked_track.text()
  tab.press("z")
  expect track_in(tab) == (if has_newer { own } else { linked_track }).text()
  expect track_in(open_tab("/")) == (if has_newer { newer } else { own }).text()
}

test "whatever the tabs do, each keeps its own track, and a new one has the last that counts" {
  set_time_limit(5m)
  var dice = random.new(each(1..=6)), latest = Track { size: 9 }
  var visits: List<Visit> = [Visit { tab: open_tab("/"), track: latest }]
  load_track(visits[0].tab, latest)
  visits[0].tab.reload()
  for _ in 0..60 {
    number = dice.below(visits.size)
    if dice.chance(0.25) {
      if visits.size == 3 { visits.remove(number).tab.close() }
      (has_link, other) = (dice.chance(0.5), Track { size: dice.between(3, 7) })
      var opened = Visit {
        tab: open_tab(if has_link { link_to(other) } else { "/" }),
        track: latest,
      }

      if has_link { opened.follow_link(other) }
      expect track_in(opened.tab) == opened.track.text()
      visits.push(opened)
    } else {
      edit visit = visits[number]
      before = copy visit.track
      visit.wander(edit dice, latest)
      expect track_in(visit.tab) == visit.track.text()
      if visit.counts and visit.track != before { latest = visit.track }
    }
  }
}
