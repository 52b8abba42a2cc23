// What the browser keeps, and so what a reload or a new tab opens with.
//
// Each tab keeps its own track, which a reload brings back. A new tab has none, so it opens with
// the latest track, which is the last to change in any tab that wasn't only looking at a link.
import format { Flat }
import json
import ./kept { Kept, Looking, TabKept }
import ./session
import ./steps { Steps }
import ./world { Snapshot }

const own_key = "tab"
const latest_key = "world"

// A kept track that breaks no rule.
pub data Opening { snapshot: Snapshot, is_paused: Bool }

// The storage is read only as the page opens, so another tab can't disturb this one.
var own = read_own()

// The session starts from this, so no first value here may read the session. It's none on a first
// visit.
pub var opening = @own?.0 else read_latest()

pub var looking = @own?.1 else Looking {}

// The world changes at every frame, so this is made from the session's values that seldom do.
live track = Kept.of(
  Snapshot { scene: session.scene, yard: session.yard, laps: session.laps },
  not session.is_playing,
)

live to_keep = TabKept { kept: @track, looking: Flat(@looking) }

fn read_own() -> (Opening, Looking)? {
  found = try json.try_decode<TabKept>(try Storage.get(:session, own_key))
  (try opening_of(found.kept), found.looking.value)
}

fn read_latest() -> Opening? {
  opening_of(try json.try_decode<Kept>(try Storage.get(:local, latest_key)))
}

fn opening_of(kept: Kept) -> Opening? {
  Opening { snapshot: try kept.snapshot(), is_paused: kept.is_paused }
}

// A reload drops the steps. But if a link covers a track that a new tab wouldn't open with, Undo is
// the only way back to it.
pub fn first_steps() -> Steps {
  var first = Steps()
  shown = @opening?.snapshot else return first
  covered = @looking.covered?.snapshot() else return first
  if read_latest()?.snapshot != covered { first.record(covered, shown) }
  first
}

// A tab keeps its own track from the start, but only a change makes that the latest. A browser may
// refuse either, and the world goes on all the same.
task keep_track {
  loop {
    last = @to_keep
    _ = Storage.set(:session, own_key, json.encode(last))
    await until @to_keep != last
    if not @looking.is_looking { _ = Storage.set(:local, latest_key, json.encode(@track)) }
  }
}

// Loads a link's text, which the tab is then only looking at.
pub fn open_link(text: Str, came_with_page: Bool) {
  claim @looking.is_looking == (succeeds or old @looking.is_looking)

  // A new tab that's opened at a link has had no track of its own, and nor has another link.
  is_new_tab = @own is none and came_with_page
  covered = if is_new_tab or @looking.is_looking { @looking.covered } else { @track }
  session.load(text)
  @looking = Looking { is_looking: true, covered }
}

// The session calls this at each step, which makes the track the person's own.
pub fn stop_looking() { @looking = Looking {} }
