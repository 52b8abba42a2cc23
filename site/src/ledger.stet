// The list of rings, with the run lengths that were found on each after the latest lap.
import ./commands { Command }
import ./highlight
import ./layout { Layout }
import ./palette
import ./resting_mouse
import ./rules/ring { Ring, balls_in }
import ./session

// A ring is known by its lowest place, so the list keeps its order when others are spliced.
data Entry { key lowest_place: Int, places: List<Int>, balls: Int, lengths: List<Int> }

fn entry_of(ring: Ring) -> Entry {
  places = ring.cells.map(cell => cell.place)
  Entry {
    lowest_place: ring.lowest_place(),
    places,
    balls: balls_in(ring.cells),
    lengths: ring.lengths,
  }
}

pub view Ledger() {
  live entries = session.yard.rings.map(entry_of).sorted_by(entry => entry.lowest_place)

  <aside class="ledger panel" aria-label="Runs found on each ring">
    <h2>"Runs found"</h2>
    // It's here because a phone's toolbar is full, and another row would take room from the track.
    <button
      class="straighten small"
      disabled={not session.can_straighten}
      data-tip="Set every switch straight, so that each wheel is a ring"
      data-tip-keys={Command.straighten.keys}
      on.click={commands.run(:straighten)}
    >
      {Command.straighten.label}
    </button>
    <ul tabindex="0">
      for entry in @entries { <Row entry={entry}/> }
    </ul>
    <p class="tally muted">
      "{@entries.sum(entry => entry.balls)} on the track, {session.yard.tray} in the tray"
    </p>
  </aside>
}

view Row(entry: Entry) {
  <li
    on.pointerenter={resting_mouse.enter(event, [entry.lowest_place])}
    on.pointerleave={resting_mouse.leave(event)}
    class.lit={highlight.focus.rings.any(place => entry.places.has(place))}
  >
    <Outline layout={session.layout} places={entry.places}/>
    <div>
      <div class="lengths">
        for k, length in entry.lengths key k { <Chip length={length}/> }
      </div>
      <small class="muted">
        "{entry.balls.with_noun("ball", "balls")} in {entry.places.size} boxes"
      </small>
    </div>
  </li>
}

view Chip(length: Int) {
  hex = palette.run_hex(length)

  <span
    class="run"
    class.long={palette.is_long(length)}
    style.background-color="rgb({hex >> 16} {(hex >> 8) & 255} {hex & 255})"
  >
    {length}
  </span>
}

// A small map of the layout, with one ring picked out.
view Outline(layout: Layout, places: List<Int>) {
  (low, high) = layout.bounds()
  size = high - low

  <svg viewBox="{low.x - 2} {low.y - 2} {size.x + 4} {size.y + 4}" aria-hidden="true">
    for wheel in layout.wheels key wheel.first_place {
      <circle cx={F64(wheel.center.x)} cy={F64(wheel.center.y)} r={F64(wheel.radius)}/>
    }
    <polygon points={corners(layout, places)}/>
  </svg>
}

fn corners(layout: Layout, places: [Int]) -> Text {
  straight = layout.switches.map(_ => F32(0))
  places
    .map(place => layout.point(place, 0.5, straight))
    .map(point => "{F64(point.x).to_fixed(1)},{F64(point.y).to_fixed(1)}")
    .join(" ")
}
