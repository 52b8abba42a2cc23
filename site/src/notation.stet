// A world as text: three headings, and then a line of 0s and 1s for each ring.
import unicode
import ./rules/ring { Cell, balls_in, boxes_in, can_be_ring }
import ./rules/carrier { count_balls, is_under_half }
import ./rules/yard { Yard, supply }
import ./scenes { Scene, Sizes, fewest_boxes, most_boxes, most_wheels }
import ./switches
import ./world { Snapshot, most_laps }

// Why a text can't be loaded. Lines count from 1, and blank ones count too.
pub data Problem { reason: Text, line: Int? = none }

pub fn Problem.explain(self) -> Text {
  if @line is some(line) { "Line {line}: {@reason}" } else { @reason }
}

type Heading = layout | thrown | lap

// What follows a heading's colon.
data Entry { line: Int, words: List<Text> }

// A ring's line.
data Row { line: Int, boxes: List<Bool> }

pub fn write(snapshot: Snapshot) -> Text {
  (scene, yard) = (snapshot.scene, snapshot.yard)
  layout = if scene is :own(sizes) { spaced(sizes) } else { "{scene.title()}" }
  numbers = switches.thrown_in(yard, scene.layout()).map(number => number + 1)
  thrown = if numbers.is_empty() { "none" } else { spaced(numbers) }
  rows = yard.in_order().map(cells => digits_of(boxes_in(cells)))
  "layout: {layout}\nthrown: {thrown}\nlap: {snapshot.laps}\n{rows.join("\n")}"
}

fn spaced(numbers: [Int]) -> Text { numbers.map(number => "{number}").join(" ") }

fn digits_of(boxes: [Bool]) -> Text {
  claim boxes_written(result) == boxes

  var digits = ""
  for has_ball in boxes {
    digits.push(if has_ball { '1' } else { '0' })
  }

  digits
}

pub fn parse(text: Str) -> Snapshot {
  // Each line is a ring, box for box. The yard's own claims then account for every ball.
  claim if succeeds {
    result.yard.rings.map(ring => boxes_in(ring.cells)) == rings_written(text.lines())
  }

  // The limit is spelled out, so that a slip in `most_laps` can't change the claim too.
  claim if succeeds { 0 <= result.laps <= 1_000_000_000_000 }

  (entries, rows) = split_up(text)
  if rows.is_empty() {
    fail Problem { reason: "There's no ring. Write a line of 0s and 1s for each one." }
  }

  scene = if entries.get(:layout) is some(entry) { scene_in(entry) } else { wheels_for(rows) }
  layout = scene.layout()
  thrown = if entries.get(:thrown) is some(entry) {
    switches_in(entry, layout.switches.size)
  } else {
    []
  }

  laps = if entries.get(:lap) is some(entry) { laps_in(entry) } else { 0 }
  Snapshot { scene, yard: fill(switches.empty_yard(layout, thrown).in_order(), rows), laps }
}

// The boxes of each line that has any, and isn't a heading.
spec fn rings_written(lines: [Str]) -> [[Bool]] {
  lines
    .filter(line => not line.has(':') and not boxes_written(line).is_empty())
    .map(line => boxes_written(line))
}

spec fn boxes_written(line: Str) -> [Bool] {
  line.bytes.filter(c => c == '0' or c == '1' or c == '.').map(c => c == '1')
}

fn split_up(text: Str) -> (Map<Heading, Entry>, List<Row>) {
  claim if succeeds {
    result.1.map(row => row.boxes) == rings_written(text.lines())
  }

  var entries = Map<Heading, Entry>(), rows = List<Row>()
  for index, written in text.lines() {
    invariant rows.map(row => row.boxes) == rings_written(text.lines()[..index])

    line = index + 1
    (name, some(rest)) = written.cut(':') else {
      boxes = boxes_of(written, line)
      if not boxes.is_empty() { rows.push(Row { line, boxes }) }
      continue
    }

    heading = Heading.from_name(words_in(name).join(" "))
      else fail Problem { line, reason: "The only headings are layout, thrown and lap." }
    if entries.has(heading) {
      fail Problem { line, reason: "The heading \"{heading.name}\" is given twice." }
    }

    if not rows.is_empty() {
      fail Problem { line, reason: "Headings come before the rings." }
    }

    entries[heading] = Entry { line, words: words_in(rest) }
  }

  (entries, rows)
}

// A pattern that's copied from a book may be set with thin spaces, or ones that don't break.
fn is_space(c: Char) -> Bool { unicode.trim("{c}").is_empty() }

fn words_in(written: Str) -> List<Text> {
  var plain = ""
  for c in written.chars {
    plain.push_char(if is_space(c) { ' ' } else { c.lower_ascii() })
  }

  plain.words().list().map(word => copy word)
}

fn boxes_of(written: Str, line: Int) -> List<Bool> {
  claim if succeeds { result == boxes_written(written) }

  for c in written.chars {
    if c is not '1' | '0' | '.' and not is_space(c) {
      fail Problem {
        line,
        reason: "\"{c}\" isn't a box. Write 1 for a ball, and 0 or a dot for an empty box.",
      }
    }
  }

  var boxes = List<Bool>()
  for c in written.bytes {
    if c is '1' | '0' | '.' { boxes.push(c == '1') }
  }

  boxes
}

fn scene_in(entry: Entry) -> Scene {
  name = entry.words.join(" ")
  if scenes.presets.first_where(scene => scene.title().lower_ascii() == name) is some(scene) {
    return scene
  }

  if name.is_empty() or not name.bytes.all(c => c.is_digit() or c == ' ') {
    titles = scenes.presets.map(scene => scene.title()).join(", ")
    fail Problem {
      line: entry.line,
      reason: "There's no such layout. Write your wheels' sizes, or one of {titles}.",
    }
  }

  beyond = Problem { line: entry.line, reason: limits_for(entry.words.size) }
  var sizes = List<Int>()
  for word in entry.words { sizes.push(word.to_int() else fail beyond) }
  :own(Sizes.of(sizes) else fail beyond)
}

fn wheels_for(rows: [Row]) -> Scene {
  if Sizes.of(rows.map(row => Int(row.boxes.size))) is some(sizes) { return :own(sizes) }
  odd_one: read Row? =
    rows.first_where(row => not (fewest_boxes(rows.size) <= row.boxes.size <= most_boxes))
  fail Problem { line: odd_one?.line, reason: limits_for(rows.size) }
}

fn limits_for(wheels: Int) -> Text {
  if wheels == 1 {
    return "A lone wheel has {fewest_boxes(1)} to {most_boxes} boxes."
  }

  "A row has 2 to {most_wheels} wheels, with at least {fewest_boxes(wheels)} boxes each and at most {most_boxes} in all."
}

// The text counts switches from 1, and the result from 0.
fn switches_in(entry: Entry, count: Int) -> List<Int> {
  line = entry.line
  if entry.words == ["none"] { return [] }
  if entry.words.is_empty() {
    fail Problem { line, reason: "Write the thrown switches' numbers, or none." }
  }

  var thrown = List<Int>()
  for word in entry.words {
    number = number_in(word, 1, count) else fail Problem {
      line,
      reason: "There's no switch \"{word.first_chars(20)}\". This layout has {count.with_noun("switch", "switches")}.",
    }

    if thrown.has(number - 1) {
      fail Problem { line, reason: "Switch {number} is given twice." }
    }

    thrown.push(number - 1)
  }

  thrown
}

fn laps_in(entry: Entry) -> Int {
  number_in(entry.words.join(" "), 0, most_laps) else fail Problem {
    line: entry.line,
    reason: "The lap has to be from 0 to {most_laps}, in digits alone.",
  }
}

fn number_in(word: Str, least: Int, most: Int) -> Int? {
  number = try Int.of(try word.parse_digits(10))
  if least <= number <= most { number } else { none }
}

// Puts each row's balls on its ring of the track.
fn fill(track: [List<Cell>], rows: [Row]) -> Yard {
  claim succeeds == can_fill(track, rows)
  claim if succeeds {
    result.rings.map(ring => boxes_in(ring.cells)) == rows.map(row => row.boxes)
  }

  claim if succeeds { has_places(result.rings.map(ring => ring.cells), track) }

  if rows.size != track.size {
    fail Problem {
      line: rows.get(track.size)?.line,
      reason: "With these switches the track has {track.size.with_noun("ring", "rings")}, but the text has {rows.size.with_noun("ring's line", "rings' lines")}.",
    }
  }

  var rings = List<List<Cell>>()
  for number, row in rows {
    invariant rings.map(filled => boxes_in(filled)) == rows[..number].map(done => done.boxes)
    invariant has_places(rings, track[..number])
    invariant rings.sum(filled => balls_in(filled))
      == rows[..number].sum(done => count_balls(done.boxes))

    (line, boxes, cells) = (row.line, row.boxes, track[number])
    if boxes.size != cells.size {
      fail Problem {
        line,
        reason: "This ring has {cells.size} boxes, but its line has {boxes.size}.",
      }
    }

    if not is_under_half(boxes) {
      fail Problem {
        line,
        reason: "That's {count_balls(boxes)} balls in {boxes.size} boxes. A ring has to stay under half full.",
      }
    }

    rings.push(List.filled_by(cells.size, at => Cell {
      place: cells[at].place,
      has_ball: boxes[at],
    }))
  }

  balls = rows.sum(row => count_balls(row.boxes))
  if balls > supply {
    fail Problem { reason: "That's {balls} balls, and there are only {supply}." }
  }

  Yard.of(rings)
}

// The 200 is spelled out, so that a slip in `supply` can't change this too.
spec fn can_fill(track: [List<Cell>], rows: [Row]) -> Bool {
  rows.size == track.size
    and (every number, row in rows {
      row.boxes.size == track[number].size and 2 * count_balls(row.boxes) < row.boxes.size
    })
    and rows.sum(row => count_balls(row.boxes)) <= 200
}

spec fn has_places(rings: [List<Cell>], track: [List<Cell>]) -> Bool {
  rings.size == track.size and every number, cells in rings {
    cells.size == track[number].size
      and every at, cell in cells { cell.place == track[number][at].place }
  }
}

// The lines that are written for a yard are never refused on its own track, and put each ball back
// in its box.
pub proof fn lines_load_back(yard: Yard, track: [List<Cell>], rows: [Row]) {
  require has_places(yard.in_order(), track)
  require rows.map(row => row.boxes) == yard.in_order().map(cells => boxes_in(cells))
  claim can_fill(track, rows)
  claim if fill(track, rows) returns loaded {
    loaded.rings.map(ring => ring.cells) == yard.in_order()
  }

  rings = yard.in_order()
  prove every number, row in rows { row.boxes == boxes_in(rings[number]) }
  prove rows.map(row => count_balls(row.boxes)) == rings.map(cells => balls_in(cells))
  if fill(track, rows) returns loaded {
    prove every number, ring in loaded.rings { boxes_in(ring.cells) == boxes_in(rings[number]) }
    prove every number, ring in loaded.rings { ring.cells == rings[number] }
  }
}
