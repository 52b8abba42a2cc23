import random
import ./test_helpers/places { connections_in, places_of_balls }
import ./test_helpers/random_tracks { random_snapshot }
import ./test_helpers/texts { lines, one_ring, ones, two_wheels, with_slashes, zeros }
import ./world { World }

fn rewritten(text: Str) -> Text { with_slashes(write(parse(lines(text)))) }

fn complaint(text: Str) -> Text {
  _ = parse(lines(text)) catch problem { return problem.explain() }
  "It loads."
}

expect write(World(:overtaking).snapshot()) == lines(one_ring)

test "a ring of thirteen comes back to where it began at lap 117, and no sooner" {
  var world = World.at(parse("11.11 .... ...."))
  expect world.yard.rings.map(ring => ring.lengths) == [[3, 1]] and world.yard.tray == 196
  var seen = List<Text>()
  for _ in 0..=117 {
    seen.push(write(world.snapshot()))
    world.run(1)
  }

  expect seen[1] == lines("layout: 13 / thrown: none / lap: 1 / 0010011100000")
  expect seen[3].ends_with("\n1000100000011")
  expect seen[1..].find_where(text => text.ends_with("\n1101100000000")) == 116
}

test "a line follows the carrier through each thrown switch" {
  var world = World.at(parse(lines("111000000000 / 1000001100000")))
  world.make(:throw(0))
  expect write(world.snapshot()) == lines(two_wheels)

  // From the first wheel it goes half round the second, all round the third, and on home.
  joined =
    parse(lines("layout: 12 13 15 / thrown: 1 2 / {zeros(12)}1{zeros(6)}1{zeros(14)}1{zeros(5)}"))
  expect places_of_balls(joined.yard) == [12, 12 + 6, 25 + 7]
}

test "dots, capitals, blank lines, spaces and the headings' order don't matter" {
  expect rewritten(
    " / LAP :0 /  / Thrown:\t1 \r / layout:  12   13 / 111. .... ....\u{a0}11\u{2009}00000100000 / "
  ) == two_wheels
  expect rewritten("layout: FIGURE  of eight / {zeros(72)} / {zeros(56)}")
    == "layout: Figure of eight / thrown: none / lap: 0 / {zeros(72)} / {zeros(56)}"
  expect rewritten("thrown: 2 1 / layout: 12 12 12 / {zeros(36)}").contains("thrown: 1 2")
  expect rewritten("thrown: NONE / lap: 007 / 100") == "layout: 3 / thrown: none / lap: 7 / 100"
}

test "each limit itself loads" {
  expect parse("{ones(200)}{zeros(400)}").yard.tray == 0
  expect parse(lines("lap: 1000000000000 / 100")).laps == 1_000_000_000_000
  expect parse("{zeros(75)}\n".repeat(8)).scene == :own(List.filled(8, 75))
  expect parse(lines("{ones(5)}{zeros(7)} / {zeros(588)}")).scene == :own([12, 588])
}

test "a text that's refused is told what's wrong, and on which line" {
  lone = "A lone wheel has 3 to 600 boxes."
  row = "A row has 2 to 8 wheels, with at least 12 boxes each and at most 600 in all."
  lap = "Line 1: The lap has to be from 0 to 1000000000000"
  cases: List<(Text, Text)> = [
    ("", "There's no ring."),
    ("layout: One ring", "There's no ring."),
    ("lap: 2 / 10x00", "Line 2: \"x\" isn't a box."),
    (" /  / 10é00", "Line 3: \"é\" isn't a box."),
    ("laps: 2 / 100", "Line 1: The only headings are"),
    ("lap: 2 / LAP: 2 / 100", "Line 2: The heading \"lap\" is given twice."),
    ("100 / lap: 2", "Line 2: Headings come before the rings."),
    ("layout: My own / 100", "Line 1: There's no such layout."),
    ("layout: / 100", "Line 1: There's no such layout."),
    ("layout: -3 / 100", "Line 1: There's no such layout."),
    ("00", "Line 1: {lone}"),
    (zeros(601), "Line 1: {lone}"),
    ("layout: {"9".repeat(30)} / 100", "Line 1: {lone}"),
    ("10000 / 10000", "Line 1: {row}"),
    ("{zeros(12)} / {zeros(11)}", "Line 2: {row}"),
    ("{zeros(300)} / {zeros(301)}", row),
    ("{zeros(12)} / ".repeat(9), row),
    ("lap: 0 / layout: 12 11 / 100", "Line 2: {row}"),
    ("layout: Figure of eight / thrown: 2 / {zeros(128)}", "Line 2: There's no switch \"2\"."),
    ("layout: 12 12 / thrown: 0 / {zeros(24)}", "Line 2: There's no switch \"0\"."),
    ("layout: 12 12 / thrown: 1 none / {zeros(24)}", "Line 2: There's no switch \"none\"."),
    ("layout: 12 12 / thrown: 1 01 / {zeros(24)}", "Line 2: Switch 1 is given twice."),
    ("thrown: / 100", "Line 1: Write the thrown switches' numbers"),
    ("lap: -1 / 100", lap),
    ("lap: 1000000000001 / 100", lap),
    ("lap: {"9".repeat(19)} / 100", lap),
    ("lap: 1 2 / 100", lap),
    ("lap: / 100", lap),
    ("layout: One ring / {zeros(59)}", "Line 2: This ring has 60 boxes, but its line has 59."),
    ("layout: 12 13 / {zeros(13)} / {zeros(12)}", "Line 2: This ring has 12 boxes"),
    ("layout: 12 13 / {zeros(25)}", "With these switches the track has 2 rings, but"),
    ("thrown: 1 / {zeros(12)} / {zeros(13)}", "Line 3: With these switches the track has 1 ring,"),
    ("1100", "Line 1: That's 2 balls in 4 boxes."),
    ("{zeros(20)} / {ones(6)}{zeros(6)}", "Line 2: That's 6 balls in 12 boxes."),
    ("{ones(201)}{zeros(399)}", "That's 201 balls, and there are only 200."),
    ("{ones(101)}{zeros(199)} / {ones(100)}{zeros(200)}", "That's 201 balls"),
  ]

  for (text, reason) in cases { expect complaint(text).first_bytes(reason.size) == reason }
}

test "whatever is written loads back ball for ball and switch for switch" (seed: u32) {
  set_time_limit(2m)
  var dice = random.new(seed)
  before = random_snapshot(edit dice)
  after = parse(write(before))
  expect (after.scene, after.laps, after.yard.tray) == (before.scene, before.laps, before.yard.tray)
  expect connections_in(after.yard) == connections_in(before.yard) and write(after) == write(before)
}

test "a damaged text is refused, or loads with a ball for each 1 in its rings' lines" (
  seed: u32,
  stray: Text,
) {
  set_time_limit(2m)
  var dice = random.new(seed)
  whole = write(random_snapshot(edit dice))
  strays: List<Text> = ["", "0", "1", "1", ".", " ", "\n", ":", stray]
  at = dice.below(whole.size)
  text = whole[..at] + strays[dice.below(strays.size)] + whole[at + dice.below(2)..]
  loaded = parse(text) catch problem {
    expect 1 <= (problem.line else 1) <= text.lines().size
    return
  }

  balls = text.lines().filter(line => not line.has(':')).sum(line => line.count("1"))
  expect loaded.yard.tray == 200 - balls and parse(write(loaded)) == loaded
}
