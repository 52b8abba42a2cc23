// Random sessions on the page, beside a plain model of what the person has had.
import random { Rng }
import test_tabs { BrowserTab, wait }
import ./edits { Edit }
import ./scenes { Scene }
import ./test_helpers/browser_tabs { open_page, reload }
import ./test_helpers/panels { summary }
import ./test_helpers/pixels { balls_shown }
import ./test_helpers/places { places_of_balls }
import ./test_helpers/pointing { drag_over, point_at_box }
import ./test_helpers/text_dialog { enter, load_text }
import ./world { Snapshot, World }

data Sight { scene: Scene, world: World }

// The first `done` steps are in force. Each of the others has the sight that it was undone from.
data Model { now: Sight, steps: List<Step> = [], done: Int = 0 }
data Step { before: Sight, undone_from: Sight? = none }

fn Model.go_to(edit self, take next: Sight) {
  if next.world.snapshot() == @now.world.snapshot() { return }
  @steps.truncate(@done)
  @steps.push(Step { before: @now })
  @done += 1
  @now = next
}

fn Model.make(edit self, changes: [Edit]) {
  var next = @now
  for change in changes {
    _ = next.world.make(change) catch _ {}
  }

  next.world.animate(1)
  @go_to(next)
}

fn Model.undo(edit self) {
  if @done == 0 { return }
  @done -= 1
  @steps[@done].undone_from = @now
  @now = @steps[@done].before
}

fn Model.redo(edit self) {
  if @done == @steps.size { return }
  @now = @steps[@done].undone_from else panic("it was undone")
  @done += 1
}

fn Sight.summary(self) -> Text {
  yard = @world.yard
  rows = yard.rings.sorted_by(ring => ring.lowest_place()).map(ring => {
    lengths = ring.lengths.map(length => "{length} ").join("")
    "{lengths}{ring.lengths.sum().with_noun("ball", "balls")} in {ring.cells.size} boxes"
  })

  tally = "{200 - yard.tray} on the track, {yard.tray} in the tray"
  "{@scene.name} | {rows.join(" | ")} | {tally} | Lap {@world.laps}"
}

// Does one thing to both.
fn wander(tab: BrowserTab, edit model: Model, edit dice: Rng) {
  world = copy model.now.world
  (first, has_ball) = (dice.between(5, 50), dice.chance(0.6))
  tab.press(if has_ball { "b" } else { "e" })
  match dice.below(20) {
    0 | 1 => {
      drag_over(tab, world, first, first + 5)
      model.make(List.filled_by(6, k => Edit.paint(first + k, has_ball)))
    }
    2 => {
      point_at_box(tab, world, first)
      tab.press("k")
      model.make([:paint(first, has_ball)])
    }
    3 if model.now.scene == :eight => {
      tab.click("Switch 1")
      model.make([:throw(0)])
    }
    3 | 4 => {
      scene = if model.now.scene == :eight { Scene.overtaking } else { :eight }
      tab.type("Layout", scene.title())
      model.go_to(Sight { scene, world: World(scene) })
    }
    5 => {
      tab.press("x")
      model.make([:clear])
    }
    6 | 7 => {
      tab.press("n")
      wait(100ms)
      model.now.world.run(1)
    }
    8..=10 => {
      tab.press("z")
      model.undo()
    }
    11 => {
      reload(tab)
      tab.type("Speed", "16")
      model = Model { now: model.now }
    }
    12 => {
      load_text(tab, "lap: {first} / {"0".repeat(first)}11{".".repeat(62 - first)}")
      var loaded = World(:own([64]))
      for place in [first, first + 1] { loaded.make(:paint(place, true)) }
      loaded.restore(Snapshot { ..loaded.snapshot(), laps: first })
      model.go_to(Sight { scene: loaded.scene, world: loaded })
    }
    // Neither a refusal nor the world's own text changes anything.
    13 => {
      tab.press("t")
      written = tab.value("Track")
      for text in ["{written}1", written] {
        enter(tab, text)
        tab.click("Load")
      }
    }
    14 | 15 => {
      tab.press("u")
      model.make([:straighten])
    }
    else => {
      tab.press("y")
      model.redo()
    }
  }

  wait(50ms)
}

test "whatever is done, loaded, undone, redone or reloaded, the page shows what the person had"
    with test_tabs {
  set_time_limit(20m)
  tab = open_page()
  tab.click("Pause")
  tab.type("Speed", "16")
  wait(100ms)
  var model = Model { now: Sight { scene: :junction, world: World(:junction) } }
  model.now.world.run(1)
  tab.type("Layout", Scene.eight.title())
  model.go_to(Sight { scene: :eight, world: World(:eight) })
  wait(50ms)

  var dice = random.new(1)
  for _ in 0..100 {
    wander(tab, edit model, edit dice)
    expect summary(tab) == model.now.summary()
    expect tab.is_enabled("Undo") == (model.done > 0)
    expect tab.is_enabled("Redo") == (model.done < model.steps.size)
  }

  expect balls_shown(tab, model.now.world) == places_of_balls(model.now.world.yard)
}
