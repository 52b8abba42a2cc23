// What the pointer does on the canvas. On a track it's a brush, and anywhere else it moves the
// view. Two fingers that come down together pinch, wherever they land.
import shading { Vec2, vec2 }
import extra/gestures { Pointers }
import ./brush { Brush }
import ./draw/carriers
import ./draw/trains
import ./highlight
import ./resting_mouse { is_mouse }
import ./session
import ./viewport

pub type Tool = paint | erase

// A hand that's following a bead is seldom still.
const slip_pixels = 5.0

// A drag that's painting or erasing. Its `number` makes its edits one step.
data Drag { number: Int, pointer_id: Int, has_ball: Bool, brush: Brush, stage: Stage }

type Stage =
  // A finger may be the first of a pinch, so it doesn't paint the place that it pressed until it's
  // lifted or moves to another box.
  | waiting(pressed: Int)
  // A mouse that has erased a bead in mid-lap is held at that pixel, until it does more than slip.
  | pinned(x: F64, y: F64)
  | under_way

pub var tool = Tool.paint
var drag: Drag? = none
var drags_begun = 0
var panning = Pointers.new()

// A place means nothing in another layout, so choosing one ends the drag. A finger on a knob that
// has gone might never be heard to lift, so the fingers are forgotten too.
task end_drag {
  restart on session.scene

  let_go()
  @panning = Pointers.new()
}

pub fn let_go() {
  @drag = none
  session.hold(false)
}

pub fn choose(chosen: Tool) { @tool = chosen }

// Shift or the right button borrows the other tool.
pub fn press(event: PointerEvent) {
  yield_to_pinch(event)
  if @drag is not none { return }
  under = if @panning.count() == 0 {
    brush.box_near(session.world, point_of(event), reach_of(event))
  } else {
    none
  }

  place = under else {
    @panning.press(event)
    return
  }

  has_ball = (@tool == :paint) != (event.shift or event.button == 2)
  landing = if has_ball { none } else { landing_of_bead(point_of(event), place) }
  pressed = landing else place
  stage: Stage = if event.touch {
    :waiting(pressed)
  } else if landing is not none and is_mouse(event) {
    :pinned(event.x, event.y)
  } else {
    :under_way
  }

  @drags_begun += 1
  begun = Drag {
    number: @drags_begun,
    pointer_id: event.id,
    has_ball,
    brush: Brush { place },
    stage,
  }

  @drag = begun
  session.hold(true)
  if event.touch { @panning.press(event) } else { paint(begun, pressed) }
}

// An edit waits for the end of the lap, so a bead's ball has to be erased from where it lands.
// It's none on bare track, and between laps.
fn landing_of_bead(point: Vec2, place: Int) -> Int? {
  world = session.world
  if world.phase == 0 { return none }
  drawn = if session.shows_carriers { carriers.beads_of(world) } else { trains.beads_of(world) }
  brush.bead_under(world, drawn, point, place)?.landing
}

// A knob's own button hears a click or a tap, but a finger there may also be part of a pinch.
// Its position is measured from the window's corner, as the others' are, and not from the button's.
pub fn press_knob(event: PointerEvent) {
  yield_to_pinch(event)
  if @drag is none and event.touch {
    @panning.press(PointerEvent { ..event, x: event.client_x, y: event.client_y })
  }
}

fn yield_to_pinch(event: PointerEvent) {
  if @drag?.stage is some(:waiting(_)) and event.touch { let_go() }
}

pub fn move(event: PointerEvent) {
  if resting_mouse.is_at_rest(event) { return }
  resting_mouse.drop_deferred()
  panned = @panning.move(event)
  if @drag is some(drag) {
    // There's no motion while a finger has only wobbled.
    is_wobble = drag.stage is :waiting(_) and panned is none
    if drag.pointer_id == event.id and not is_wobble { extend(drag, event) }
  } else if panned is some(motion) {
    viewport.follow(motion)
  } else {
    highlight.put_brush(brush.box_near(session.world, point_of(event), reach_of(event)))
  }
}

fn extend(take drag: Drag, event: PointerEvent) {
  if drag.stage is :pinned(x, y) {
    if (event.x - x).hypot(event.y - y) <= slip_pixels { return }
    drag.stage = :under_way
  }

  for place in drag.brush.move_to(session.world, point_of(event), reach_of(event)) {
    paint_if_waiting(drag)
    drag.stage = :under_way
    paint(drag, place)
  }

  highlight.put_brush(drag.brush.place)
  @drag = drag
}

fn paint_if_waiting(drag: Drag) {
  if drag.stage is :waiting(pressed) { paint(drag, pressed) }
}

fn paint(drag: Drag, place: Int) {
  session.request(:paint(place, drag.has_ball), drag: drag.number)
}

pub fn lift(event: PointerEvent) {
  if @drag is some(drag) and drag.pointer_id == event.id { paint_if_waiting(drag) }
  cancel(event)
}

pub fn cancel(event: PointerEvent) {
  @panning.cancel(event)
  if @drag?.pointer_id == event.id { let_go() }
}

pub fn turn_wheel(event: PointerEvent) {
  event.prevent_default()
  viewport.follow(gestures.wheel(event, always_zooms: true))
}

fn point_of(event: PointerEvent) -> Vec2 {
  viewport.camera.to_map(vec2(F32(event.x), F32(event.y)))
}

// How far from a box the pointer may be, in boxes. A finger gets more room than a mouse.
fn reach_of(event: PointerEvent) -> F32 {
  pixels: F32 = if event.touch { 16 } else { 8 }
  max(1.1, pixels / viewport.camera.scale)
}
