// What the pointer is doing on the plan's drawing.
import ../document
import ../drawing/board { dragged_to, has_left, point_of }
import ../focus
import ../rules/handling { clicked, dragged, is_on_tower }
import ../rules/rect { Point }
import ../rules/setup { Setup, fault_in }
import ../rules/tower { Tower }
import ../screens
import ./towers

// `wish` is what the drag asks for. It's none until the press has become one.
type Grip { press: PointerEvent, from: Point, setup: Setup, wish: Tower? = none }

var grip: Grip? = none

pub var hover: Point? = none
pub live wish = @grip?.wish

pub live fault = if @wish is some(tower) {
  fault_in(tower, document.settled.wall, document.settled.kit)
} else {
  none
}

// A drag can't go on once what it began from has changed, as at an Undo.
task drop_stale_grip {
  restart on document.settled, screens.current

  cancel()
}

pub fn press(event: PointerEvent) {
  // A second finger means a pinch.
  if @grip is not none { return cancel() }

  setup = focus.setup else return
  from = point_of(event, document.project.wall)
  if event.button != 0 or not is_on_tower(setup, from) { return }

  // This keeps the drawing from being panned.
  event.stop_propagation()
  @grip = Grip { press: event, from, setup }
}

pub fn move(event: PointerEvent) {
  wall = document.settled.wall
  @hover = point_of(event, wall)
  held = @grip else return
  if event.id != held.press.id or (held.wish is none and not has_left(held.press, event)) { return }

  tower = dragged(held.setup, held.from, dragged_to(held.press, event, wall), wall.width)
  @grip = Grip { ..held, wish: tower }
  if @fault is none {
    var shown = copy document.settled
    shown.replace_tower(tower)
    document.show_preview(shown)
  }
}

pub fn release(event: PointerEvent) {
  held = @grip else return
  if event.id != held.press.id { return }
  cancel()
  towers.rebuild(held.wish else clicked(held.setup, held.from))
}

pub fn leave() { @hover = none }

pub fn cancel() {
  if @grip.take() is not none { document.end_preview() }
}
