// What the pointer is doing on the drawing of the wall.
import ../document
import ../drawing/board { dragged_to, has_left, point_of }
import ../drawing/room { ground_depth, lettering }
import ../rules/project { Project }
import ../rules/rect { Point }
import ../rules/sketch { Handle }
import ../rules/wall { Item, Kind, Wall }
import ../screens
import ./editor

type Deed = draw(Kind) | move(Item) | resize(Item, Handle)
type Stroke { press: PointerEvent, from: Point, deed: Deed, is_drag: Bool = false }

var stroke: Stroke? = none

// With no tool, the pointer selects and moves things.
pub var tool: Kind? = none

pub fn choose(kind: Kind?) {
  @tool = kind
  if kind is not none { editor.select(none) }
}

// A stroke can't go on once what it began from has changed, as at an Undo.
task drop_stale_stroke {
  restart on document.settled, screens.current

  cancel()
}

fn deed_at(point: Point, wall: Wall) -> Deed? {
  if @tool is some(kind) { return Deed.draw(kind) }
  if editor.selected is some(item)
      and sketch.handle_near(item, point, lettering(wall)) is some(handle) {
    return Deed.resize(item, handle)
  }

  Deed.move(try sketch.item_at(wall, point, ground_depth(wall)))
}

fn is_typing() -> Bool {
  not Window.find("input:focus:not([type=checkbox])", "id").is_empty()
}

// A mouse leaves a field before its press is heard, but a finger doesn't. So the selection has to
// wait, or the field would be removed along with what's been typed in it.
action leave_field_for(point: Point) {
  restart if running

  wall = document.settled.wall
  touched = sketch.item_at(wall, point, ground_depth(wall))?.id
  Window.focus("frame")
  await next_draw()
  editor.select(touched)
}

pub fn press(event: PointerEvent) {
  // A second finger means a pinch.
  if @stroke is not none { return cancel() }
  if event.button != 0 { return }

  from = point_of(event, document.settled.wall)
  if (event.touch or event.pen) and is_typing() { return leave_field_for(from) }

  deed = deed_at(from, document.settled.wall) else return editor.select(none)

  // This keeps the drawing from being panned.
  event.stop_propagation()
  if deed is :move(item) { editor.select(item.id) }
  @stroke = Stroke { press: event, from, deed }
}

fn outcome(held: Stroke, event: PointerEvent, wall: Wall) -> Wall {
  to = dragged_to(held.press, event, wall)
  item = match held.deed {
    :move(moved) => return sketch.dragged(wall, moved, held.from, to)
    :resize(resized, handle) => sketch.resized(wall, resized, handle, held.from, to)
    :draw(kind) if held.is_drag => sketch.drawn(wall, kind, held.from, to)
    :draw(kind) => sketch.placed(wall, kind, held.from)
  }

  sketch.with_item(wall, item) else panic("what's drawn is kept inside the wall")
}

pub fn move(event: PointerEvent) {
  held = @stroke else return
  if event.id != held.press.id or not (held.is_drag or has_left(held.press, event)) { return }

  wall = document.settled.wall
  dragging = Stroke { ..held, is_drag: true }
  @stroke = dragging
  if held.deed is :draw(_) { editor.select(wall.unused_id()) }
  document.show_preview(Project { ..document.settled, wall: outcome(dragging, event, wall) })
}

pub fn release(event: PointerEvent) {
  held = @stroke else return
  if event.id != held.press.id { return }
  cancel()

  wall = copy document.settled.wall
  if held.deed is :draw(_) {
    editor.select(wall.unused_id())
    @tool = none
  } else if not held.is_drag {
    return
  }

  editor.keep(outcome(held, event, wall))
}

pub fn cancel() {
  if @stroke.take() is not none { document.end_preview() }
}

// Escape lets go of one thing at a time.
pub fn let_go() {
  if @stroke is not none {
    cancel()
  } else if @tool is not none {
    @tool = none
  } else {
    editor.select(none)
  }
}
