// The frame round a large drawing, which can be zoomed and panned.
import extra/zoomable { Zoomable }
import ../rules/rect { Point }
import ../rules/wall { Wall }
import ./room { BareWall, Scales, view_box, view_of }

// Where on the wall a pointer is, given an event that the Board's own handler heard. For a drag,
// use `dragged_to`.
pub fn point_of(event: PointerEvent, wall: Wall) -> Point {
  shown = view_of(wall)
  x = F64(shown.left) + event.x / event.width * F64(shown.width())
  y = F64(shown.top) - event.y / event.height * F64(shown.height())
  Point {
    x: x.round().to_int_clamped(shown.left, shown.right),
    y: y.round().to_int_clamped(shown.bottom, shown.top),
  }
}

// Where on the wall a press has been dragged to. It goes by how far the pointer has moved in the
// window, since the drawing itself may have moved or shrunk since the press.
pub fn dragged_to(press: PointerEvent, event: PointerEvent, wall: Wall) -> Point {
  (from, shown) = (point_of(press, wall), view_of(wall))
  across = (event.client_x - press.client_x) / press.width * F64(shown.width())
  up = (press.client_y - event.client_y) / press.height * F64(shown.height())
  Point {
    x: from.x + across.round().to_int_clamped(-shown.width(), shown.width()),
    y: from.y + up.round().to_int_clamped(-shown.height(), shown.height()),
  }
}

// A press is only a drag once it has gone a few pixels, since no hand is quite still.
pub fn has_left(press: PointerEvent, event: PointerEvent) -> Bool {
  (event.client_x - press.client_x).abs() + (event.client_y - press.client_y).abs() > 5.0
}

pub view Board(wall: Wall, label: Str, caption: view(), children: view(), ...svg) {
  shown = view_of(wall)
  <div
    id="frame"
    tabindex="-1"
    class="board light"
    style.--aspect="{F64(shown.width()) / F64(shown.height())}"
  >
    <Zoomable label={label} most={6.0}>
      <svg id="board" viewBox={view_box(shown)} ...>
        <BareWall wall={wall}/>
        <Scales wall={wall}/>
        children()
      </svg>
    </Zoomable>
    <p class="caption">caption()</p>
  </div>
}
