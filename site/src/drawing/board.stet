// The frame round a large drawing, which can be zoomed and panned.
import extra/zoomable { Zoomable }
import ../rules/rect { Point }
import ../rules/wall { Wall }
import ./room { BareWall, Scales, view_box, view_of }

// Where on the wall a pointer is, given an event that the Board's own handler heard.
pub fn point_of(event: PointerEvent, wall: Wall) -> Point {
  shown = view_of(wall)
  x = F64(shown.left) + event.x / event.width * F64(shown.width())
  y = F64(shown.top) - event.y / event.height * F64(shown.height())
  Point {
    x: x.round().to_int_clamped(shown.left, shown.right),
    y: y.round().to_int_clamped(shown.bottom, shown.top),
  }
}

// A press is only a drag once it has gone a few pixels, since no hand is quite still.
pub fn has_left(press: PointerEvent, event: PointerEvent) -> Bool {
  (event.client_x - press.client_x).abs() + (event.client_y - press.client_y).abs() > 5.0
}

pub view Board(wall: Wall, label: Str, caption: view(), children: view(), ...svg) {
  shown = view_of(wall)
  <div
    id="frame"
    tabindex="-1"
    class="board light"
    style.--aspect="{F64(shown.width()) / F64(shown.height())}"
  >
    <Zoomable label={label} most={6.0}>
      <svg id="board" viewBox={view_box(shown)} ...>
        <BareWall wall={wall}/>
        <Scales wall={wall}/>
        children()
      </svg>
    </Zoomable>
    <p class="caption">caption()</p>
  </div>
}
