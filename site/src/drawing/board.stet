// The frame round a large drawing, which can be zoomed and panned.
import extra/zoomable { Zoomable }
import ../rules/wall { Wall }
import ./room { BareWall, Scales, view_box, view_of }

// Where on the wall a pointer is, given an event that the Board's own handler heard.
pub fn point_of(event: PointerEvent, wall: Wall) -> (Int, Int) {
  shown = view_of(wall)
  x = F64(shown.left) + event.x / event.width * F64(shown.width())
  y = F64(shown.top) - event.y / event.height * F64(shown.height())
  (
    x.floor().to_int_clamped(shown.left, shown.right),
    y.floor().to_int_clamped(shown.bottom, shown.top),
  )
}

pub view Board(wall: Wall, label: Str, children: view(), ...svg) {
  shown = view_of(wall)
  <div class="board" style.--aspect="{F64(shown.width()) / F64(shown.height())}">
    <Zoomable label={label} most={6.0}>
      <svg id="board" viewBox={view_box(shown)} ...>
        <BareWall wall={wall}/>
        <Scales wall={wall}/>
        children()
      </svg>
    </Zoomable>
  </div>
}
