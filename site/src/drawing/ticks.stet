// The small mark on a scene that's already painted.
import ../rules/wall { Wall }
import ./room { lettering }

// Each is in its scene's top left corner, or over the middle of one that's too small for that.
pub view Ticks(wall: Wall, scale: Int = 1) {
  side = lettering(wall) * 2 * scale

  for scene in wall.all(:scene) {
    if not scene.is_painted { continue }
    x = min(scene.area.left + side * 2 / 3, scene.area.middle_x())
    y = max(scene.area.top - side * 2 / 3, scene.area.middle_y())
    <g transform="translate({x - side / 2} {-y - side / 2}) scale({F64(side) / 24.0})"><Tick/></g>
  }
}

// It's drawn in a square of 24, as a diamond, so that it isn't taken for a face's badge or a
// control.
pub view Tick() {
  <g class="tick">
    <polygon points="12,0.5 23.5,12 12,23.5 0.5,12"/>
    <path d="M7.5 12.5L10.8 15.5L16 9"/>
  </g>
}
