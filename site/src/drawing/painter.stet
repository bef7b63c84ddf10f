// The painter, seen from behind, with his brush on a point of the wall.
import ../rules/reach { Painter }
import ../rules/rect { Point }

// He's drawn for a height of 170 with his feet at the origin, and is then scaled.
pub view PainterFigure(painter: Painter, feet: Point, brush: Point) {
  (hand_x, hand_y) =
    ((brush.x - feet.x) * 170 / painter.height, (feet.y - brush.y) * 170 / painter.height)
  is_crouching = brush.y - feet.y < painter.stoops_below()
  hip = if is_crouching { -24 } else { -84 }
  shoulder = hip - 56
  side = if hand_x < 0 { -1 } else { 1 }
  legs = if is_crouching { "M-8-26L-27-36L-13-6M8-26L27-36L13-6" } else { "M-8-84L-11-6M8-84L11-6" }
  (elbow_x, elbow_y) = ((side * 17 + hand_x) / 2 + side * 7, (shoulder + hand_y) / 2 + 12)
  (wrist_x, wrist_y) = (hand_x + (elbow_x - hand_x) / 3, hand_y + (elbow_y - hand_y) / 3)

  <g class="painter" transform="translate({feet.x} {-feet.y}) scale({F64(painter.height) / 170.0})">
    <Limb d={legs} width={13}/>
    <path class="skin" d="M-21 0q0-7 9-7t7 7zM21 0q0-7-9-7t-7 7z"/>
    <path class="brush" d="M{wrist_x} {wrist_y}L{hand_x} {hand_y}"/>
    <circle class="paint" cx={hand_x} cy={hand_y} r="3.5"/>
    <Limb d="M{side * 15} {shoulder + 6}L{elbow_x} {elbow_y}L{wrist_x} {wrist_y}" width={9}/>
    <circle class="skin" cx={wrist_x} cy={wrist_y} r="5"/>
    <Limb d="M{side * -15} {shoulder + 6}l{side * -11} 26l{side * 8} 14" width={9}/>
    <g transform="translate(0 {shoulder})">
      <rect class="skin" x="-4" y="-10" width="8" height="12"/>
      <path class="cloth" d="M-18 4Q0-6 18 4L21 70H-21Z"/>
      <path class="hem" d="M-19.5 61H19.5M-16 6L18 40"/>
      <ellipse class="skin" cy="-17" rx="10.5" ry="12"/>
      <ellipse class="hair" cx={-side} cy="-20" rx="11" ry="10"/>
    </g>
  </g>
}

view Limb(d: Text, width: Int) {
  <path class="limb-edge" d={d} stroke-width={width + 3}/>
  <path class="limb" d={d} stroke-width={width}/>
}
