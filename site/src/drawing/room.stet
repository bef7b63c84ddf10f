// The bare wall with its scales, and what stands on the floor.
import ../rules/rect { Rect }
import ../rules/wall { Item, Wall }
import ./shapes { Block }

// Lettering grows with the wall, so that it's about the same size on the screen.
pub fn lettering(wall: Wall) -> Int { max(wall.width, wall.height * 3 / 2) / 64 + 1 }

pub fn ground_depth(wall: Wall) -> Int { lettering(wall) * 3 / 2 }

// The part of the plane that a drawing shows, which has margins for the scales.
pub fn view_of(wall: Wall) -> Rect {
  unit = lettering(wall)
  Rect { left: -3 * unit, bottom: -7 * unit / 2, right: wall.width + unit, top: wall.height + unit }
}

pub fn view_box(shown: Rect) -> Text {
  "{shown.left} {-shown.top} {shown.width()} {shown.height()}"
}

pub view BareWall(wall: Wall) {
  <Block area={wall.bounds()} class="plaster"/>
  <Block
    area={Rect { left: 0, bottom: -ground_depth(wall), right: wall.width, top: 0 }}
    class="ground"
  />
}

pub view Scales(wall: Wall) {
  unit = lettering(wall)

  <g class="scales" font-size={unit * 7 / 8} aria-hidden="true">
    for y in 0..=wall.height by 100 {
      <path d="M{-unit / 2} {-y}H0"/>
      <text x={-unit * 3 / 4} y={-y + unit / 3} text-anchor="end">"{y / 100}"</text>
    }
    for x in 0..=wall.width by 100 {
      <path d="M{x} {ground_depth(wall)}v{unit / 2}"/>
      <text x={x} y={unit * 3} text-anchor="middle">
        if x == 0 { "0 m" } else { "{x / 100}" }
      </text>
    }
  </g>
}

pub view Furnishings(wall: Wall) {
  for item in wall.all(:fixture) { <Fixture item={item}/> }
  for item in wall.all(:step).sorted_by(step => -step.area.top) {
    <Block area={item.area} class="step"/>
  }
  for item in wall.all(:off_limits) { <Forbidden item={item} wall={wall}/> }
}

view Forbidden(item: Item, wall: Wall) {
  (unit, depth) = (lettering(wall), ground_depth(wall))

  <g class="forbidden">
    <Block area={Rect { ..item.area, bottom: -depth, top: 0 }}/>
    for x in item.area.left..item.area.right - unit / 2 by unit {
      <path d="M{x} {depth}L{min(x + unit, item.area.right)} 0"/>
    }
  </g>
}

// Each is drawn in a square of 100, and stretched to fit.
view Fixture(item: Item) {
  area = item.area

  <g
    class="fixture"
    transform="translate({area.left} {-area.top}) scale({F64(area.width()) / 100.0} {F64(area.height()) / 100.0})"
  >
    match item.motif {
      :door => {
        <rect width="100" height="100" fill="#6b4226"/>
        <path d="M10 100V20Q10 5 50 5T90 20V100Z" fill="#8f1f2b"/>
        <path d="M24 100V10M37 100V7M50 100V52M63 100V7M76 100V10" fill="none" opacity="0.35"/>
        <path d="M46 22H54V29H68V33H54V48H46V33H32V29H46Z" fill="#f0b42c"/>
      }
      :drum => {
        <path d="M6 6C-8 40 10 80 26 100H74C90 80 108 40 94 6Z" fill="#b92d1e"/>
        <path d="M6 8L30 100L34 10L50 100L66 10L70 100L94 8" fill="none" stroke="#fbf4e2"/>
        <ellipse cx="50" cy="7" rx="45" ry="7" fill="#f3e2b8"/>
      }
      else => {
        <rect width="100" height="100" fill="#8a5a33"/>
        <rect x="12" y="22" width="76" height="66" fill="#a06e40"/>
        <path d="M0 11H100M50 38V72M38 52H62" fill="none"/>
      }
    }
  </g>
}
