// The shading of reach, its key, and the marks on faces that need fine work.
import ../rules/rect { Rect }
import ../rules/schedule { FaceWork }
import ../rules/shading { Shade, Shaded }
import ./shapes { Block, Region }
import ./ticks { Tick }

// Each shade has a texture as well as a color, for those who can't tell the colors apart. Draw this
// once on the page.
pub view Textures() {
  <svg class="textures" aria-hidden="true">
    <pattern id="stooping" width="12" height="12" patternUnits="userSpaceOnUse">
      <rect width="12" height="12" fill="#f7b733"/>
      <path d="M0 6H12" stroke="#a85f00" stroke-width="1.2"/>
    </pattern>
    <pattern id="stretching" width="12" height="12" patternUnits="userSpaceOnUse">
      <rect width="12" height="12" fill="#8dc1f2"/>
      <circle cx="6" cy="6" r="1.4" fill="#1f4a8f"/>
    </pattern>
    <pattern
      id="behind_pole"
      width="8"
      height="8"
      patternUnits="userSpaceOnUse"
      patternTransform="rotate(45)"
    >
      <rect width="8" height="8" fill="#7a3fa8"/>
      <path d="M4 0V8" stroke="#e6d2f7" stroke-width="2"/>
    </pattern>
    <pattern
      id="unreached"
      width="10"
      height="10"
      patternUnits="userSpaceOnUse"
      patternTransform="rotate(45)"
    >
      <rect width="10" height="10" fill="#e0201a"/>
      <path d="M5 0V10M0 5H10" stroke="#fff" stroke-width="1.6"/>
    </pattern>
    <pattern id="at_risk" width="16" height="20" patternUnits="userSpaceOnUse">
      <rect width="16" height="20" fill="#2a1c14" fill-opacity="0.3"/>
      <path
        d="M4 1L6.2 6A2.4 2.4 0 1 1 1.8 6ZM12 11L14.2 16A2.4 2.4 0 1 1 9.8 16Z"
        fill="#2a1c14"
        stroke="#fff"
        stroke-width="0.7"
      />
    </pattern>
  </svg>
}

pub view Shading(layers: List<Shaded>) {
  <Region pieces={layers.flat_map(layer => layer.pieces)} class="bleach"/>
  for layer in layers {
    <Region pieces={layer.pieces} class="shade {layer.shade.name}"/>
  }
}

// It lies over the shades, which show through it.
pub view RiskMarks(pieces: [Rect]) {
  <Region pieces={pieces} class="at_risk"/>
}

pub view Key(shades: List<Shade>, shows_risk: Bool, shows_tick: Bool) {
  <ul class="key" aria-label="Key to the shading">
    for shade in shades {
      <li>
        <svg viewBox="0 0 24 24" aria-hidden="true">
          <rect width="24" height="24" class={shade.name}/>
        </svg>
        {shade.label}
      </li>
    }
    if shows_risk {
      <li>
        <svg viewBox="0 0 16 20" aria-hidden="true">
          <rect width="16" height="20" class="at_risk"/>
        </svg>
        "At risk"
      </li>
    }
    if shows_tick {
      <li><svg viewBox="0 0 24 24" aria-hidden="true"><Tick/></svg>"Already painted"</li>
    }
  </ul>
}

// `mark` is what the badge says for a face that has its platform.
pub view FaceMark(work: FaceWork, mark: Str, unit: Int) {
  area = work.face.area

  <g class="face-mark" class.unserved={work.place is none}>
    <Block area={area} rx="4"/>
    <circle cx={area.right + unit / 3} cy={-area.top - unit / 3} r={unit * 2 / 3}/>
    <text x={area.right + unit / 3} y={-area.top - unit / 3} font-size={unit * 7 / 8}>
      if work.place is none { "!" } else { {mark} }
    </text>
  </g>
}
