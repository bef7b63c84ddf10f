// The people in the scenes, after the manner of Gondar. Each is drawn about a face that's 40 wide
// and 50 high, with its middle at the origin, and is then scaled to the face that the painter
// marked.
import ../rules/rect { Rect }

pub table Pigment | color: Literal {
  red             | "#b92d1e"
  blue            | "#1f4a8f"
  gold            | "#f0b42c"
  green           | "#2e7a45"
  white           | "#fbf4e2"
  orange          | "#dd7423"
}

pub fn pigment(number: Int) -> Pigment { Pigment.all[number.floor_mod(Pigment.all.size)] }

pub view AtFace(face: Rect, children: view()) {
  x = F64(face.left + face.right) / 2.0
  y = F64(face.bottom + face.top) / -2.0

  <g transform="translate({x} {y}) scale({F64(face.width()) / 40.0} {F64(face.height()) / 50.0})">
    children()
  </g>
}

// The eyes look toward `gaze`, which is -1 for the left and 1 for the right.
pub view Head(gaze: Int) {
  <ellipse cy="-6" rx="23" ry="22" fill="#1d1512" stroke="none"/>
  <path d="M-18-8C-17-22 17-22 18-8C19 12 10 25 0 25S-19 12-18-8Z" fill="#d99a5b"/>
  for side in [-1, 1] {
    <g transform="translate({side * 9} -2)">
      <path d="M-7.5 0Q0-7.5 7.5 0Q0 6.5-7.5 0Z" fill="#fffaf0"/>
      <circle cx={gaze * 2} cy="-0.4" r="3.1" fill="#1d1512" stroke="none"/>
      <path d="M-7-6Q0-11 7-6" fill="none"/>
    </g>
  }
  <path d="M-1.5-6V8Q0 11 3 8.5" fill="none" stroke-width="1"/>
  <path d="M-4.5 15.5Q0 13 4.5 15.5Q0 19.5-4.5 15.5Z" fill="#a3271b" stroke-width="0.6"/>
}

pub view Halo() {
  <circle cy="-4" r="33" fill={Pigment.gold.color}/>
  <circle
    cy="-4"
    r="29"
    fill="none"
    stroke={Pigment.red.color}
    stroke-width="2"
    stroke-dasharray="1.5 4"
  />
}

// `hem` is how far below the face the robe ends.
pub view Robe(hem: Int, cloak: Pigment, tunic: Pigment) {
  flare = 34 + hem / 14

  <path d="M-8 20L-26 30L{-flare + 6} {hem}H{flare - 6}L26 30L8 20Z" fill={tunic.color}/>
  <path d="M-7 34V{hem}M0 36V{hem}M7 34V{hem}" fill="none" stroke-width="0.7"/>
  for side in [-1, 1] {
    <g transform="scale({side} 1)">
      <path d="M9 21Q34 24 36 50L{flare} {hem}H{flare - 26}Q6 70 9 21Z" fill={cloak.color}/>
      <path
        d="M12 26Q10 70 {flare - 22} {hem}"
        fill="none"
        stroke={Pigment.gold.color}
        stroke-width="3"
      />
      <path d="M27 48L{flare - 8} {hem}" fill="none" stroke-width="0.7"/>
    </g>
  }
  <path d="M0 40V70M-8 48H8" fill="none" stroke-width="5.5"/>
  <path d="M0 40V70M-8 48H8" fill="none" stroke={Pigment.gold.color} stroke-width="3.2"/>
  <ellipse cy="66" rx="7" ry="5.5" fill="#d99a5b"/>
}

pub view Wings(outer: Pigment, inner: Pigment) {
  for side in [-1, 1] {
    <g transform="scale({side} 1)">
      <path d="M0 34C34 40 66 18 71-28C58-14 40-14 22 0Z" fill={outer.color}/>
      <path d="M0 32C26 32 48 16 54-10C44-4 34-4 22 2Z" fill={inner.color}/>
      <path d="M54-10L67-10M49 5L61 8M39 18L49 22M25 28L31 33" fill="none" stroke-width="0.9"/>
    </g>
  }
}

pub view Rider() {
  <path
    d="M-128 196C-100 160-84 214-48 196S4 176 36 196S84 200 92 178L118 170L104 184L120 192L98 198C84 226 52 218 30 208S-20 204-44 212S-100 190-128 196Z"
    fill="#24403a"
  />
  <circle cx="98" cy="182" r="2.6" fill={Pigment.gold.color}/>
  <path d="M-82 92C-116 84-108 132-130 146C-98 146-98 112-80 106Z" fill="#1d1512"/>
  <path
    d="M-82 92C-60 70-20 86 26 78C44 66 48 34 70 18L72 4L82 16C98 24 112 48 118 60C114 72 102 70 98 62L84 54C82 74 84 90 78 104L112 104L122 138L110 142L103 118L68 124L92 142L82 170L71 166L77 147L44 132C10 140-20 138-42 130L-50 152L-34 180L-46 185L-68 154L-68 140L-84 156L-86 186L-99 186L-99 150C-84 130-94 110-82 92Z"
    fill={Pigment.white.color}
  />
  <path d="M70 18C48 34 44 66 26 78L38 78C54 62 56 38 74 24Z" fill="#1d1512"/>
  <circle cx="90" cy="36" r="3" fill="#1d1512"/>
  <path
    d="M104 46L97 61L30 62M40 84Q62 104 80 98M-40 92Q-64 106-86 102"
    fill="none"
    stroke={Pigment.red.color}
    stroke-width="4"
  />
  <path d="M-40 80H28V118H-40Z" fill={Pigment.blue.color}/>
  <path d="M-40 115H28" stroke={Pigment.gold.color} stroke-width="5"/>
  <path d="M-12 22C-50 16-66 40-100 26C-90 58-56 72-18 62Z" fill={Pigment.red.color}/>
  <path d="M-16 22H16L34 56L26 66L18 56L28 104L20 140H8L8 108L-22 88Z" fill={Pigment.green.color}/>
  <path d="M8 140H20L34 150H8Z" fill="#d99a5b"/>
  <path d="M-62-24L88 184M-68-8L-50-21" fill="none" stroke-width="3"/>
  <circle cx="-14" cy="42" r="6" fill="#d99a5b"/>
}
