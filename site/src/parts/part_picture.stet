// A picture of each part, all to one scale.
import ../rules/kit { Part }

pub view PartPicture(part: Part) {
  <svg viewBox="-140 -215 280 230" aria-hidden="true">
    match part {
      :tall_frame => <Frame height={200}/>
      :short_frame => <Frame height={100}/>
      :jack => <path d="M-35-40H35M0-40V-150M-26-85H26M-8-105l16-5M-8-120l16-5M-8-135l16-5"/>
      :long_brace => <path class="thin" d="M-125-30L125-170M-125-170L125-30"/>
      :short_brace => <path class="thin" d="M-75-30L75-170M-75-170L75-30"/>
      :long_platform => <Deck half={125}/>
      :short_platform => <Deck half={75}/>
      :long_rail => <path d="M-125-85v-25H125v25"/>
      :short_rail => <path d="M-75-85v-25H75v25"/>
    }
  </svg>
}

view Frame(height: Int) {
  <g class.short={height < 200} transform="translate(0 {height / 2 - 100})">
    <path d="M-55 0V{-height}M55 0V{-height}"/>
    for rung in 50..=height by 50 { <path d="M-55 {-rung + 10}H55"/> }
  </g>
}

view Deck(half: Int) {
  <rect x={-half} y="-112" width={2 * half} height="24" rx="4"/>
}
