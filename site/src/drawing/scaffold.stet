// A setup, part by part, as it's seen from the nave.
import ../rules/floor
import ../rules/kit { foot_margin, rail_height, rung_spacing }
import ../rules/setup { Lift, Setup }
import ../rules/wall { Wall }

// It's drawn from its left leg, so that it slides there as one piece.
pub view Scaffold(setup: Setup, wall: Wall, slides: Bool = false) {
  tower = setup.tower
  lifts = setup.lifts()

  <g class="scaffold" class.slides={slides} style.translate="{tower.left}px 0">
    for i, bay in tower.bays key i {
      (left, right) = (tower.leg_x(i) - tower.left, tower.leg_x(i + 1) - tower.left)
      for lift in lifts key lift.bottom {
        <path
          class="brace"
          d="M{left} {-lift.bottom - 15}L{right} {-lift.top + 15}M{left} {-lift.top + 15}L{right} {-lift.bottom - 15}"
        />
      }
      for j, rung in bay.rungs key j {
        <Platform left={left} right={right} level={setup.level_of(rung)}/>
      }
    }
    for i, x in tower.legs() key i {
      <Leg
        x={x - tower.left}
        floor_level={floor.level_at(wall, x)}
        base={setup.base}
        lifts={lifts}
      />
    }
  </g>
}

view Platform(left: Int, right: Int, level: Int) {
  <g class="platform" style.translate="0 {-level}px">
    <path class="rail" d="M{left} {-rail_height + 3}H{right}"/>
    <rect class="deck" x={left} y="0" width={right - left} height="10" rx="2"/>
  </g>
}

view Leg(x: Int, floor_level: Int, base: Int, lifts: List<Lift>) {
  for lift in lifts key lift.bottom {
    <rect
      class="frame"
      class.short={not lift.is_tall}
      x={x - 4}
      y={-lift.top}
      width="8"
      height={lift.top - lift.bottom}
      rx="2"
    />
    for level in lift.bottom + rung_spacing..=lift.top by rung_spacing {
      <circle class="rung" cx={x} cy={-level + 5} r="2"/>
    }
    <rect class="collar" x={x - 6} y={-lift.bottom - 6} width="12" height="6"/>
  }
  <rect class="jack" x={x - 2} y={-base} width="4" height={base - floor_level}/>
  <rect class="collar" x={x - foot_margin} y={-floor_level - 3} width={2 * foot_margin} height="3"/>
}
