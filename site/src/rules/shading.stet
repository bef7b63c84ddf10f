// How the wall is shaded, for one stage or for the whole plan. No point has two shades.
import ./coverage { Place, Share, share_out }
import ./reach { Grade, Painter }
import ./rect { Rect, union, within }
import ./schedule { Schedule }
import ./wall { Wall }

pub table Shade | label: Str {
  comfortable   | "Comfortable"
  stooping      | "Stooping"
  stretching    | "Stretching"
  behind_pole   | "Behind a pole"
  unreached     | "Out of reach"
}

pub data Shaded { key shade: Shade, pieces: List<Rect> }

fn by_grade(shares: [Share]) -> List<Shaded> {
  pairs = [
    (Grade.comfortable, Shade.comfortable),
    (Grade.stooping, Shade.stooping),
    (Grade.stretching, Shade.stretching),
  ]
  pairs.map(((grade, shade)) => Shaded {
    shade,
    pieces: shares.filter(share => share.grade == grade).map(share => share.area),
  })
}

// Bare wall is shaded too, which shows what a change to the tower would gain.
pub fn stage_shading(schedule: Schedule, stage: Int, wall: Wall, painter: Painter) -> List<Shaded> {
  places = schedule.places.filter(place => place.stage == stage)
  coverage = share_out(wall.bounds(), wall, places, painter)
  shadows = union(places.flat_map(place => place.stance.shadows(painter)))
  behind_poles = shadows.flat_map(shadow => within(coverage.missed, shadow))
  by_grade(coverage.shares) + [Shaded { shade: :behind_pole, pieces: behind_poles }]
}

pub fn plan_shading(schedule: Schedule) -> List<Shaded> {
  by_grade(schedule.shares()) + [Shaded { shade: :unreached, pieces: schedule.missed() }]
}
