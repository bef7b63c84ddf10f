// What pointing at a tower means.
import ./coverage { share_out }
import ./kit { foot_margin, rung_spacing }
import ./project { Project }
import ./reach { Grade }
import ./rect { Point, Rect }
import ./schedule { Schedule }
import ./setup { Setup }
import ./tower { Rung, Tower, max_rung, position_near }

// A rung in a bay, where there may or may not be a platform.
pub data Spot { bay: Int, rung: Rung }

fn rung_near(setup: Setup, height: Int) -> Int {
  (height - setup.base + rung_spacing / 2).floor_div(rung_spacing)
}

// The nearest spot to a point. Those above the frames count too, since more can be stacked.
pub fn spot_at(setup: Setup, point: Point) -> Spot? {
  bay = try setup.tower.legs().find_last_where(x => x <= point.x)
  if bay == setup.tower.bays.size { return none }
  Spot { bay, rung: try Rung.of(rung_near(setup, point.y)) }
}

pub fn Spot.has_platform(self, tower: Tower) -> Bool { tower.bays[@bay].rungs.has(@rung) }

pub fn is_on_tower(setup: Setup, point: Point) -> Bool {
  setup.tower.left - foot_margin <= point.x <= setup.tower.right() + foot_margin
}

// A click takes a platform off its rung, or hangs one on an empty rung.
pub fn clicked(setup: Setup, point: Point) -> Tower {
  spot = spot_at(setup, point) else return setup.tower
  if spot.has_platform(setup.tower) {
    setup.tower.without_platform(spot.bay, spot.rung)
  } else {
    setup.tower.with_platform(spot.bay, spot.rung)
  }
}

// A drag that starts on a platform, and goes mostly up or down, moves that. Any other moves the
// tower, which stops at the ends of the wall.
pub fn dragged(setup: Setup, from: Point, to: Point, wall_width: Int) -> Tower {
  // It's as it was if the pointer comes back.
  claim if from == to and foot_margin <= setup.tower.left <= setup.tower.last_position(wall_width) {
    result == setup.tower
  }

  tower = setup.tower
  (across, up) = (to.x - from.x, to.y - from.y)
  if spot_at(setup, from) is some(held) and held.has_platform(tower) and up.abs() > across.abs() {
    rung = rung_near(setup, setup.level_of(held.rung) + up).clamp(1, max_rung)
    return tower.with_platform_moved(held.bay, held.rung, rung)
  }

  last = tower.last_position(wall_width)
  Tower { ..tower, left: position_near(max(foot_margin, min(tower.left + across, last))) }
}

// Where the painter's feet are while his brush is on a point.
pub data Pose { feet: Point, brush: Point, grade: Grade }

// It's none if he can't reach the point at this stage.
pub fn pose_for(schedule: Schedule, stage: Int, project: Project, brush: Point) -> Pose? {
  dab = Rect { left: brush.x, bottom: brush.y, right: brush.x + 1, top: brush.y + 1 }
  places = schedule.places.filter(place => place.stage == stage)
  share = try share_out(dab, project.wall, places, project.painter).shares.first()
  stance = share.place.stance

  // He stands to the left of his work, unless it's near the left end or high overhead.
  aside = if brush.y - stance.level >= project.painter.stretches_above() { 20 } else { 50 }
  margin = min(22, (stance.right - stance.left) / 2)
  wanted = if brush.x - aside < stance.left + margin { brush.x + aside } else { brush.x - aside }
  feet = Point { x: wanted.clamp(stance.left + margin, stance.right - margin), y: stance.level }
  Pose { feet, brush, grade: share.grade }
}

// He's shown at a face if the stage has one, and otherwise at its largest piece of work.
pub fn resting_pose(schedule: Schedule, stage: Int, project: Project) -> Pose? {
  shares = schedule.shares().filter(share => share.place.stage == stage)
  largest = shares.min_by(share => (Int(share.grade), -share.area.area()))?.area
  area = schedule.faces_at(stage).first()?.face.area else try largest
  pose_for(schedule, stage, project, Point { x: area.left, y: area.middle_y() })
}
