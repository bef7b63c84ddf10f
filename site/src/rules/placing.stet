// Help with placing a tower by hand. Each of these looks for the nearest thing that can be built.
import ./project { Project }
import ./schedule { schedule_for }
import ./setup { try_erect }
import ./tower { Bay, Position, Rung, Span, Tower, headroom_rungs, position_step, all_rungs }

fn can_build(tower: Tower, project: Project) -> Bool {
  try_erect(tower, project.wall, project.kit) is not none
}

fn positions(project: Project) -> List<Position> {
  List.filled_by(project.wall.width / position_step, i => Position(i * position_step))
}

fn rungs_near(rung: Int) -> List<Rung> { all_rungs().sorted_by(other => (other - rung).abs()) }

// A tower of one bay to start from, under something that's in view and isn't yet reached.
pub fn starter_tower(project: Project) -> Tower? {
  waiting = schedule_for(project).missed().flat_map(piece => project.wall.sight_of(piece).in_view)
  target = waiting.first()?.middle_x() else project.wall.width / 2
  for span in Span.all {
    for left in positions(project).sorted_by(left => (left + span.length / 2 - target).abs()) {
      for rung in rungs_near(headroom_rungs) {
        tower = Tower { left, bays: [Bay { span, rungs: [rung] }] }
        if can_build(tower, project) { return tower }
      }
    }
  }

  none
}

// The tower at the next place where it can stand, which may be past an obstacle.
pub fn nudged(tower: Tower, is_rightward: Bool, project: Project) -> Tower? {
  ahead = positions(project)
    .filter(left => if is_rightward { left > tower.left } else { left < tower.left })
  ahead
    .sorted_by(left => (left - tower.left).abs())
    .map(left => Tower { ..tower, left })
    .first_where(moved => can_build(moved, project))
}

// A bay with one more platform. If none can be built, this is the likeliest try, whose fault says
// why. It's none if the bay has no headroom anywhere.
pub fn with_another_platform(tower: Tower, bay: Int, project: Project) -> Tower? {
  free = rungs_near(tower.top_rung()).filter(rung => tower.bays[bay].has_room_at(rung))
  tries = free.map(rung => tower.with_platform(bay, rung))
  tries.first_where(fuller => can_build(fuller, project)) else try tries.first()
}

// A tower with one more bay on its right, or on its left if only that will do. Failing both, this
// is the likeliest try.
pub fn with_another_bay(tower: Tower, project: Project) -> Tower {
  var tries = List<Tower>()
  for span in Span.all {
    tries.push(Tower { ..tower, bays: tower.bays + [Bay { span }] })
    left = Position.of(tower.left - span.length) else continue
    tries.push(Tower { ..tower, left, bays: [Bay { span }] + tower.bays })
  }

  tries.first_where(wider => can_build(wider, project)) else tries[0]
}
