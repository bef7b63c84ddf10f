// How the planner picks what to reach next.
import ./job { Job }
import ./reach { Painter, Stance }
import ./rect { Rect }

// The one thing that the next setup has to reach. Working from a corner leaves few odd strips.
pub type Goal = point(x: Int, y: Int) | face(Rect)

// The order in which goals are taken. None is best for every wall, so each is tried.
pub data Strategy {
  is_by_columns: Bool = false,
  is_from_right: Bool = false,
  is_faces_first: Bool = false,
}

pub fn strategies() -> List<Strategy> {
  List.filled_by(8, i => Strategy {
    is_by_columns: i % 2 == 1,
    is_from_right: i / 2 % 2 == 1,
    is_faces_first: i >= 4,
  })
}

fn Strategy.first_of(self, rects: [Rect]) -> Rect? {
  rects.min_by(rect => {
    across = if @is_from_right { -rect.right } else { rect.left }
    if @is_by_columns { (across, -rect.top) } else { (-rect.top, across) }
  })
}

pub fn Strategy.next_goal(self, job: Job) -> Goal? {
  if (@is_faces_first or job.patches.is_empty()) and @first_of(job.faces) is some(face) {
    return Goal.face(face)
  }

  patch = try @first_of(job.patches)
  Goal.point(if @is_from_right { patch.right - 1 } else { patch.left }, patch.top - 1)
}

pub fn Goal.area(self) -> Rect {
  match self {
    :face(face) => face
    :point(x, y) => Rect { left: x, bottom: y, right: x + 1, top: y + 1 }
  }
}

pub fn Goal.is_met_from(self, stance: Stance, painter: Painter) -> Bool {
  match self {
    :face(face) => stance.comfort(painter).encloses(face)
    :point(x, y) => stance.sweep(painter).has(x, y)
      and not stance.shadows(painter).any(shadow => shadow.has(x, y))
  }
}
