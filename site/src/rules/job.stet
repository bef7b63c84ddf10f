// What's still to be painted, as the planner works through it.
import ./reach { Painter, Stance, platforms_of }
import ./rect { Rect, area_of, union, within, without }
import ./setup { Setup }
import ./wall { Wall }

// The planner thinks as much of a face as of this much wall, in square centimetres.
const face_worth = 20_000

// The patches don't overlap. The faces are those that need fine work.
pub data Job { painter: Painter, patches: List<Rect>, faces: List<Rect> }

// It leaves out what's already painted, hidden wall, and a face that has any.
pub fn whole_job(wall: Wall, painter: Painter) -> Job {
  scenes = union(wall.scenes_left().map(scene => scene.area))
  faces = wall.faces_left().map(face => face.area)
  Job {
    painter,
    patches: scenes.flat_map(patch => wall.sight_of(patch).in_view),
    faces: faces.filter(face => wall.hiders_of(face).is_empty()),
  }
}

pub fn Job.is_done(self) -> Bool { @patches.is_empty() and @faces.is_empty() }

// Takes off what can be painted from a stance.
pub fn Job.paint_from(edit self, stance: Stance) {
  comfort = stance.comfort(@painter)
  @faces.retain(face => not comfort.encloses(face))

  sweep = stance.sweep(@painter)
  if not @patches.any(patch => patch.meets(sweep)) { return }
  behind_poles = stance.shadows(@painter).flat_map(shadow => within(@patches, shadow))
  @patches = without(@patches, sweep) + behind_poles
}

pub fn Job.after(self, setups: [Setup]) -> Job {
  var left = copy self
  for setup in setups {
    for stance in platforms_of(setup) { left.paint_from(stance) }
  }

  left
}

// The part of this job that isn't in the other.
pub fn Job.apart_from(self, other: Job) -> Job {
  var patches = copy @patches
  for patch in other.patches { patches = without(patches, patch) }
  Job { painter: @painter, patches, faces: @faces.filter(face => not other.faces.has(face)) }
}

pub fn Job.near(self, window: Rect) -> Job {
  Job {
    painter: @painter,
    patches: within(@patches, window),
    faces: @faces.filter(face => face.meets(window)),
  }
}

pub fn Job.area_in(self, window: Rect) -> Int {
  @patches.sum(patch => patch.overlap(window).area())
}

pub fn Job.size(self) -> Int { area_of(@patches) + face_worth * @faces.size }

// How much smaller the job would be after painting from a stance.
pub fn Job.worth(self, stance: Stance) -> Int {
  comfort = stance.comfort(@painter)
  behind_poles = stance.shadows(@painter).sum(shadow => @area_in(shadow))
  @area_in(stance.sweep(@painter))
    - behind_poles
    + face_worth * @faces.count(face => comfort.encloses(face))
}
