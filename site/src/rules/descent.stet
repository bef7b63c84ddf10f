// Working through a job strictly from the top down, as the planner does when drips are avoided.
// Nothing is painted while there's wall or a face still to do above it.
import ./goal { Goal }
import ./job { Job }
import ./reach { Stance, platforms_of }
import ./rect { Rect, union, within, without }
import ./setup { Setup }

// An area, with all the wall that's under it.
pub fn and_below(area: Rect) -> Rect { Rect { ..area, bottom: 0 } }

// The part of the job that can be done from a stance now. The faces have to be highest first.
pub fn open_to(job: Job, stance: Stance) -> Job {
  (sweep, comfort) = (stance.sweep(job.painter), stance.comfort(job.painter))
  var open = Job { painter: job.painter, patches: [], faces: [] }
  has_a_start = job.patches.any(patch => patch.top <= sweep.top and patch.meets(sweep))
    or job.faces.any(face => comfort.encloses(face))
  if not has_a_start { return open }

  var barred = List<Rect>()
  for patch in job.patches {
    if patch.top > sweep.top and patch.left < sweep.right and sweep.left < patch.right {
      barred.push(and_below(patch))
    }
  }

  for face in job.faces {
    if comfort.encloses(face) and not barred.any(bar => bar.top > face.top and bar.meets(face)) {
      open.faces.push(face)
    } else if and_below(face).meets(sweep) {
      barred.push(and_below(face))
    }
  }

  barred.extend(stance.shadows(job.painter))
  open.patches = within(job.patches, sweep)
  for bar in barred {
    if open.patches.any(patch => patch.meets(bar)) { open.patches = without(open.patches, bar) }
  }

  open
}

// One platform's work may clear the way for another's.
pub fn paint_down(edit job: Job, stances: [Stance]) {
  loop {
    size = job.size()
    for stance in stances {
      open = open_to(job, stance)
      if not open.is_done() { job = job.apart_from(open) }
    }

    if stances.size == 1 or job.size() == size { return }
  }
}

pub fn left_after(job: Job, setups: [Setup]) -> Job {
  var left = copy job
  for setup in setups { paint_down(edit left, platforms_of(setup)) }
  left
}

// Something that has to be painted before the goal can be. It's none if the way is clear.
pub fn in_the_way_of(goal: Goal, job: Job) -> Goal? {
  area = goal.area()
  lowest_top = if goal is :face(_) { area.top + 1 } else { area.top }
  if job.faces.first_where(face => face.top >= lowest_top and and_below(face).meets(area))
      is some(face) {
    return Goal.face(face)
  }

  patch = try job.patches.first_where(each => each.top > area.top and and_below(each).meets(area))
  Goal.point(max(patch.left, area.left), patch.top - 1)
}

// The part of the job that's straight above or below the areas. A face is painted all at once, so
// one that's partly there brings in the rest of its strips.
pub fn in_strips_of(job: Job, areas: [Rect]) -> Job {
  strips = union(areas.map(area => Rect { ..area, bottom: 0, top: Int.max_value() }))
  faces = job.faces.filter(face => strips.any(strip => strip.meets(face)))
  if not faces.all(face => areas.has(face)) { return in_strips_of(job, areas + faces) }
  Job { painter: job.painter, patches: strips.flat_map(strip => within(job.patches, strip)), faces }
}
