// Spares the painter's back, by one more setup. With Avoid drips on, a platform only eases what
// it's free to paint at its stage, so the setup and its place in the order are chosen together.
import ./footings { Footing, footings }
import ./job { Job }
import ./project { Project }
import ./reach { Stance, side_reach }
import ./rect { Rect, area_of, union, within, without }
import ./schedule { Schedule, schedule_for }
import ./search { most_comfortable }
import ./tower { Tower }

// A setup isn't worth putting up to ease less than this, in square centimetres.
pub const least_easing = 5000

// It's the same project if no setup is worth adding.
pub fn with_back_spared(project: Project) -> Project {
  if project.avoids_drips { return eased_without_drips(project) else project }

  var eased = project
  if easing_tower(project) is some(tower) { eased.add_tower(tower) }
  eased
}

// What's painted stooping or stretching.
fn awkward_work(schedule: Schedule, project: Project) -> Job {
  awkward = schedule.shares().filter(share => share.grade != :comfortable)
  Job { painter: project.painter, patches: union(awkward.map(share => share.area)), faces: [] }
}

// The one more tower that would spare the painter the most stooping and stretching, with Avoid
// drips off.
fn easing_tower(project: Project) -> Tower? {
  most_comfortable(
    awkward_work(schedule_for(project), project),
    least_easing,
    footings(project.wall, project.kit),
    project,
    (job, stance) => job.area_in(stance.comfort(job.painter)),
  )?.tower
}

// A place in the order. `later` is the wall that's painted after it, and `unrepeatable` is the wall
// that nothing after it reaches.
type Gap { later: List<Rect>, unrepeatable: List<Rect> }

fn gap_before(stage: Int, schedule: Schedule, project: Project) -> Gap {
  shares = schedule.shares()
  earlier = shares.filter(share => share.place.stage < stage).map(share => share.area)
  var unrepeatable = Job { painter: project.painter, patches: earlier, faces: [] }
  for place in schedule.places {
    if place.stage >= stage { unrepeatable.paint_from(place.stance) }
  }

  Gap {
    later: shares.filter(share => share.place.stage >= stage).map(share => share.area),
    unrepeatable: unrepeatable.patches,
  }
}

fn Gap.near(self, window: Rect) -> Gap {
  Gap { later: within(@later, window), unrepeatable: within(@unrepeatable, window) }
}

// An estimate. It leaves out each strip that has later work above the platform's reach, or earlier
// work below it that can't be put off.
fn Gap.eased_by(self, stance: Stance, awkward: Job) -> Int {
  sweep = stance.sweep(awkward.painter)
  var eased = within(awkward.patches, stance.comfort(awkward.painter))
  if eased.is_empty() { return 0 }
  barred = @later.filter(area => area.top > sweep.top)
    + @unrepeatable.filter(area => area.bottom < sweep.bottom)
  for area in barred {
    strip = Rect { ..sweep, left: area.left, right: area.right }
    if eased.any(piece => piece.meets(strip)) { eased = without(eased, strip) }
  }

  area_of(eased)
}

// A tower to put just before a stage, and how much it looks set to ease.
type Idea { tower: Tower, stage: Int, estimate: Int }

// The tower that looks best just before a stage, and each lone platform that looks worthwhile.
fn ideas_before(
  stage: Int,
  schedule: Schedule,
  options: [Footing],
  project: Project,
) -> (Tower?, List<Idea>) {
  // For a tower that's clear of the setup before, this is no different from an earlier stage.
  near = options.filter(footing => {
    before = schedule.setups.get(stage - 1)?.tower else return true
    footing.window.left < before.right() + side_reach
      and before.left - side_reach < footing.window.right
  })

  (gap, awkward) = (gap_before(stage, schedule, project), awkward_work(schedule, project))
  var estimates = Map<Stance, Int>(), lone = List<Idea>()
  for footing in near {
    untried = footing.slots.filter(slot => not estimates.has(slot.stance))
    if untried.is_empty() { continue }
    (gap_here, awkward_here) = (gap.near(footing.window), awkward.near(footing.window))
    for slot in untried {
      estimate = gap_here.eased_by(slot.stance, awkward_here)
      estimates[slot.stance] = estimate
      if estimate >= least_easing {
        lone.push(Idea { tower: footing.tower.with_platform(slot.bay, slot.rung), stage, estimate })
      }
    }
  }

  best = most_comfortable(
    awkward,
    least_easing,
    near,
    project,
    (_, stance) => estimates.get(stance) else panic("each has an estimate"),
  )
  (best?.tower, lone)
}

// The project with one more tower, and how much more of it is then in comfort.
type Trial { project: Project, eased: Int, moves: Int }

// It's none if the tower would put wall at risk that wasn't, or would ease too little.
fn trial(tower: Tower, stage: Int, before: Schedule, project: Project) -> Trial? {
  var changed = copy project
  at = if before.setups.get(stage) is some(next) {
    project.towers.find(next.tower) else panic("it's his own")
  } else {
    project.towers.size
  }

  changed.insert_tower(at, tower)
  after = schedule_for(changed)

  // Wall that wasn't reached before hasn't been eased.
  var in_comfort =
    after.shares().filter(share => share.grade == :comfortable).map(share => share.area)
  for piece in before.missed() { in_comfort = without(in_comfort, piece) }
  eased = area_of(union(in_comfort)) - before.area_at(:comfortable)
  if eased < least_easing { return none }

  var new_risk = after.at_risk()
  for piece in before.at_risk() { new_risk = without(new_risk, piece) }
  if not new_risk.is_empty() { return none }
  Trial { project: changed, eased, moves: after.move_count() }
}

// It's none if no such setup was found.
fn eased_without_drips(project: Project) -> Project? {
  (schedule, options) = (schedule_for(project), footings(project.wall, project.kit))
  var trials = List<Trial>(), others = List<Idea>()
  for stage in 0..=schedule.floor_stage() {
    (best, lone) = ideas_before(stage, schedule, options, project)
    others.extend(lone)
    if best is some(tower) and trial(tower, stage, schedule, project) is some(tried) {
      trials.push(tried)
    }
  }

  if trials.min_by(tried => (-tried.eased, tried.moves)) is some(best) { return best.project }
  for idea in others.sorted_by(each => -each.estimate) {
    if trial(idea.tower, idea.stage, schedule, project) is some(tried) { return tried.project }
  }

  none
}
