// What the searches with Avoid drips off and on have in common.
import ./coverage { Place }
import ./footings { Footing }
import ./job { Job, whole_job }
import ./project { Project }
import ./reach { on_platform }
import ./schedule { schedule_for }
import ./setup { Setup }
import ./tower { Tower }

// What the floor and the project's own setups leave to do, without what no tower can reach.
pub fn possible_job(project: Project, options: [Footing]) -> Job {
  var job = whole_job(project.wall, project.painter)
  for place in schedule_for(project).places { job.paint_from(place.stance) }
  within_reach(job, options)
}

// The part of a job that some tower could do.
pub fn within_reach(job: Job, options: [Footing]) -> Job {
  var impossible = copy job
  for footing in options {
    for slot in footing.slots { impossible.paint_from(slot.stance) }
  }

  job.apart_from(impossible)
}

// A platform is idle if nothing is painted from it.
pub fn without_idle_platforms(setup: Setup, stage: Int, busy: Set<Place>) -> Tower {
  var lighter = copy setup.tower
  for i, edit bay in lighter.bays {
    bay.rungs.retain(rung => busy.has(Place { stage, stance: on_platform(setup, i, rung) }))
  }

  lighter
}
