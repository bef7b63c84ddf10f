// Searches for towers with Avoid drips off. Order doesn't matter here, since `schedule_for` puts
// the setups from the top down, so a plan is judged just by whether it gets the job done.
import ./footings { Footing, footings }
import ./goal { Strategy, strategies }
import ./groundwork { possible_job, without_idle_platforms }
import ./job { Job }
import ./order { moves_in, top_down }
import ./project { Project }
import ./schedule { schedule_for }
import ./search { best_setup_for }
import ./setup { Setup, try_erect }
import ./tower { Tower }

// Every goal can be met, since the job has only what some slot reaches. So each round gets
// something done, and the loop ends.
fn work_through(job: Job, strategy: Strategy, options: [Footing], project: Project) -> List<Setup> {
  var left = job, setups = List<Setup>()
  while strategy.next_goal(left) is some(goal) {
    setup = best_setup_for(goal, left, options, project) else panic("no slot meets the goal")
    left = left.after([setup])
    setups.push(setup)
  }

  drop_needless(edit setups, job)
  setups
}

// Later setups may between them reach all that an earlier one was chosen for.
fn drop_needless(edit setups: List<Setup>, job: Job) {
  for i in reverse 0..setups.size {
    if job.after(setups[..i]).after(setups[i + 1..]).is_done() { _ = setups.remove(i) }
  }
}

// Returns true if it found two setups whose work one can do, and put that in their place.
fn merge_a_pair(edit setups: List<Setup>, job: Job, options: [Footing], project: Project) -> Bool {
  for second in 0..setups.size {
    for first in 0..second {
      if not setups[first].tower.is_beside(setups[second].tower) { continue }
      others = setups[..first] + setups[first + 1..second] + setups[second + 1..]
      theirs = job.after(others)
      goal = Strategy {}.next_goal(theirs) else continue
      merged = best_setup_for(goal, theirs, options, project) else continue
      if theirs.after([merged]).is_done() {
        setups = others + [merged]
        return true
      }
    }
  }

  false
}

fn moves_with(setup: Setup, others: [Setup]) -> Int { moves_in(top_down(others + [setup])) }

// Puts each setup where another stands, if it does its work from there and that saves a move.
fn spare_moves(edit setups: List<Setup>, job: Job, project: Project) {
  his_own = schedule_for(project).setups
  for i in 0..setups.size {
    others = his_own + setups[..i] + setups[i + 1..]
    its_work = job.after(others)
    for other in others {
      tower = Tower { ..setups[i].tower, left: other.tower.left }
      moved = try_erect(tower, project.wall, project.kit) else continue
      if not its_work.after([moved]).is_done() { continue }
      if moves_with(moved, others) < moves_with(setups[i], others) { setups[i] = moved }
    }
  }
}

// A platform is idle if all that it reaches is painted more easily from somewhere else. Each of the
// setups has to be needed, so that it keeps a platform.
fn drop_idle_platforms(edit setups: List<Setup>, project: Project) {
  var planned = copy project
  ids = setups.map(setup => planned.add_tower(setup.tower))
  schedule = schedule_for(planned)
  busy = schedule.busy_places()
  for at, edit setup in setups {
    stage = schedule.stage_of(ids[at]) else panic("a proposed tower can be built")
    lighter = without_idle_platforms(setup, stage, busy)
    setup = try_erect(lighter, project.wall, project.kit) else panic("it has a busy platform")
  }
}

// Each of these can make way for another. A round that changes anything leaves fewer platforms, or
// as many and fewer moves, so the loop ends.
fn tidy(edit setups: List<Setup>, job: Job, project: Project) {
  loop {
    before = copy setups
    drop_needless(edit setups, job)
    drop_idle_platforms(edit setups, project)
    spare_moves(edit setups, job, project)
    if setups == before { return }
  }
}

// Returns the towers to add to those that the project has. It pays no heed to drips.
pub fn towers_to_add(project: Project) -> List<Tower> {
  options = footings(project.wall, project.kit)
  job = possible_job(project, options)
  plans = strategies().map(strategy => work_through(job, strategy, options, project))
  var fewest = copy plans.min_by(plan => plan.size) else panic("there's always a strategy")
  while merge_a_pair(edit fewest, job, options, project) {}
  tidy(edit fewest, job, project)
  fewest.map(setup => setup.tower)
}
