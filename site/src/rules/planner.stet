// Proposes towers for a wall. It only proposes: `schedule_for` judges what it comes up with, just
// as it does a tower that's placed by hand.
import ./footings { Footing, Slot, footings }
import ./goal { Goal, Strategy, strategies }
import ./job { Job, whole_job }
import ./project { Project }
import ./schedule { schedule_for }
import ./setup { Setup, try_erect }
import ./tower { Tower }

type Rated { slot: Slot, worth: Int }
type Candidate { setup: Setup, worth: Int }

// The slots that are worth something, with the best first, and then the most comfortable.
fn rate(footing: Footing, job: Job) -> List<Rated> {
  var rated = footing.slots.map(slot => Rated { slot, worth: job.worth(slot.stance) })
  rated.retain(each => each.worth > 0)
  rated.sort_by(each => (-each.worth, -job.area_in(each.slot.stance.comfort(job.painter))))
  rated
}

// Starts a tower with one platform, and adds as many of the others as the kit and headroom allow.
fn load(
  footing: Footing,
  first: Rated,
  others: [Rated],
  goal: Goal,
  project: Project,
) -> Candidate {
  tower = footing.tower.with_platform(first.slot.bay, first.slot.rung)
  lone = try_erect(tower, project.wall, project.kit) else panic("a slot can always be built")
  var loaded = Candidate { setup: lone, worth: first.worth }
  for other in others {
    // A higher platform would need longer poles, which might hide the point.
    if goal is :point(_, _) and other.slot.rung > first.slot.rung { continue }
    if not loaded.setup.can_take_platform(other.slot.bay, other.slot.rung, project.kit) { continue }
    fuller = loaded.setup.tower.with_platform(other.slot.bay, other.slot.rung)
    setup = try_erect(fuller, project.wall, project.kit) else continue
    loaded = Candidate { setup, worth: loaded.worth + other.worth }
  }

  loaded
}

fn best_setup_for(goal: Goal, job: Job, options: [Footing], project: Project) -> Setup? {
  var best: Setup? = none, best_worth = 0
  for footing in options {
    if not footing.window.meets(goal.area()) { continue }
    nearby = job.near(footing.window)
    rated = rate(footing, nearby)
    for first in rated {
      if not goal.is_met_from(first.slot.stance, job.painter) { continue }
      loaded = load(footing, first, rated, goal, project)

      // Where platforms overlap, their sum flatters the tower. The true worth takes longer to find.
      if loaded.worth <= best_worth { continue }
      worth = nearby.size() - nearby.after([loaded.setup]).size()
      if worth > best_worth { (best, best_worth) = (loaded.setup, worth) }
    }
  }

  best
}

// Every goal can be met, since the job has only what some slot reaches. So each round gets
// something done, and the loop ends.
fn work_through(job: Job, strategy: Strategy, options: [Footing], project: Project) -> List<Setup> {
  var left = job, setups = List<Setup>()
  while strategy.next_goal(left) is some(goal) {
    setup = best_setup_for(goal, left, options, project) else panic("no slot meets the goal")
    left = left.after([setup])
    setups.push(setup)
  }

  drop_needless(edit setups, job)
  setups
}

// Later setups may between them reach all that an earlier one was chosen for.
fn drop_needless(edit setups: List<Setup>, job: Job) {
  for i in reverse 0..setups.size {
    if job.after(setups[..i]).after(setups[i + 1..]).is_done() { _ = setups.remove(i) }
  }
}

// Returns true if it found two setups whose work one can do, and put that in their place.
fn merge_a_pair(edit setups: List<Setup>, job: Job, options: [Footing], project: Project) -> Bool {
  for second in 0..setups.size {
    for first in 0..second {
      if not setups[first].tower.is_beside(setups[second].tower) { continue }
      others = setups[..first] + setups[first + 1..second] + setups[second + 1..]
      theirs = job.after(others)
      goal = Strategy {}.next_goal(theirs) else continue
      merged = best_setup_for(goal, theirs, options, project) else continue
      if theirs.after([merged]).is_done() {
        setups = others + [merged]
        return true
      }
    }
  }

  false
}

// What the floor and the project's own setups leave to do, without what no tower can reach.
fn possible_job(project: Project, options: [Footing]) -> Job {
  var job = whole_job(project.wall, project.painter)
  for place in schedule_for(project).places { job.paint_from(place.stance) }

  var impossible = copy job
  for footing in options {
    for slot in footing.slots { impossible.paint_from(slot.stance) }
  }

  job.apart_from(impossible)
}

// Returns the towers to add to those that the project has.
fn propose(project: Project) -> List<Tower> {
  options = footings(project.wall, project.kit)
  job = possible_job(project, options)
  plans = strategies().map(strategy => work_through(job, strategy, options, project))
  var fewest = copy plans.min_by(plan => plan.size) else panic("there's always a strategy")
  while merge_a_pair(edit fewest, job, options, project) {}
  fewest.map(setup => setup.tower)
}

pub fn with_proposal(project: Project) -> Project {
  var planned = project
  for tower in propose(project) { planned.add_tower(tower) }
  planned
}
