// Finds the best place to put the tower next, and what to build there, when drips are avoided.
import ./descent { open_to, paint_down }
import ./footings { Footing, Slot }
import ./goal { Goal }
import ./job { Job }
import ./project { Project }
import ./reach { Stance }
import ./setup { Setup, try_erect }
import ./tower { Tower }

// How many footings are followed all the way down, of those that start best.
const shortlist_size = 40

// Setups that follow one another on the same legs, and how much of the job they get done.
pub data Visit { setups: List<Setup>, worth: Int }

// A tower, and what's left of the job after it.
type Loaded { tower: Tower, left: Job }

// Of the slots that would get something done, the one that gets the most, and then in most comfort.
fn best_slot(slots: [Slot], job: Job) -> Slot? {
  var best: Slot? = none, best_rank = (0, 0)
  for slot in slots {
    open = open_to(job, slot.stance)
    rank = (open.size(), open.area_in(slot.stance.comfort(job.painter)))
    if rank > best_rank { (best, best_rank) = (slot, rank) }
  }

  best
}

// Hangs the highest platform, and then each other that carries the work on.
fn load(footing: Footing, top: Slot, job: Job, project: Project) -> Loaded {
  var loaded = Loaded { tower: footing.tower.with_platform(top.bay, top.rung), left: job }
  paint_down(edit loaded.left, [top.stance])
  var free = footing.slots
    .filter(slot => slot.rung <= top.rung)
    .map(slot => Slot { ..slot, stance: Stance { ..slot.stance, pole_top: top.stance.pole_top } })
  loop {
    free.retain(slot => loaded.tower.can_take_platform(slot.bay, slot.rung, project.kit))
    next = best_slot(free, loaded.left) else return loaded
    loaded.tower.bays[next.bay].rungs.push(next.rung)
    loaded.tower.bays[next.bay].rungs.sort()
    paint_down(edit loaded.left, [next.stance])
  }
}

fn best_load(footing: Footing, tops: [Slot], job: Job, project: Project) -> Loaded? {
  tops.map(top => load(footing, top, job, project)).min_by(loaded => loaded.left.size())
}

// The visits that start by meeting the goal, which has to have nothing in its way. There's one for
// each length of stay.
pub fn visits_for(goal: Goal, job: Job, options: [Footing], project: Project) -> List<Visit> {
  var starts = List<(Int, Int, Loaded)>()
  for at, footing in options {
    if not footing.window.meets(goal.area()) { continue }
    tops = footing.slots.filter(slot => goal.is_met_from(slot.stance, job.painter))
    if tops.is_empty() { continue }
    nearby = job.near(footing.window)
    first = best_load(footing, tops, nearby, project) else continue
    starts.push((at, nearby.size() - first.left.size(), first))
  }

  starts.sort_by(((_, worth, _)) => -worth)
  starts.truncate(min(starts.size, shortlist_size))
  starts.flat_map(((at, worth, first)) => stays_at(options[at], first, worth, project))
}

fn stays_at(footing: Footing, first: Loaded, first_worth: Int, project: Project) -> List<Visit> {
  var visits = List<Visit>(), setups = List<Setup>(), loaded = copy first
  loop {
    setups.push(
      try_erect(loaded.tower, project.wall, project.kit)
        else panic("the kit and the headroom allow these slots")
    )
    visits.push(Visit {
      setups: copy setups,
      worth: first_worth + first.left.size() - loaded.left.size(),
    })

    tops = List
      .filled_by(footing.tower.bays.size, bay => bay)
      .filter_map(bay => best_slot(footing.slots.filter(slot => slot.bay == bay), loaded.left))
    loaded = best_load(footing, tops, loaded.left, project) else return visits
  }
}
