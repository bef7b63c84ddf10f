// Finds the best single setup for a purpose, by trying each footing.
import ./footings { Footing, Slot }
import ./goal { Goal }
import ./job { Job }
import ./project { Project }
import ./reach { Stance }
import ./setup { Setup, try_erect }
import ./tower { Span, Tower, headroom_rungs, platforms_to_hand }

type Rated { slot: Slot, worth: Int }
type Candidate { setup: Setup, worth: Int }

// The slots that are worth something, with the best first, and then the most comfortable.
fn rate(footing: Footing, job: Job) -> List<Rated> {
  var rated = footing.slots.map(slot => Rated { slot, worth: job.worth(slot.stance) })
  rated.retain(each => each.worth > 0)
  rated.sort_by(each => (-each.worth, -job.area_in(each.slot.stance.comfort(job.painter))))
  rated
}

// Starts a tower with one platform, and adds as many of the others as the kit and headroom allow.
fn load(footing: Footing, first: Rated, others: [Rated], project: Project) -> Candidate {
  tower = footing.tower.with_platform(first.slot.bay, first.slot.rung)
  lone = try_erect(tower, project.wall, project.kit) else panic("a slot can always be built")
  var loaded = Candidate { setup: lone, worth: first.worth }
  for other in others {
    if not loaded.setup.tower.can_take_platform(other.slot.bay, other.slot.rung, project.kit) {
      continue
    }

    fuller = loaded.setup.tower.with_platform(other.slot.bay, other.slot.rung)
    setup = try_erect(fuller, project.wall, project.kit) else continue
    loaded = Candidate { setup, worth: loaded.worth + other.worth }
  }

  loaded
}

// The setup that meets the goal, and gets the most else done.
pub fn best_setup_for(goal: Goal, job: Job, options: [Footing], project: Project) -> Setup? {
  platform_count = project.kit.available(:long_platform) + project.kit.available(:short_platform)
  var best: Setup? = none, best_worth = 0
  for footing in options {
    if not footing.window.meets(goal.area()) { continue }
    if not footing.slots.any(slot => goal.is_met_from(slot.stance, job.painter)) { continue }
    nearby = job.near(footing.window)
    if nearby.size() <= best_worth { continue }

    rated = rate(footing, nearby)
    most_from_others = rated[..min(rated.size, platform_count - 1)].sum(each => each.worth)
    for first in rated {
      if not goal.is_met_from(first.slot.stance, job.painter) { continue }
      if first.worth + most_from_others <= best_worth { break }

      // A higher platform would need longer poles, which might block the point.
      others = rated.filter(other => goal is :face(_) or other.slot.rung <= first.slot.rung)
      loaded = load(footing, first, others, project)

      // Where platforms overlap, their sum flatters the tower. The true worth takes longer to find.
      if loaded.worth <= best_worth { continue }
      worth = nearby.size() - nearby.after([loaded.setup]).size()
      if worth > best_worth { (best, best_worth) = (loaded.setup, worth) }
    }
  }

  best
}

// The slots, `limit` of them at most, that are worth the most together and leave each other
// headroom. They come in order of bay and then of rung, and stay so.
fn best_together(rated: [Rated], limit: Int) -> List<Rated> {
  // Each slot can go with this many of the first ones.
  clear = rated.map(each => rated.partition_point(other => {
    (other.slot.bay, other.slot.rung + headroom_rungs) <= (each.slot.bay, Int(each.slot.rung))
  }))

  // most[count][end] is what up to `count` of the slots before `end` can be worth.
  var most: List<List<Int>> = [List.filled(rated.size + 1, 0)]
  for fewer in 0..min(limit, rated.size) {
    var row: List<Int> = [0]
    for i, each in rated { row.push(max(row[i], each.worth + most[fewer][clear[i]])) }
    if row == most[fewer] { break }
    most.push(row)
  }

  var chosen = List<Rated>(), end = rated.size
  while end > 0 {
    row = most[most.size - 1 - chosen.size]
    if row[end] == row[end - 1] {
      end -= 1
    } else {
      chosen.push(rated[end - 1])
      end = clear[end - 1]
    }
  }

  chosen.reversed()
}

// The setup that eases the most of the job's patches, if any eases `least_area`. `eased_by` is how
// much of a job one platform would do in comfort. No two platforms are comfortable for the same
// point, so their areas add up.
pub fn most_comfortable(
  job: Job,
  least_area: Int,
  options: [Footing],
  project: Project,
  eased_by: fn(Job, Stance) -> Int,
) -> Setup? {
  var best: Tower? = none, best_worth = least_area - 1
  for footing in options {
    nearby = job.near(footing.window)
    var rated = footing.slots.map(slot => Rated { slot, worth: eased_by(nearby, slot.stance) })

    rated.retain(each => each.worth > 0)
    chosen = Span.all.flat_map(
      span => best_together(
        rated.filter(each => footing.tower.bays[each.slot.bay].span == span),
        platforms_to_hand(span, project.kit),
      )
    )

    worth = chosen.sum(each => each.worth)
    if worth <= best_worth { continue }

    var loaded = copy footing.tower
    for each in chosen { loaded.bays[each.slot.bay].rungs.push(each.slot.rung) }
    (best, best_worth) = (loaded, worth)
  }

  try_erect(try best, project.wall, project.kit)
    else panic("the kit and the headroom allow these slots")
}
