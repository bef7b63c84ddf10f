// Proposes towers, and their order, for a plan that avoids drips. It works from a simple picture of
// the sharing, so each plan that it comes up with is ranked by what `schedule_for` makes of it.
import ./descent { and_below, in_strips_of, in_the_way_of, left_after, paint_down }
import ./footings { Footing, footings }
import ./goal { Goal, Strategy, strategies }
import ./groundwork { possible_job, within_reach, without_idle_platforms }
import ./job { Job, whole_job }
import ./kit { Part }
import ./order { moves_in, top_down }
import ./plain_planner { towers_to_add }
import ./project { Project }
import ./reach { platforms_of }
import ./rect { Rect, area_of, union, within }
import ./risk { out_of_order }
import ./schedule { Schedule, schedule_for }
import ./setup { Setup, try_erect }
import ./tower { Tower }
import ./visits { Visit, visits_for }

// A setup of a plan. One that isn't new is the painter's own, and is left as it is.
type Entry { setup: Setup, is_new: Bool }

fn setups_of(plan: [Entry]) -> List<Setup> { plan.map(entry => entry.setup) }
fn as_new(setups: [Setup]) -> List<Entry> { setups.map(setup => Entry { setup, is_new: true }) }
fn effort_of(setups: [Setup]) -> Int { setups.size + moves_in(setups) }

fn with_plan(project: Project, plan: [Entry]) -> Project {
  var planned = project, at = 0
  for entry in plan {
    if entry.is_new {
      planned.insert_tower(at, entry.setup.tower)
    } else {
      at = planned.towers.find(entry.setup.tower) else panic("it's his own")
    }

    at += 1
  }

  planned
}

// No plan can keep a ticked scene out of risk from the wall that's left above it.
fn avoidable_risk(schedule: Schedule) -> List<Rect> { union(out_of_order(schedule.brushwork())) }

// The lower the better: what's left out, then what's at risk, and then the setups and moves.
type Rank = (Int, Int, Int, Int)

fn rank_of(plan: [Entry], project: Project) -> Rank {
  schedule = schedule_for(with_plan(project, plan))
  (
    schedule.missed_area(),
    schedule.unserved_faces().size,
    area_of(avoidable_risk(schedule)),
    effort_of(schedule.setups),
  )
}

// What doesn't change while a plan is worked out. `needed` is what only a tower can do, and `job`
// is what towers have to do if nothing is to be at risk.
type Brief { project: Project, options: List<Footing>, needed: Job, job: Job }

// The floor comes last, so the towers also have to do all that's above what's needed of them.
fn brief_for(project: Project) -> Brief {
  options = footings(project.wall, project.kit)
  needed = possible_job(Project { ..project, towers: [] }, options)
  reachable = within_reach(whole_job(project.wall, project.painter), options)
  var above = needed.patches.map(patch => Rect { ..patch, top: project.wall.height })
  var faces = List<Rect>()
  for face in reachable.faces.sorted_by(each => each.bottom) {
    if needed.faces.has(face) or above.any(area => area.meets(face)) {
      above.push(Rect { ..face, top: project.wall.height })
      faces.push(face)
    }
  }

  job = Job {
    painter: project.painter,
    patches: union(above).flat_map(area => within(reachable.patches, area)),
    faces: faces.sorted_by(face => -face.top),
  }

  Brief { project, options, needed, job }
}

// A face is taken up as soon as it's in the way, so there's no call to start with the faces.
fn corner_strategies() -> List<Strategy> { strategies().filter(each => not each.is_faces_first) }

// Puts visits into the plan until the job is done. Each meets a goal, so the loop ends.
fn Brief.work_down(self, job: Job, take start: List<Entry>, strategy: Strategy) -> List<Entry> {
  var plan = start
  loop {
    left = left_after(job, setups_of(plan))
    var goal = strategy.next_goal(left) else return plan
    while in_the_way_of(goal, left) is some(higher) { goal = higher }
    plan = @with_a_visit(job, plan, goal, left)
  }
}

// Adds the visit that meets the goal, and gets the most of what's left done for its setups and
// moves. It goes last, or just before one of his own setups that might carry on from it.
fn Brief.with_a_visit(self, job: Job, plan: [Entry], goal: Goal, left: Job) -> List<Entry> {
  (setups, unfinished) = (setups_of(plan), left.patches + left.faces)
  var best: (Int, Visit)? = none, best_yield = 0.0
  var so_far = copy job
  for at in 0..=plan.size {
    if at > 0 { paint_down(edit so_far, platforms_of(setups[at - 1])) }
    might_carry_on = at < plan.size
      and not plan[at].is_new
      and platforms_of(setups[at])
        .any(stance => stance.sweep(left.painter).meets(and_below(goal.area())))
    if not (at == plan.size or might_carry_on) or in_the_way_of(goal, so_far) is not none {
      continue
    }

    // His later setups will finish the other strips.
    for visit in visits_for(goal, in_strips_of(so_far, unfinished), @options, @project) {
      worth = if at == plan.size {
        visit.worth
      } else {
        left.size() - left_after(so_far, visit.setups + setups[at..]).size()
      }

      // Putting up the first tower counts as a move here, or one setup would always look best.
      effort = effort_of(setups[..at] + visit.setups + setups[at..])
        - if setups.is_empty() { -1 } else { effort_of(setups) }
      if F64(worth) / F64(effort) > best_yield {
        (best, best_yield) = ((at, copy visit), F64(worth) / F64(effort))
      }
    }
  }

  (at, visit) = best else panic("a slot meets the goal")
  plan[..at] + as_new(visit.setups) + plan[at..]
}

// A plan that's being tidied. plain_planner.stet makes a change whenever the job still gets done.
// Here any change may put wall at risk, so each is only tried, and kept if it ranks no worse.
type Draft { plan: List<Entry>, rank: Rank }

// Takes the other plan in its place, if that's no worse.
fn Draft.consider(edit self, take other: List<Entry>, brief: Brief) {
  // This is much quicker than ranking it, and most fail here.
  if not brief.needed.after(setups_of(other)).is_done() { return }
  rank = rank_of(other, brief.project)
  if rank <= @rank { self = Draft { plan: other, rank } }
}

fn Draft.try_without_each_setup(edit self, brief: Brief) {
  for i in reverse 0..@plan.size {
    if @plan[i].is_new { @consider(@plan[..i] + @plan[i + 1..], brief) }
  }
}

fn Draft.try_without_idle_platforms(edit self, brief: Brief) {
  busy = schedule_for(with_plan(brief.project, @plan)).busy_places()
  for stage in 0..@plan.size {
    lighter = without_idle_platforms(@plan[stage].setup, stage, busy)
    if not @plan[stage].is_new or lighter == @plan[stage].setup.tower { continue }
    setup = try_erect(lighter, brief.project.wall, brief.project.kit) else continue
    @consider(@plan[..stage] + as_new([setup]) + @plan[stage + 1..], brief)
  }
}

// Puts a setup where another stands, just before or after it, if that saves a move.
fn Draft.try_on_shared_legs(edit self, brief: Brief) {
  for i in 0..@plan.size {
    if not @plan[i].is_new { continue }
    (tower, others) = (copy @plan[i].setup.tower, @plan[..i] + @plan[i + 1..])
    for j, other in others {
      if not tower.is_beside(other.setup.tower) { continue }
      moved = try_erect(
        Tower { ..tower, left: other.setup.tower.left },
        brief.project.wall,
        brief.project.kit,
      ) else continue
      for at in [j, j + 1] {
        rival = others[..at] + as_new([copy moved]) + others[at..]
        setups = setups_of(rival)
        if effort_of(setups) < effort_of(setups_of(@plan))
            and left_after(brief.job, setups).is_done() {
          @consider(rival, brief)
        }
      }
    }
  }
}

// Each of these can make way for another. A round that changes anything leaves fewer platforms, or
// as many and fewer moves, so the loop ends.
fn Brief.tidied(self, take plan: List<Entry>) -> Draft {
  var draft = Draft { rank: rank_of(plan, @project), plan }
  loop {
    before = copy draft.plan
    draft.try_without_each_setup(self)
    draft.try_without_idle_platforms(self)
    draft.try_on_shared_legs(self)
    if draft.plan == before { return draft }
  }
}

// A face goes to an earlier setup than was meant, if by then the wall above it has been reached,
// but out of order. This does the strips that are left at risk before anything else, if that helps.
fn Brief.with_risk_first(self, draft: Draft) -> Draft? {
  at_risk = in_strips_of(@job, avoidable_risk(schedule_for(with_plan(@project, draft.plan))))
  if at_risk.is_done() { return none }

  // It's usually a second platform that reaches wall out of order.
  var sparing = copy self
  for part in [Part.long_platform, Part.short_platform] {
    sparing.project.kit.counts[part] = min(1, @project.kit.available(part))
  }

  starts = corner_strategies().flat_map(strategy => {
    [@work_down(at_risk, [], strategy), sparing.work_down(at_risk, [], strategy)]
  })

  drafts = Set.of(starts).keys().map(start => @tidied(start + copy draft.plan))
  drafts.filter(other => other.rank < draft.rank).min_by(other => other.rank)
}

// What would be added with the switch off. On a small wall it's often the shortest, and safe too.
fn heedless_setups(project: Project) -> List<Setup> {
  towers = towers_to_add(Project { ..project, avoids_drips: false })
  top_down(
    towers.map(
      tower => try_erect(tower, project.wall, project.kit)
        else panic("a proposed tower can be built")
    )
  )
}

// Keeps the project's setups in their order, and adds those that it takes to finish without drips.
pub fn with_drip_gaps_filled(project: Project) -> Project {
  brief = brief_for(project)
  own = schedule_for(project).setups.map(setup => Entry { setup, is_new: false })
  var best = Draft { plan: copy own, rank: rank_of(own, project) }
  plans = corner_strategies().map(strategy => brief.work_down(brief.job, copy own, strategy))
  for plan in plans + [own + as_new(heedless_setups(project))] {
    draft = brief.tidied(plan)
    if draft.rank < best.rank { best = draft }
  }

  while brief.with_risk_first(best) is some(safer) { best = safer }
  with_plan(project, best.plan)
}
