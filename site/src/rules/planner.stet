// What the painter can ask the planner for, but for sparing his back, which is in easing.stet. It
// only proposes: `schedule_for` judges what it comes up with, as it does a tower placed by hand.
import ./drip_planner { with_drip_gaps_filled }
import ./plain_planner { towers_to_add }
import ./project { Project }
import ./setup { fault_in }
import ./soundness { can_be_built }
import ./tower { Tower }

// A fresh plan, in place of the project's own setups.
pub fn with_setups_proposed(project: Project) -> Project {
  with_gaps_filled(Project { ..project, towers: [] })
}

// Keeps the project's setups, and adds those that it takes to finish.
pub fn with_gaps_filled(project: Project) -> Project {
  if project.avoids_drips { return with_drip_gaps_filled(project) }

  var planned = project
  for tower in towers_to_add(project) { planned.add_tower(tower) }
  planned
}

// What he's left with when a fresh plan has no tower. One that's set aside borrows nothing, and may
// fit again. On a wall with no scene, the work is still to be drawn.
pub fn without_setups(project: Project) -> Project {
  spec has_a_scene = any item in project.wall.items { item.kind == :scene }
  claim identical(result, Project { ..project, towers: result.towers })
  claim every tower: Tower {
    result.towers.has(tower)
      == (project.towers.has(tower)
        and not (has_a_scene and can_be_built(tower, project.wall, project.kit)))
  }

  if project.wall.all(:scene).is_empty() { return project }
  var towers = List<Tower>()
  for tower in project.towers {
    if fault_in(tower, project.wall, project.kit) is not none { towers.push(tower) }
  }

  Project { ..project, towers }
}
