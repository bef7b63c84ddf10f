import ./helpers { any_project, kit_with, long_bay, project_with, rect, wall_with }
import ./wall { Wall }

fn is_buildable(tower: Tower, project: Project) -> Bool {
  try_erect(tower, project.wall, project.kit) is not none
}

test "there's a tower to start from whenever one of a single bay can be built" (seed: u64) {
  project = any_project(seed)
  var is_possible = false
  for left in 0..project.wall.width by 10 {
    for span in Span.all {
      for rung in 1..=24 {
        if is_buildable(Tower { left, bays: [Bay { span, rungs: [rung] }] }, project) {
          is_possible = true
        }
      }
    }
  }

  starter = starter_tower(project)
  expect starter.map(tower => is_buildable(tower, project)) == if is_possible { true } else { none }
}

test "a new tower starts under wall that it might reach, and not under what's hidden" {
  wall = wall_with(1000, 800, [
    (:scene, rect(100, 0, 150, 100)), (:fixture, rect(100, 0, 150, 100)),
    (:scene, rect(700, 300, 750, 400)),
  ])
  expect starter_tower(project_with(wall, kit_with([]))) == long_bay(600, [4])
}

test "a nudge goes to the next place where the tower can stand" (seed: u64) {
  project = any_project(seed)
  for tower in project.towers {
    var possible = List<Tower>()
    for left in 0..=2000 by 10 {
      if is_buildable(Tower { ..tower, left }, project) { possible.push(Tower { ..tower, left }) }
    }

    expect nudged(tower, true, project) == possible.first_where(moved => moved.left > tower.left)
    expect nudged(tower, false, project) == possible.last_where(moved => moved.left < tower.left)
  }
}

test "a platform is added whenever some rung could take it" (seed: u64) {
  project = any_project(seed)
  for tower in project.towers {
    for bay in 0..tower.bays.size {
      var possible = List<Tower>()
      for rung in 1..=24 {
        var fuller = copy tower
        fuller.bays[bay].rungs.push(rung)
        fuller.bays[bay].rungs.sort()
        if is_buildable(fuller, project) { possible.push(fuller) }
      }

      if possible.is_empty() { continue }
      expect with_another_platform(tower, bay, project) is some(added) and possible.has(added)
    }
  }
}

test "a bay that's added on the left leaves the platform where it was" {
  wider = with_another_bay(long_bay(700, [4]), project_with(Wall(1000, 800), kit_with([])))
  expect wider == Tower { left: 450, bays: [Bay { span: :long }, Bay { span: :long, rungs: [4] }] }
}
