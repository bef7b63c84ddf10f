// This proves what the painter can count on when he ticks a scene as already painted.
import ./coverage { Coverage }
import ./painted { Painted, is_in_a_scene_left, is_painted_wall }
import ./project { Project }
import ./rect { covers }
import ./risk { is_at_risk }
import ./schedule { FaceWork, SceneWork, Schedule, schedule_for }
import ./schedule_terms { is_kept_but_for_faces }
import ./sketch { with_item }
import ./wall { Item, Wall, is_hidden }

// The tick is part of the wall, and the rest of the plan is worked out from what's saved.
pub proof fn unticking_gives_back_the_same_wall(wall: Wall, scene: Item) {
  require wall.items.has(scene) and scene.kind == :scene and not scene.is_painted
  claim if with_item(wall, Item { ..scene, is_painted: true }) returns changed {
    changed is some(ticked)
      and ticked.items.has(Item { ..scene, is_painted: true })
      and if with_item(ticked, scene) returns unticked {
        unticked is some(back) and identical(back, wall)
      }
  }
}

// Wall is given to a place, or is called unreachable, just when a scene that isn't ticked has it.
pub proof fn only_what_is_left_is_planned(project: Project, x: Int, y: Int) {
  claim if schedule_for(project) returns schedule {
    is_in_a_scene_left(project.wall, x, y)
      == any work in schedule.scenes { is_planned(work.coverage, x, y) }
  }

  if schedule_for(project) returns schedule {
    scenes_follow_the_wall(schedule.scenes, project.wall, x, y)
  }
}

spec fn is_planned(coverage: Coverage, x: Int, y: Int) -> Bool {
  (any share in coverage.shares { share.area.has(x, y) }) or covers(coverage.missed, x, y)
}

proof fn scenes_follow_the_wall(scenes: [SceneWork], wall: Wall, x: Int, y: Int) {
  require scenes.map(work => work.scene)
    == wall.items.filter(item => item.kind == :scene and not item.is_painted)
  claim is_in_a_scene_left(wall, x, y) == any work in scenes { work.scene.area.has(x, y) }
}

// The painter who has asked to avoid drips, and is told that his plan is complete, has no scene
// left to paint above one that he has ticked, unless that wall is hidden or is still to be painted.
pub proof fn a_complete_plan_drips_on_nothing_ticked(
  project: Project,
  scene: Item,
  x: Int,
  low: Int,
  high: Int,
) {
  require project.avoids_drips and low < high
  require project.wall.items.has(scene) and scene.kind == :scene and scene.is_painted
  require scene.area.has(x, low)
  require not is_hidden(project.wall, x, low) and not is_in_a_scene_left(project.wall, x, low)
  claim if schedule_for(project) returns schedule {
    if schedule.is_complete() and every work in schedule.faces { not work.face.area.has(x, low) } {
      not is_in_a_scene_left(project.wall, x, high)
    }
  }

  only_what_is_left_is_planned(project, x, high)
  if schedule_for(project) returns schedule {
    prove every work in schedule.scenes {
      every share in work.coverage.shares { schedule.places.has(share.place) }
    }

    nothing_is_planned_above_finished_wall(schedule, x, low, high)
    it_stays_finished(schedule.painted, project.wall, schedule.faces, x, low)
  }
}

proof fn it_stays_finished(painted: Painted, wall: Wall, faces: [FaceWork], x: Int, y: Int) {
  require is_kept_but_for_faces(painted, wall, faces) and is_painted_wall(wall, x, y)
  claim covers(painted.finished, x, y) or any work in faces { work.face.area.has(x, y) }
}

proof fn nothing_is_planned_above_finished_wall(schedule: Schedule, x: Int, low: Int, high: Int) {
  require schedule.avoids_drips and low < high
  require every work in schedule.scenes {
    every share in work.coverage.shares { share.place.stage >= 0 }
  }

  claim if schedule.is_complete() and covers(schedule.painted.finished, x, low) {
    every work in schedule.scenes { not is_planned(work.coverage, x, high) }
  }
}
