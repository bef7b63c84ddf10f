// This proves what the painter can count on when he's told that his plan is complete.
import ./coverage { is_all_comfortable }
import ./project { Project }
import ./reach { can_reach }
import ./schedule { schedule_for }
import ./wall { Item, is_in_full_view, needs_a_place }

// The painter who's told that his plan is complete never finds a part of a scene that he can't get
// to, or a fine face that he has to stoop or stretch for, among those that are left to paint.
pub proof fn a_complete_plan_can_be_painted(project: Project, item: Item) {
  require project.wall.items.has(item)

  spec is_scene_left = item.kind == :scene and not item.is_painted
  spec is_face_left = needs_a_place(item, project.wall)
  claim if schedule_for(project) returns schedule {
    if schedule.is_complete() and is_scene_left {
      every x: Int, y: Int {
        if item.area.has(x, y) {
          any place in schedule.places { can_reach(project.painter, place.stance, x, y) }
        }
      }
    }
  }

  claim if schedule_for(project) returns schedule {
    if schedule.is_complete() and is_face_left {
      any place in schedule.places { is_all_comfortable(item.area, place.stance, project.painter) }
    }
  }

  claim if schedule_for(project) returns schedule {
    if schedule.is_complete() and (is_scene_left or is_face_left) {
      is_in_full_view(project.wall, item.area)
    }
  }

  if schedule_for(project) returns schedule {
    prove if is_scene_left {
      any work in schedule.scenes { work.scene == item }
    }

    prove every work in schedule.scenes {
      every x: Int, y: Int {
        if work.coverage.missed.is_empty() and work.scene.area.has(x, y) {
          any share in work.coverage.shares {
            share.area.has(x, y) and can_reach(project.painter, share.place.stance, x, y)
          }
        }
      }
    }
  }
}

// The painter who has asked to avoid drips, and is told that his plan is complete, is never sent to
// paint above work that he finished at an earlier stage.
pub proof fn a_complete_plan_drips_on_nothing(project: Project, x: Int, low: Int, high: Int) {
  require project.avoids_drips and low < high
  claim if schedule_for(project) returns schedule {
    if schedule.is_complete() {
      every lower in schedule.scenes {
        every finished in lower.coverage.shares {
          every upper in schedule.scenes {
            every wet in upper.coverage.shares {
              if finished.area.has(x, low) and wet.area.has(x, high) {
                wet.place.stage <= finished.place.stage
              }
            }
          }
        }
      }
    }
  }

  if schedule_for(project) returns schedule {
    prove every work in schedule.scenes {
      every share in work.coverage.shares { schedule.brushwork().has(share) }
    }

    prove schedule.is_complete() == false or not schedule.is_at_risk(x, low)
  }
}
