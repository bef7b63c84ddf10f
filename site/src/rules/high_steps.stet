// Every step counts as floor, however high, since the drawing can't tell whether it has stairs. So
// the painter is warned of the high ones that he's sent to stand on.
import ./coverage { Share }
import ./floor { Tread, can_stand_on, has_level }
import ./project { Project }
import ./schedule { Schedule, schedule_for, shares_for }
import ./wall { Item, Wall }

// A step that's any higher above the main floor needs a safe way up, and a rail.
const highest_low_step = 100

// The high steps that he stands on to paint a scene or a face.
pub fn high_steps_in(schedule: Schedule, wall: Wall) -> List<Item> {
  claim every step in result {
    wall.items.has(step) and step.kind == :step and step.area.top > 100
  }

  work = schedule.shares() + shares_for(schedule.faces)
  from_the_floor = work.filter(share => share.place.stage == schedule.floor_stage())
  wall.all(:step).filter(step => {
    step.area.top > highest_low_step and from_the_floor.any(share => is_stood_on(step, share))
  })
}

// A stretch of floor may run over several steps. He stands on it in front of his work, or at the
// end that's nearest.
fn is_stood_on(step: Item, share: Share) -> Bool {
  stance = share.place.stance
  left = min(max(share.area.left, stance.left), stance.right - 1)
  right = max(min(share.area.right, stance.right), stance.left + 1)
  step.area.top == stance.level and step.is_over(left, right)
}

// He's never sent to paint a scene or a face from floor that's more than 1 m up, without being told
// of a step that's just that high, and is part of that floor.
pub proof fn he_is_warned_of_high_floor(project: Project, share: Share) {
  require share.place.stance.level > 100 and not share.area.is_empty()

  spec stance = share.place.stance
  claim if schedule_for(project) returns schedule
      and high_steps_in(schedule, project.wall) returns named {
    if share.place.stage == schedule.setups.size and is_work_of(schedule, share) {
      any step in named {
        step.area.top == stance.level and step.is_over(stance.left, stance.right)
      }
    }
  }

  if schedule_for(project) returns schedule {
    if share.place.stage == schedule.setups.size and is_work_of(schedule, share) {
      prove schedule.places.has(share.place)
      prove (schedule.shares() + shares_for(schedule.faces)).has(share)
      a_step_is_under_him(project.wall, share)
    }
  }
}

spec fn is_work_of(schedule: Schedule, share: Share) -> Bool {
  (any work in schedule.scenes { work.coverage.shares.has(share) }) or any work in schedule.faces {
    work.place == share.place and share.grade == :comfortable and work.face.area == share.area
  }
}

proof fn a_step_is_under_him(wall: Wall, share: Share) {
  spec stance = share.place.stance

  require can_stand_on(wall, Tread { left: stance.left, right: stance.right, level: stance.level })
  require stance.level > 0 and not share.area.is_empty()

  claim any step in wall.items {
    step.kind == :step and is_stood_on(step, share) and step.is_over(stance.left, stance.right)
  }

  prove has_level(wall, min(max(share.area.left, stance.left), stance.right - 1), stance.level)
}
