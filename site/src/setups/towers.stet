// The changes that the painter makes to towers. One that can't be built is refused, with the
// reason.
import widgets/toasts
import ../document
import ../focus
import ../rules/kit { foot_margin }
import ../rules/placing
import ../rules/project { Project }
import ../rules/setup { fault_in }
import ../rules/tower { Tower, position_near }
import ../words { explain, range_advice }

pub fn refuse(reason: Str) { toasts.show(reason, kind: :warning) }

pub fn rebuild(tower: Tower) {
  claim before document.replace_plan(_) {
    fault_in(tower, document.project.wall, document.project.kit) returned none
  }

  claim before Project.replace_tower(_, changed) { changed == tower }

  if fault_in(tower, document.project.wall, document.project.kit) is some(fault) {
    return refuse(explain(fault))
  }

  document.change(project => project.replace_tower(tower))
}

pub fn move_to(tower: Tower, left: Int) {
  moved = Tower { ..tower, left: position_near(left) }
  last = tower.last_position(document.project.wall.width)
  if not foot_margin <= moved.left <= last {
    return refuse("{explain(:past_the_wall)} {range_advice(foot_margin, last)}")
  }

  rebuild(moved)
}

pub fn add_new() {
  tower = placing.starter_tower(document.project)
    else return refuse("No tower can be built here from these parts. See the Parts screen.")

  var next = copy document.project
  id = next.add_tower(tower)
  document.change_to(next)
  focus.show_tower(id)
}

pub fn remove(id: Int) {
  document.change(project => project.remove_tower(id))
  focus.show_whole_plan()
}

pub fn swap_with_stage(tower: Tower, stage: Int) {
  other = document.schedule.setups.get(stage)?.tower.id else return
  document.change(project => project.swap_towers(tower.id, other))
}

pub fn nudge(tower: Tower, is_rightward: Bool) {
  moved = placing.nudged(tower, is_rightward, document.project) else return refuse(
    "It can't stand any farther to the {if is_rightward { "right" } else { "left" }}."
  )

  rebuild(moved)
}

pub fn add_platform(tower: Tower, bay: Int) {
  fuller = placing.with_another_platform(tower, bay, document.project)
    else return refuse("That bay has no headroom for another platform.")

  rebuild(fuller)
}

pub fn add_bay(tower: Tower) { rebuild(placing.with_another_bay(tower, document.project)) }
