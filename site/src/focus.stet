// Which part of the plan is being looked at.
import ./document

// A setup is known by its tower's id, since its number changes as others come and go.
type Focus = whole_plan | tower(id: Int) | floor

var focus: Focus = if document.schedule.setups.first() is some(first) {
  :tower(first.tower.id)
} else {
  :whole_plan
}

// It's none for the whole plan, which is also what shows if the chosen setup has gone.
pub live stage: Int? = match @focus {
  :whole_plan => none
  :tower(id) => document.schedule.stage_of(id)
  :floor => document.schedule.floor_stage()
}

pub live setup = if @stage is some(stage) { document.schedule.setups.get(stage) } else { none }

pub fn show_whole_plan() { @focus = :whole_plan }
pub fn show_tower(id: Int) { @focus = :tower(id) }

pub fn show_stage(number: Int) {
  @focus = if document.schedule.setups.get(number) is some(chosen) {
    :tower(chosen.tower.id)
  } else {
    :floor
  }
}
