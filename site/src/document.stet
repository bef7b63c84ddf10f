// The project that's open, which is kept in the browser, and its history.
import storage
import extra/undo
import ./rules/drip_switch { after_change }
import ./rules/project { Project, read_project }
import ./rules/rect { area_of, within }
import ./rules/sample
import ./rules/schedule { schedule_for }
import ./rules/wall { Item }

pub const storage_key = "project"

// It forgets no step, since the first may be all that's left of a plan that was replaced.
var history = undo.History<Project>.new(max_steps: Size.largest())

// Undo would erase what another tab has done, so the history ends there.
live saved = storage.slot(
  storage_key,
  sample.sanctuary(),
  from_text: read_project,
  on.outside_change: @history.clear(),
)

// What a drag would make of the project. It shows everywhere, but isn't saved.
var preview: Project? = none

pub live settled = @saved.value
pub live project = @preview else @settled
pub live schedule = schedule_for(@project)
pub live at_risk = @schedule.at_risk()

pub live is_unreadable = @saved.is_unreadable
pub live can_undo = @history.can_undo()
pub live can_redo = @history.can_redo()

pub fn area_at_risk(scene: Item) -> Int { area_of(within(@at_risk, scene.area)) }

// Puts another plan in place of the open one, just as it is. Each call is one step to undo, unless
// it changes nothing.
pub fn replace_plan(next: Project) {
  @preview = none
  if next == @settled { return }
  @history.record(@settled)
  @saved.set(next)
}

// Takes a changed version of the open plan.
pub fn change_to(changed: Project) { replace_plan(after_change(@settled, changed)) }

pub fn change(make_change: pure fn(edit Project)) {
  var next = copy @settled
  make_change(edit next)
  change_to(next)
}

pub fn step_back() {
  var earlier = copy @settled
  if @history.undo(edit earlier) { @saved.set(earlier) }
}

pub fn step_forward() {
  var later = copy @settled
  if @history.redo(edit later) { @saved.set(later) }
}

pub fn show_preview(shown: Project) { @preview = shown }
pub fn end_preview() { @preview = none }
