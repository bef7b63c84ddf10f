// The project that's open, which is kept in the browser, and its history.
import storage
import extra/undo
import ./rules/project { Project, read_project }
import ./rules/sample
import ./rules/schedule { schedule_for }

var history = undo.History<Project>.new(max_steps: 200)

// Undo would erase what another tab has done, so the history ends there.
live saved = storage.slot(
  "project",
  sample.sanctuary(),
  from_text: read_project,
  on.outside_change: @history.clear(),
)

// What a drag would make of the project. It shows everywhere, but isn't saved.
var preview: Project? = none

pub live settled = @saved.value
pub live project = @preview else @settled
pub live schedule = schedule_for(@project)

pub live is_unreadable = @saved.is_unreadable
pub live can_undo = @history.can_undo()
pub live can_redo = @history.can_redo()

// Each call is one step to undo, unless it changes nothing.
pub fn replace_with(next: Project) {
  @preview = none
  if next == @settled { return }
  @history.record(@settled)
  @saved.set(next)
}

pub fn change(make_change: pure fn(edit Project)) {
  var next = copy @settled
  make_change(edit next)
  replace_with(next)
}

pub fn step_back() {
  var earlier = copy @settled
  if @history.undo(edit earlier) { @saved.set(earlier) }
}

pub fn step_forward() {
  var later = copy @settled
  if @history.redo(edit later) { @saved.set(later) }
}

pub fn show_preview(shown: Project) { @preview = shown }
pub fn end_preview() { @preview = none }
