// The project that's open, which is kept in the browser, and its history.
import storage
import extra/undo
import ./rules/project { Project }
import ./rules/sample
import ./rules/schedule { schedule_for }

var history = undo.History<Project>.new(max_steps: 200)

// Undo would erase what another tab has done, so the history ends there.
live saved = storage.slot("project", sample.sanctuary(), on.outside_change: @history.clear())

pub live project = @saved.value
pub live schedule = schedule_for(@project)
