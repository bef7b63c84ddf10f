// Starting over, and plans as files. Each takes the place of the open plan, and can be undone.
import browser
import icons { Icon }
import json
import uploads
import widgets/menus
import widgets/toasts
import ./about
import ./document
import ./focus
import ./rules/project { Project, read_project }
import ./rules/sample
import ./screens { Screen }
import ./wall/editor

fn open(project: Project, screen: Screen, news: Str) {
  document.replace_with(project)
  editor.select(none)
  focus.show_whole_plan()
  screens.go_to(screen)
  toasts.show(if document.can_undo { "{news} Undo brings your plan back." } else { news })
}

// The same parts and the same painter are likely to serve for the next wall.
fn start_new_wall() {
  open(
    Project { ..document.settled, title: "A new wall", wall: sample.blank_wall(), towers: [] },
    :wall,
    "Started a new wall.",
  )
}

action open_file(file: File) {
  queue if running

  text = await Files.read_text(file)
  match read_project(text else "") {
    some(project) => open(project, :setups, "Opened the plan.")
    none => toasts.show("That file isn't a scaffold plan, or it's damaged.", kind: :error)
  }
}

fn save_file() {
  Files.download(File([json.encode(document.settled)], "scaffold-plan.json"))
}

pub view FileMenu() {
  <uploads.FileButton
    class="ghost icon"
    aria-label="Open a plan"
    data-tip="Open a plan"
    accept=".json,application/json"
    multiple={false}
    on.files={for file in value { open_file(file) }}
  >
    <Icon name={icons.folder_open}/>
  </uploads.FileButton>
  <menus.Menu class="ghost">
    view label() { "Plan" <Icon name={icons.chevron_down}/> }
    <menus.MenuItem on.click={start_new_wall()}>"Start a new wall"</menus.MenuItem>
    <menus.MenuItem on.click={open(sample.sanctuary(), :setups, "Opened the sample.")}>
      "Open the sample church"
    </menus.MenuItem>
    <menus.MenuItem on.click={save_file()}>"Save as a file"</menus.MenuItem>
    <menus.MenuItem class="narrow-only" on.click={about.show()}>"How it works"</menus.MenuItem>
  </menus.Menu>
}
