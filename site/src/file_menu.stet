// Starting over, and plans as files. Each takes the place of the open plan, if the painter agrees.
import browser
import icons { Icon }
import json
import uploads
import widgets/dialog
import widgets/menus
import widgets/toasts
import ./about
import ./document
import ./focus
import ./rules/project { Project, read_project }
import ./rules/sample
import ./screens { Screen }
import ./unreadable { UnreadableMenuItems }
import ./wall/editor

// It asks first, if work would be lost.
action offer_to_open(project: Project, screen: Screen, news: Str) {
  queue if running

  if would_lose_work(project) and not await agrees_to_replace() { return }

  is_change = project != document.settled
  document.replace_plan(project)
  editor.select(none)
  focus.show_whole_plan()
  screens.go_to(screen)
  toasts.show(if is_change { "{news} Undo brings your plan back." } else { news })
}

fn would_lose_work(next: Project) -> Bool {
  document.settled != next and document.settled != sample.sanctuary()
}

fn agrees_to_replace() -> Bool {
  await dialog.confirm(
    "Replace the plan that's open?",
    detail: "This browser keeps one plan, and Undo only lasts until the page is closed or reloaded, or another tab changes the plan. If you'll want this one again, keep it for now, and choose Plan → Save as a file.",
    accept: "Replace it",
    decline: "Keep it",
    is_destructive: true,
  )
}

// The same parts and the same painter are likely to serve for the next wall.
fn start_new_wall() {
  offer_to_open(
    Project {
      title: "A new wall",
      wall: sample.blank_wall(),
      kit: document.settled.kit,
      painter: document.settled.painter,
      avoids_drips: true,
    },
    :wall,
    "Started a new wall.",
  )
}

action open_file(file: File) {
  queue if running

  text = await Files.read_text(file)
  match read_project(text else "") {
    some(project) => offer_to_open(project, :setups, "Opened the plan.")
    none => toasts.show("That file isn't a scaffold plan, or it's damaged.", kind: :error)
  }
}

fn save_file() {
  Files.download(File([json.encode(document.settled)], "scaffold-plan.json"))
}

pub view FileMenu() {
  <uploads.FileButton
    class="ghost icon"
    aria-label="Open a plan"
    data-tip="Open a plan"
    accept=".json,application/json"
    multiple={false}
    on.files={for file in value { open_file(file) }}
  >
    <Icon name={icons.folder_open}/>
  </uploads.FileButton>
  <menus.Menu class="ghost">
    view label() { "Plan" <Icon name={icons.chevron_down}/> }
    <menus.MenuItem on.click={start_new_wall()}>"Start a new wall"</menus.MenuItem>
    <menus.MenuItem on.click={offer_to_open(sample.sanctuary(), :setups, "Opened the sample.")}>
      "Open the sample church"
    </menus.MenuItem>
    <menus.MenuItem on.click={save_file()}>"Save as a file"</menus.MenuItem>
    <UnreadableMenuItems/>
    <menus.MenuItem class="narrow-only" on.click={about.show()}>"How it works"</menus.MenuItem>
  </menus.Menu>
}
