import json
import test_tabs { BrowserTab, becomes_true, css, open_blank_tab, wait }
import ./rules/helpers as rules {
  avoiding_drips, kit_with, long_bay, plain_church, project_with, rect, wall_with,
}
import ./rules/project { Project }
import ./rules/rect as rects { Rect }
import ./rules/tower { Rung }
import ./rules/wall as walls { Kind }

// The painter is 160 cm tall, so he stoops below 0.8 m, stretches above 1.68 m, and reaches 2 m.
//
// - "Scene 1" is 2 m square, and all of it is reached from platforms at 3 m.
// - "Face 2" is in it, and is comfortable from there.
// - "Scene 3" is 1 m square. Its top 0.5 m is beyond the platform at 2 m that's below it.
// - "Off limits 4" is the last metre of the floor.
pub fn small_church() -> Project {
  wall = wall_with(1000, 700, [
    (:scene, rect(120, 300, 320, 500)),
    (:face, rect(200, 400, 240, 450)),
    (:scene, rect(550, 350, 650, 450)),
    (:off_limits, rect(900, 0, 1000, 10)),
  ])

  kit = kit_with([(:tall_frame, 6), (:short_frame, 2), (:long_platform, 2)])
  project_with(wall, kit, [long_bay(500, [4]), long_bay(100, [6])])
}

pub fn open_with_stored(key: Str, text: Str) -> BrowserTab {
  tab = open_blank_tab()
  tab.store(:local, key, text)
  tab.visit("/")
  tab
}

pub fn open_with(project: Project) -> BrowserTab {
  open_with_stored("project", json.encode(project))
}

pub fn saved_in(tab: BrowserTab) -> Project {
  json.try_decode<Project>(tab.stored(:local, "project") else "") else panic("no project is saved")
}

pub fn enter(tab: BrowserTab, field: Str, text: Str) {
  tab.type(field, text)
  tab.press("enter")
}

// Gives Open a plan a file with this text.
pub fn choose_file(tab: BrowserTab, text: Str) {
  tab.add_file("plan.json", "application/json", text.bytes)
  tab.type(css("input[type=file]"), "plan.json")
  wait(1s)
}

// The presses that ask the planner for each thing.
pub const propose: List<Text> = ["Propose setups"]
pub const fill_the_gaps: List<Text> = ["Improve", "Keep my setups and fill the gaps"]
pub const spare_his_back: List<Text> = ["Improve", "Add a setup to spare my back"]

pub fn ask_planner(tab: BrowserTab, presses: [Text]) {
  for label in presses { tab.click(label) }
  wait_for_planner(tab)
  expect tab.is_visible("Propose setups")
}

pub fn wait_for_planner(tab: BrowserTab) {
  expect becomes_true(60s, () => not tab.is_visible("Stop working it out"))
}

// The sheet's table of scenes. It ends on the Setups screen.
pub fn scene_rows(tab: BrowserTab) -> List<Text> {
  tab.click("Sheet")
  rows = tab.texts(css("#scenes tbody td")).chunks(5).map(row => row.join(" | "))
  tab.click("Setups")
  rows
}

pub fn shade(tab: BrowserTab, name: Str) -> Text {
  tab.attribute(css("#board .shade.{name}"), "d") else ""
}

// The setups, the moves, what's reached, and what's reached in comfort.
pub fn totals(tab: BrowserTab) -> List<Text> { tab.texts(css(".totals :not(.risk) > dd")) }
pub fn at_risk(tab: BrowserTab) -> Text { tab.texts(css(".totals .risk dd")).join("") }
pub fn is_complete(tab: BrowserTab) -> Bool { tab.count(css(".verdict.met")) == 1 }
pub fn shortfalls(tab: BrowserTab) -> List<Text> { tab.texts(css(".verdict li")) }

// The newest notice, without its button.
pub fn toast(tab: BrowserTab) -> Text {
  (tab.texts(css(".toast")).first() else "").replace(" ×", "")
}

// Moves the pointer to a point of the wall, given in centimetres.
pub fn aim(tab: BrowserTab, x: Int, y: Int) { tab.point_at(css("#board"), F64(x), F64(-y)) }

pub fn hold(tab: BrowserTab, from: (Int, Int), to: (Int, Int)) {
  aim(tab, from.0, from.1)
  tab.pointer_down()
  aim(tab, to.0, to.1)
}

pub fn drag(tab: BrowserTab, from: (Int, Int), to: (Int, Int)) {
  hold(tab, from, to)
  tab.pointer_up()
}

pub fn click_at(tab: BrowserTab, x: Int, y: Int) { drag(tab, (x, y), (x, y)) }
pub fn caption(tab: BrowserTab) -> Text { tab.texts(css(".board .caption")).join("") }

pub fn open_wall() -> BrowserTab {
  tab = open_with(small_church())
  tab.click("Wall")
  tab
}

// Ticks a scene as already painted, or unticks it. It ends on the Setups screen.
pub fn tick(tab: BrowserTab, scene: Str) {
  for label in ["Wall", scene, "Already painted", "Setups"] { tab.click(label) }
}

// As on any new wall, drips are avoided.
pub fn open_new_wall(things: [(Kind, Rect)], rungs: List<Rung>) -> BrowserTab {
  open_with(avoiding_drips(plain_church(things, [long_bay(100, rungs)])))
}

pub const side_by_side = [
  (Kind.scene, rect(120, 200, 320, 580)),
  (Kind.scene, rect(470, 200, 670, 580)),
]
