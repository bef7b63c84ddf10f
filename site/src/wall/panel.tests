import test_tabs { BrowserTab, css, open_tab }
import ../helpers {
  ask_planner, choose_file, enter, is_complete, open_new_wall, open_wall, open_with,
  open_with_stored, propose, saved_in, scene_rows, shortfalls, side_by_side, small_church, tick,
  toast, totals,
}
import ../rules/helpers as rules { kit_with, project_with, rect, wall_with }
import ../rules/sample

with test_tabs

test "the wall is resized, within its limits and round what's on it" {
  tab = open_wall()
  enter(tab, "Wall width", "12.35")
  expect saved_in(tab).wall.bounds() == rect(0, 0, 1235, 700)
  enter(tab, "Wall height", "4.9")
  expect toast(tab) == "That would leave “Scene 1” off the wall. Move it first."
  enter(tab, "Wall height", "700")
  expect toast(tab) == "A wall can be 2 to 20 m wide, and 2 to 12 m high."
  expect tab.value("Wall height") == "7.00"
}

test "a scene is measured in, and takes its face along" {
  tab = open_wall()
  tab.click("Scene 1")
  enter(tab, "From the left", "1.5")
  enter(tab, "From the floor", "2")
  enter(tab, "Width", "2.25")
  enter(tab, "Height", "3")
  expect saved_in(tab).wall.items[..2].map(item => item.area)
    == [rect(150, 200, 375, 500), rect(230, 300, 270, 350)]

  for (field, text, range) in [
    ("Width", "0", "0.1 m to 8.5 m"),
    ("Height", "9", "0.1 m to 5.0 m"),
    ("From the left", "-1", "0.0 m to 7.75 m"),
    ("From the floor", "4.01", "0.0 m to 4.0 m"),
  ] {
    enter(tab, field, text)
    expect toast(tab)
      == "It has to stay on the wall, and be at least 0.1 m each way. Enter {range}."
  }

  expect saved_in(tab).wall.items[0].area == rect(150, 200, 375, 500)
}

test "the range that's given for a scene's place allows for a face that sticks out of it" {
  wall =
    wall_with(500, 400, [(:scene, rect(100, 100, 300, 300)), (:face, rect(270, 200, 320, 250))])
  tab = open_with(project_with(wall, kit_with([])))
  for label in ["Wall", "Scene 1"] { tab.click(label) }
  enter(tab, "From the left", "2.81")
  expect toast(tab).ends_with("Enter 0.0 m to 2.8 m.")
  enter(tab, "From the left", "2.8")
  expect saved_in(tab).wall.items[1].area.right == 500
}

test "a name that's half typed goes to its own item when another is chosen" {
  tab = open_wall()
  tab.click("Scene 3")
  tab.type("Name", "Nativity")
  tab.click("Scene 1")
  expect tab.value("Name") == "Scene 1"
  tab.click("Setups")
  expect shortfalls(tab) == ["Nativity is partly unreachable: 0.50 m²."]
}

test "a face that no longer needs fine work isn't given a platform" {
  tab = open_wall()
  tab.click("Face 2")
  tab.click("Needs fine work")
  expect tab.texts(css(".chips small")) == ["Scenes", "Other faces", "On the floor"]
  tab.click("Setups")
  expect tab.texts(css(".work li")) == ["Scene 1 4.00 m²"]
}

test "floor that's marked off limits sets aside the tower on it, until it's erased" {
  tab = open_wall()
  tab.click("Add")
  tab.click("Add off limits")
  expect tab.texts(css(".set-aside li")) == ["At 5.0 m: The floor at “Off limits 2” is off limits."]
  tab.click("Erase")
  expect tab.count(css(".set-aside")) == 0 and saved_in(tab) == small_church()
}

test "a scene that's added and then erased doesn't take another's face with it" {
  wall =
    wall_with(1000, 700, [(:scene, rect(300, 200, 700, 500)), (:face, rect(480, 330, 520, 380))])
  tab = open_with(project_with(wall, kit_with([])))
  for label in ["Wall", "Add", "Add scene", "Erase"] { tab.click(label) }
  expect saved_in(tab).wall == wall
}

test "a fixture's description says that what can be carried away shouldn't be drawn" {
  tab = open_wall()
  for label in ["Add", "Add fixture"] { tab.click(label) }
  expect tab.has_text(css(".meaning"), "don't draw something that can be carried away")
}

// This is as the page saved it before a face remembered its scene. The face is in A.
const earlier_plan = `{"title":"Test","wall":{"width":1000,"height":700,"items":[{"id":1,"kind":"scene","name":"A","area":{"left":400,"bottom":100,"right":800,"top":400},"motif":"saints","is_fine":true},{"id":2,"kind":"face","name":"Mary","area":{"left":500,"bottom":200,"right":540,"top":250},"motif":"saints","is_fine":true},{"id":3,"kind":"scene","name":"B","area":{"left":100,"bottom":100,"right":300,"top":300},"motif":"saints","is_fine":true}]},"kit":{"counts":[["tall_frame",4],["jack",4],["long_brace",2],["long_platform",1],["long_rail",1]]},"painter":{"height":160},"towers":[]}`

fn open_earlier_plan() -> BrowserTab {
  tab = open_with_stored("project", earlier_plan)
  tab.click("Wall")
  tab
}

fn scene_named_for_mary(tab: BrowserTab) -> Text {
  tab.click("Mary")
  tab.texts(css(".its-scene")).join("")
}

test "a scene that stops over another's face neither takes it along nor erases it" {
  between = each("nothing", "reload", "file", "propose", "erase")
  tab = open_earlier_plan()
  tab.click("B")
  enter(tab, "From the left", "4.5")
  if between == "reload" { tab.reload() }
  if between == "file" {
    for label in ["Plan", "Save as a file", "Undo"] { tab.click(label) }
    choose_file(tab, tab.downloads()[0].text())
    tab.click("Replace it")
  }

  // The planner's worker is sent the wall, and sends it back.
  if between == "propose" {
    tab.click("Setups")
    ask_planner(tab, propose)
    expect not saved_in(tab).towers.is_empty()
  }

  for label in ["Wall", "B"] { tab.click(label) }
  if between == "erase" { tab.click("Erase") } else { enter(tab, "From the floor", "4.5") }
  wall = saved_in(tab).wall
  expect wall.find(3)?.area == if between == "erase" { none } else { rect(450, 450, 650, 650) }
  expect wall.find(2)?.area == rect(500, 200, 540, 250)
  expect scene_named_for_mary(tab) == "Its scene is “A”."
}

test "an earlier plan's face keeps its scene until the face itself is moved" {
  tab = open_earlier_plan()
  tab.click("A")
  enter(tab, "Width", "0.5")
  expect scene_named_for_mary(tab)
    == "Its scene is “A”, which won't move or erase it while it's outside."

  tab.click("A")
  enter(tab, "Width", "4.0")
  enter(tab, "From the left", "5.0")
  expect saved_in(tab).wall.find(2)?.area == rect(600, 200, 640, 250)

  tab.click("Mary")
  enter(tab, "From the left", "2.0")
  expect scene_named_for_mary(tab) == "Its scene is “B”."
  for label in ["A", "Erase"] { tab.click(label) }
  expect saved_in(tab).wall.items.map(item => item.name) == ["Mary", "B"]

  tab.click("Mary")
  enter(tab, "From the left", "7.0")
  expect scene_named_for_mary(tab) == "It has no scene."
}

test "with the sample's border ticked the plan is complete, and that's kept until it's unticked" {
  set_time_limit(120s)
  tab = open_tab("/")
  tick(tab, "Harag border")
  expect totals(tab) == ["7", "6", "100%", "48%"] and is_complete(tab)
  expect saved_in(tab).towers == sample.sanctuary().towers
  tab.click("Whole plan")
  expect tab.texts(css(".scenes > div > *"))[..2] == ["Harag border", "Already painted"]
  row = "Harag border | Already painted | – | None | None"
  expect scene_rows(tab)[0] == row

  tab.reload()
  expect scene_rows(tab)[0] == row

  for label in ["Plan", "Save as a file"] { tab.click(label) }
  other = open_tab("/", browser: "another")
  choose_file(other, tab.downloads()[0].text())
  expect scene_rows(other)[0] == row

  tick(tab, "Harag border")
  expect totals(tab) == ["7", "6", "99%", "50%"] and saved_in(tab) == sample.sanctuary()
  expect shortfalls(tab) == ["Harag border is partly unreachable: 0.16 m²."]
}

test "only a scene has the tick, a new one's is off, and a name that's half typed is kept" {
  tab = open_new_wall(side_by_side, [4])
  for label in ["Wall", "Scene 1"] { tab.click(label) }
  tab.type("Name", "Nativity")
  tab.click("Already painted")
  expect saved_in(tab).wall.items[0].name == "Nativity" and tab.is_checked("Already painted")

  for label in ["Add", "Add scene"] { tab.click(label) }
  expect not tab.is_checked("Already painted")
  for label in ["Add", "Add face"] { tab.click(label) }
  expect not tab.is_visible("Already painted")
}
