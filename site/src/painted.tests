// The tick on a scene that's already painted, from its panel to the sheet.
import test_tabs { BrowserTab, css, open_tab }
import ./helpers {
  ask_planner, at_risk, choose_file, fill_the_gaps, is_complete, open_with, propose, saved_in,
  scene_rows, shortfalls, spare_his_back, toast, totals,
}
import ./rules/helpers as rules { avoiding_drips, long_bay, plain_church, rect, ticked }
import ./rules/rect as rects { Rect }
import ./rules/sample
import ./rules/tower { Rung }
import ./rules/wall { Kind }

with test_tabs

// A second call unticks it.
fn tick(tab: BrowserTab, scene: Str) {
  for label in ["Wall", scene, "Already painted", "Setups"] { tab.click(label) }
}

// As on any new wall, drips are avoided.
fn open_new_wall(things: [(Kind, Rect)], rungs: List<Rung>) -> BrowserTab {
  open_with(avoiding_drips(plain_church(things, [long_bay(100, rungs)])))
}

const side_by_side = [
  (Kind.scene, rect(120, 200, 320, 580)),
  (Kind.scene, rect(470, 200, 670, 580)),
]

test "with the sample's border ticked the plan is complete, and that's kept until it's unticked" {
  set_time_limit(120s)
  tab = open_tab("/")
  tick(tab, "Harag border")
  expect totals(tab) == ["7", "6", "100%", "48%"] and is_complete(tab)
  expect saved_in(tab).towers == sample.sanctuary().towers
  tab.click("Whole plan")
  expect tab.texts(css(".scenes > div > *"))[..2] == ["Harag border", "Already painted"]
  row = "Harag border | Already painted | – | None | None"
  expect scene_rows(tab)[0] == row

  tab.reload()
  expect scene_rows(tab)[0] == row

  for label in ["Plan", "Save as a file"] { tab.click(label) }
  other = open_tab("/", browser: "another")
  choose_file(other, tab.downloads()[0].text())
  expect scene_rows(other)[0] == row

  tick(tab, "Harag border")
  expect totals(tab) == ["7", "6", "99%", "50%"] and saved_in(tab) == sample.sanctuary()
  expect shortfalls(tab) == ["Harag border is partly unreachable: 0.16 m²."]
}

test "with the top of the sample ticked, fewer setups are proposed" {
  set_time_limit(120s)
  tab = open_tab("/")
  for scene in ["Harag border", "Host of angels"] { tick(tab, scene) }
  expect totals(tab) == ["7", "6", "100%", "52%"]
  ask_planner(tab, propose)
  expect totals(tab)[..3] == ["5", "4", "100%"]
  expect tab.count(css(".faces dd")) == 4 and not tab.texts(css(".faces dd")).has("No platform")
}

test "only the scene that isn't ticked is counted, listed and planned for" {
  tab = open_new_wall(side_by_side, [4, 8])
  right_is_listed: List<Text> = ["Scene 2 is partly unreachable: 7.36 m²."]
  expect totals(tab)[2] == "51%" and shortfalls(tab) == right_is_listed

  tick(tab, "Scene 2")
  expect totals(tab) == ["1", "0", "100%", "48%"] and is_complete(tab)
  ask_planner(tab, fill_the_gaps)
  expect toast(tab) == "There's nothing left that needs a tower."

  tab.click("Undo")
  tick(tab, "Scene 1")
  tab.click("Setup 1")
  expect tab.is_visible("Nothing is painted from here.")
  expect totals(tab)[2] == "3%" and shortfalls(tab) == right_is_listed

  ask_planner(tab, propose)
  [tower] = saved_in(tab).towers[..] else panic("one is proposed")
  expect tower.left < 470 and 670 < tower.right() and is_complete(tab)
}

test "with every scene ticked, it says so, and his setup stays until he proposes afresh" {
  tab = open_new_wall(side_by_side, [4, 8])
  for scene in ["Scene 1", "Scene 2"] { tick(tab, scene) }
  expect totals(tab) == ["1", "0", "–", "–"] and tab.is_visible("Everything is painted.")

  before = saved_in(tab)
  ask_planner(tab, spare_his_back)
  expect saved_in(tab) == before
  ask_planner(tab, propose)
  expect toast(tab)
    == "There's nothing left that needs a tower. Removed 1 setup. Undo brings it back."
  expect saved_in(tab).towers.is_empty()
}

test "everything isn't painted while a fine face is left" {
  tab = open_new_wall([side_by_side[0], (Kind.face, rect(500, 300, 540, 350))], [4])
  tick(tab, "Scene 1")
  expect totals(tab)[2..] == ["–", "–"] and not tab.is_visible("Everything is painted.")
  expect shortfalls(tab)
    == ["Face 2 is fine work, and no one platform has it within comfortable reach."]
}

test "a ticked scene's face needs no platform, and another scene's still has one" {
  things = [
    (Kind.scene, rect(120, 400, 320, 580)),
    (Kind.face, rect(200, 420, 240, 540)),
    (Kind.scene, rect(120, 200, 320, 390)),
    (Kind.face, rect(200, 300, 240, 350)),
  ]
  tab = open_new_wall(things, [4])
  expect shortfalls(tab) == [
    "Face 2 is too tall for fine work from one platform, which allows 0.93 m.",
    "Scene 1 is partly unreachable: 3.36 m².",
  ]

  tick(tab, "Scene 1")
  expect shortfalls(tab).is_empty() and is_complete(tab)
  expect tab.texts(css(".work li")) == ["Scene 3 3.80 m²", "Face: Face 4 from 2.0 m"]

  for label in ["Wall", "Face 2"] { tab.click(label) }
  expect tab.texts(css(".its-scene"))
    == ["Its scene is “Scene 1”, which is already painted, so it needs no platform."]
}

test "wall that a ticked scene shares is still painted for the other" {
  tab = open_new_wall(
    [(Kind.scene, rect(120, 300, 320, 580)), (Kind.scene, rect(120, 200, 320, 350))],
    [4],
  )
  tick(tab, "Scene 1")
  expect tab.texts(css(".work li")) == ["Scene 2 3.00 m²"]
  expect totals(tab)[2..] == ["100%", "43%"] and is_complete(tab)
}

test "a ticked scene under one that's left is at risk, and no setup is added for that" {
  tab = open_new_wall(
    [(Kind.scene, rect(120, 400, 320, 580)), (Kind.scene, rect(120, 250, 320, 350))],
    [8],
  )
  tick(tab, "Scene 2")
  expect at_risk(tab) == "2.00 m²"
  expect shortfalls(tab) == ["Scene 2 is already painted, and has 2.00 m² at risk from drips."]
  expect scene_rows(tab)[1] == "Scene 2 | Already painted | – | None | 2.00 m²"

  ask_planner(tab, fill_the_gaps)
  expect toast(tab) == "No setup was found that would take the rest out of risk."
  tab.click("Avoid drips")
  expect at_risk(tab) == "2.00 m²" and is_complete(tab)
}

test "only a scene has the tick, a new one's is off, and a name that's half typed is kept" {
  tab = open_new_wall(side_by_side, [4])
  for label in ["Wall", "Scene 1"] { tab.click(label) }
  tab.type("Name", "Nativity")
  tab.click("Already painted")
  expect saved_in(tab).wall.items[0].name == "Nativity" and tab.is_checked("Already painted")

  for label in ["Add", "Add scene"] { tab.click(label) }
  expect not tab.is_checked("Already painted")
  for label in ["Add", "Add face"] { tab.click(label) }
  expect not tab.is_visible("Already painted")
}

test "a ticked scene stays in each drawing, with a mark" {
  tab = open_new_wall(side_by_side, [4, 8])
  expect tab.count(css(".tick")) == 0

  tick(tab, "Scene 2")
  expect tab.texts(css(".key li")).last() == "Already painted"
  expect tab.count(css(".filmstrip .tick")) == 3 and tab.count(css(".filmstrip .scene")) == 6
  for screen in ["Setups", "Wall"] {
    tab.click(screen)
    expect tab.count(css("#board svg")) == 2 and tab.count(css("#board .tick")) == 1
    expect tab.count(css("#board [transform^='translate(475 -575)'] > .tick")) == 1
  }

  tab.click("Sheet")
  expect tab.count(css(".stage .tick")) == 2
}

test "once the floor serves what's left of the sample, Propose removes the setups" {
  set_time_limit(120s)
  tab = open_with(ticked(sample.sanctuary(), [1, 2, 3, 4, 5]))
  ask_planner(tab, fill_the_gaps)
  expect totals(tab)[0] == "7"

  ask_planner(tab, propose)
  expect totals(tab) == ["0", "0", "100%", "71%"]
  expect toast(tab)
    == "There's nothing left that needs a tower. Removed 7 setups. Undo brings them back."
  tab.click("Sheet")
  expect tab.texts(css(".work li")) == ["The monks 3.72 m²", "Crosses 2.48 m²"]
  expect tab.is_visible("No parts are needed.")

  tab.click("Undo")
  expect totals(tab)[0] == "7" and totals(tab)[3] == "73%"
  for scene in ["The monks", "Crosses"] { tick(tab, scene) }
  ask_planner(tab, propose)
  expect saved_in(tab).towers.is_empty()
}
