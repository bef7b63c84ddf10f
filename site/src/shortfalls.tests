import test_tabs { css, open_tab }
import ./helpers {
  ask_planner, at_risk, enter, fill_the_gaps, is_complete, open_new_wall, open_with, propose,
  saved_in, scene_rows, shortfalls, side_by_side, tick, toast, totals,
}
import ./rules/helpers as rules {
  avoiding_drips, crossed_setups, long_bay, plain_church, rect, tall_scene, wall_with,
}
import ./rules/project { Project }
import ./rules/rect as rects { Rect }
import ./rules/sample
import ./rules/wall as walls { Kind }

with test_tabs

// The wall is 6 m by 4 m. It has the sample's parts, a painter of 170 cm, and no towers.
fn chapel(things: [(Kind, Rect)]) -> Project {
  var wall = wall_with(600, 400, things)
  for fixture in wall.all(:fixture) { expect wall.put(Item { ..fixture, name: "Cupboard" }) }
  Project { ..sample.sanctuary(), wall, towers: [] }
}

const low_scene = (Kind.scene, rect(100, 0, 400, 200))

test "wall behind a cupboard isn't reached, though it is above floor that's off limits" {
  tab = open_with(chapel([low_scene, (:fixture, rect(200, 0, 280, 250))]))
  expect totals(tab) == ["0", "0", "73%", "34%"]
  expect shortfalls(tab)
    == ["Scene 1 is partly unreachable: 1.60 m², including what's hidden by “Cupboard”."]
  expect tab.count(css(".verdict.met")) == 0

  other = open_with(chapel([low_scene, (:off_limits, rect(200, 0, 280, 10))]))
  expect totals(other)[2] == "100%" and other.count(css(".verdict.met")) == 1
}

test "what a step and a cupboard both hide counts once, and gets no setup" {
  tab = open_with(chapel([
    low_scene,
    (:step, rect(200, 0, 300, 40)),
    (:fixture, rect(220, 0, 280, 250)),
  ]))
  ask_planner(tab, propose)
  expect saved_in(tab).towers.is_empty() and totals(tab)[2] == "77%"
  expect shortfalls(tab) == [
    "Scene 1 is partly unreachable: 1.36 m², including what's hidden by “Step 2” and “Cupboard”.",
  ]
}

test "no setup is proposed for a scene that's all behind a cupboard" {
  tab = open_with(chapel([(:scene, rect(200, 220, 230, 290)), (:fixture, rect(200, 0, 280, 300))]))
  ask_planner(tab, propose)
  expect totals(tab) == ["0", "0", "0%", "0%"]
  expect shortfalls(tab)
    == ["Scene 1 is wholly unreachable: 0.21 m², including what's hidden by “Cupboard”."]
}

test "a fine face that's partly behind a cupboard has no place, and the cupboard is named" {
  tab = open_with(chapel([
    low_scene,
    (:fixture, rect(200, 0, 280, 130)),
    (:face, rect(220, 100, 260, 150)),
  ]))
  expect tab.texts(css(".faces dd")) == ["No platform"]
  expect shortfalls(tab) == [
    "Face 3 is fine work, and is partly hidden by “Cupboard”.",
    "Scene 1 is partly unreachable: 1.04 m², including what's hidden by “Cupboard”.",
  ]
}

test "each thing that hides some of a face is named, and one that only touches it isn't" {
  tab = open_with(chapel([
    (:face, rect(200, 10, 260, 150)),
    (:step, rect(100, 0, 210, 20)),
    (:step, rect(250, 0, 300, 20)),
    (:step, rect(260, 0, 300, 40)),
    (:step, rect(100, 0, 300, 10)),
    (:fixture, rect(200, 0, 260, 150)),
  ]))
  expect shortfalls(tab)
    == ["Face 1 is fine work, and is wholly hidden by “Step 2”, “Step 3” and “Cupboard”."]
}

test "with the switch on, a scene with wall at risk is listed wherever unreachable ones are" {
  tab = open_with(plain_church([tall_scene], crossed_setups))
  tab.click("Avoid drips")
  for screen in ["Setups", "Parts", "Sheet"] {
    tab.click(screen)
    expect shortfalls(tab) == ["Scene 1 has 2.00 m² at risk from drips."] and not is_complete(tab)
  }
}

test "a third setup, added by hand, completes the plan for as long as it comes last" {
  tab = open_with(avoiding_drips(plain_church([tall_scene], crossed_setups)))
  tab.click("New setup")
  enter(tab, "Left leg at", "1")
  tab.type("Height of platform 1 of bay 1", "1.0 m")
  expect tab.texts(css(".work li")) == ["Scene 1 2.00 m²"]
  expect totals(tab) == ["3", "0", "100%", "74%"] and at_risk(tab) == "0.00 m²" and is_complete(tab)

  tab.click("Earlier")
  expect at_risk(tab) == "2.00 m²" and not is_complete(tab)
  tab.click("Undo")
  expect at_risk(tab) == "0.00 m²" and is_complete(tab)
}

test "a scene is listed for its own wall at risk, and not for what it puts at risk" {
  scenes = [(Kind.scene, rect(120, 330, 320, 390)), (Kind.scene, rect(120, 220, 320, 245))]
  tab = open_with(avoiding_drips(plain_church(scenes, crossed_setups)))
  expect shortfalls(tab) == ["Scene 2 has 0.50 m² at risk from drips."]

  tab.click("Setup 2")
  tab.click("Remove this setup")
  expect shortfalls(tab) == ["Scene 1 is wholly unreachable: 1.20 m²."]
    and at_risk(tab) == "0.00 m²"
}

// A pole blocks 0.1 by 1.7 m of it, and 2.1 by 0.58 m is painted first from the low platform.
test "a scene can be listed both as unreachable and as at risk" {
  tab = open_with(
    avoiding_drips(plain_church([(Kind.scene, rect(100, 220, 320, 390))], crossed_setups))
  )
  expect shortfalls(tab)
    == ["Scene 1 is partly unreachable: 0.17 m².", "Scene 1 has 1.22 m² at risk from drips."]
}

test "with the switch on, only a little of the sample's Mary is at risk" {
  tab = open_tab("/")
  tab.click("Avoid drips")
  expect totals(tab) == ["7", "6", "99%", "46%"] and at_risk(tab) == "0.17 m²"
  expect shortfalls(tab) == [
    "Harag border is partly unreachable: 0.16 m².",
    "Mary and her Son has 0.17 m² at risk from drips.",
  ]
}

test "a face that's too wide for any bay gets that as its reason" {
  (face, expected) = each(
    (rect(110, 340, 341, 380), "is too wide for fine work from any bay, which allows 2.3 m."),
    (rect(110, 330, 340, 380), "is 5 cm too low for fine work from setup 1."),
    (
      rect(110, 340, 341, 440),
      "is too wide for fine work from any bay, which allows 2.3 m. It's also too tall for one platform, which allows 0.93 m.",
    ),
  )
  tab = open_with(plain_church([(Kind.face, face)], [long_bay(100, [5])]))
  expect shortfalls(tab) == ["Face 1 {expected}"]
}

test "a face that's wider than a bay can still be painted from the floor" {
  expect is_complete(open_with(plain_church([(Kind.face, rect(100, 100, 400, 150))])))
}

test "everything isn't painted while a fine face is left" {
  tab = open_new_wall([side_by_side[0], (Kind.face, rect(500, 300, 540, 350))], [4])
  tick(tab, "Scene 1")
  expect totals(tab)[2..] == ["–", "–"] and not tab.is_visible("Everything is painted.")
  expect shortfalls(tab)
    == ["Face 2 is fine work, and no one platform has it within comfortable reach."]
}

test "a ticked scene's face needs no platform, and another scene's still has one" {
  things = [
    (Kind.scene, rect(120, 400, 320, 580)),
    (Kind.face, rect(200, 420, 240, 540)),
    (Kind.scene, rect(120, 200, 320, 390)),
    (Kind.face, rect(200, 300, 240, 350)),
  ]
  tab = open_new_wall(things, [4])
  expect shortfalls(tab) == [
    "Face 2 is too tall for fine work from one platform, which allows 0.93 m.",
    "Scene 1 is partly unreachable: 3.36 m².",
  ]

  tick(tab, "Scene 1")
  expect shortfalls(tab).is_empty() and is_complete(tab)
  expect tab.texts(css(".work li")) == ["Scene 3 3.80 m²", "Face: Face 4 from 2.0 m"]

  for label in ["Wall", "Face 2"] { tab.click(label) }
  expect tab.texts(css(".its-scene"))
    == ["Its scene is “Scene 1”, which is already painted, so it needs no platform."]
}

test "a ticked scene under one that's left is at risk, and no setup is added for that" {
  tab = open_new_wall(
    [(Kind.scene, rect(120, 400, 320, 580)), (Kind.scene, rect(120, 250, 320, 350))],
    [8],
  )
  tick(tab, "Scene 2")
  expect at_risk(tab) == "2.00 m²"
  expect shortfalls(tab) == ["Scene 2 is already painted, and has 2.00 m² at risk from drips."]
  expect scene_rows(tab)[1] == "Scene 2 | Already painted | – | None | 2.00 m²"

  ask_planner(tab, fill_the_gaps)
  expect toast(tab) == "No setup was found that would take the rest out of risk."
  tab.click("Avoid drips")
  expect at_risk(tab) == "2.00 m²" and is_complete(tab)
}

test "a face that's a little too low for the floor says by how much" {
  var church = plain_church([(Kind.scene, rect(100, 90, 300, 170))])
  expect church.wall.put(Item { id: 2, kind: :face, name: "Monk", area: rect(150, 80, 190, 130) })
  expect shortfalls(open_with(church)) == ["Monk is 5 cm too low for fine work from the floor."]
}
