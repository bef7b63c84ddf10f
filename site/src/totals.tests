import test_tabs { css, open_tab }
import ./helpers { at_risk, is_complete, open_new_wall, open_with, scene_rows, tick, totals }
import ./rules/helpers as rules { crossed_setups, plain_church, rect, tall_scene }
import ./rules/wall { Kind }

with test_tabs

test "wall at risk is totalled and marked, and with the switch off the plan is still complete" {
  tab = open_with(plain_church([tall_scene], crossed_setups))
  expect at_risk(tab) == "2.00 m²" and is_complete(tab)
  expect tab.count(css("#board .at_risk")) == 0

  tab.click("Whole plan")
  expect tab.attribute(css("#board .at_risk"), "d")
    == "M120 -278H320V-185H120ZM120 -185H320V-178H120Z"
  expect tab.texts(css(".key li")).last() == "At risk"
  expect scene_rows(tab) == ["Scene 1 | Setups 1, 2 and the floor | 74% | None | 2.00 m²"]
}

test "the sample has 7.49 m² at risk, and most of it is in Mary and her Son" {
  tab = open_tab("/")
  expect totals(tab) == ["7", "6", "99%", "50%"] and at_risk(tab) == "7.49 m²"
  expect scene_rows(tab).has("Mary and her Son | Setups 2, 4, 5, 6 | 49% | None | 6.68 m²")
}

test "wall that a ticked scene shares is still painted for the other" {
  tab = open_new_wall(
    [(Kind.scene, rect(120, 300, 320, 580)), (Kind.scene, rect(120, 200, 320, 350))],
    [4],
  )
  tick(tab, "Scene 1")
  expect tab.texts(css(".work li")) == ["Scene 2 3.00 m²"]
  expect totals(tab)[2..] == ["100%", "43%"] and is_complete(tab)
}
