import test_tabs { css, open_tab }
import ./helpers { at_risk, is_complete, open_with, scene_rows, totals }
import ./rules/helpers as rules { crossed_setups, plain_church, tall_scene }

with test_tabs

test "wall at risk is totalled and marked, and with the switch off the plan is still complete" {
  tab = open_with(plain_church([tall_scene], crossed_setups))
  expect at_risk(tab) == "2.00 m²" and is_complete(tab)
  expect tab.count(css("#board .at_risk")) == 0

  tab.click("Whole plan")
  expect tab.attribute(css("#board .at_risk"), "d")
    == "M120 -278H320V-185H120ZM120 -185H320V-178H120Z"
  expect tab.texts(css(".key li")).last() == "At risk"
  expect scene_rows(tab) == ["Scene 1 | Setups 1, 2 and the floor | 74% | None | 2.00 m²"]
}

test "the sample has 7.49 m² at risk, and most of it is in Mary and her Son" {
  tab = open_tab("/")
  expect totals(tab) == ["7", "6", "99%", "50%"] and at_risk(tab) == "7.49 m²"
  expect scene_rows(tab).has("Mary and her Son | Setups 2, 4, 5, 6 | 49% | None | 6.68 m²")
}
