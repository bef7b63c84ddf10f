import test_tabs { BrowserTab, css, open_tab }
import ./helpers { at_risk, is_complete, open_with, totals }
import ./rules/helpers as rules { crossed_setups, plain_church, tall_scene }

with test_tabs

// Each scene's area at risk, from the sheet's table.
fn risk_by_scene(tab: BrowserTab) -> List<Text> {
  tab.click("Sheet")
  rows = tab.texts(css("#scenes tbody td")).chunks(5).map(row => "{row[0]}: {row[4]}")
  tab.click("Setups")
  rows
}

test "wall at risk is totalled and marked, and with the switch off the plan is still complete" {
  tab = open_with(plain_church([tall_scene], crossed_setups))
  expect at_risk(tab) == "2.00 m²" and is_complete(tab)
  expect tab.count(css("#board .at_risk")) == 0

  tab.click("Whole plan")
  expect tab.attribute(css("#board .at_risk"), "d")
    == "M120 -278H320V-185H120ZM120 -185H320V-178H120Z"
  expect tab.texts(css(".key li")).last() == "At risk"
  expect risk_by_scene(tab) == ["Scene 1: 2.00 m²"]
}

test "the sample has 7.49 m² at risk, and most of it is in Mary and her Son" {
  tab = open_tab("/")
  expect totals(tab) == ["7", "6", "99%", "50%"] and at_risk(tab) == "7.49 m²"
  expect risk_by_scene(tab).has("Mary and her Son: 6.68 m²")
}
