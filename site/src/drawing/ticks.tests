import test_tabs { css }
import ../helpers { open_new_wall, side_by_side, tick }

with test_tabs

test "a ticked scene stays in each drawing, with a mark" {
  tab = open_new_wall(side_by_side, [4, 8])
  expect tab.count(css(".tick")) == 0

  tick(tab, "Scene 2")
  expect tab.texts(css(".key li")).last() == "Already painted"
  expect tab.count(css(".filmstrip .tick")) == 3 and tab.count(css(".filmstrip .scene")) == 6
  for screen in ["Setups", "Wall"] {
    tab.click(screen)
    expect tab.count(css("#board svg")) == 2 and tab.count(css("#board .tick")) == 1
    expect tab.count(css("#board [transform^='translate(475 -575)'] > .tick")) == 1
  }

  tab.click("Sheet")
  expect tab.count(css(".stage .tick")) == 2
}
