// The warning for a step that's more than 1 m up, on the screen and on the sheet.
import test_tabs { BrowserTab, css, open_tab }
import ./helpers { open_with, totals }
import ./rules/helpers as rules { avoiding_drips, plain_church, rect }
import ./rules/wall { Item, Kind }

with test_tabs

// It has to be at the floor's stage, and the same in both places.
fn warnings(tab: BrowserTab) -> List<Text> {
  for label in ["Setups", "Floor"] { tab.click(label) }
  on_screen = tab.texts(css(".panel .high-step"))
  tab.click("Sheet")
  expect tab.texts(css(".stage:last-of-type .high-step")) == on_screen
  expect tab.count(css(".high-step")) == on_screen.size
  on_screen
}

fn warning(name: Str, height: Str) -> Text {
  "The painter stands on “{name}”, {height} above the main floor. Check that there's a safe way up and a rail."
}

fn open_with_ledge(height: Int, bottom: Int, top: Int) -> BrowserTab {
  var church = avoiding_drips(plain_church([(Kind.scene, rect(100, bottom, 300, top))]))
  expect church.wall.put(Item {
    id: 2,
    kind: :step,
    name: "Ledge",
    area: rect(100, 0, 300, height),
  })

  open_with(church)
}

test "a ledge that he paints from is named with its height, until its scene is ticked" {
  tab = open_with_ledge(300, 300, 500)
  expect totals(tab) == ["0", "0", "100%", "46%"]
  expect warnings(tab) == [warning("Ledge", "3.0 m")]

  for label in ["Wall", "Scene 1", "Already painted"] { tab.click(label) }
  expect warnings(tab).is_empty()
}

test "there's a warning at 1.1 m, and none at 1 m or in the sample" {
  expect warnings(open_with_ledge(110, 110, 300)) == [warning("Ledge", "1.1 m")]
  expect warnings(open_with_ledge(100, 110, 300)).is_empty()
  expect warnings(open_tab("/", browser: "another")).is_empty()
}
