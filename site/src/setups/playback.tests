import test_tabs { BrowserTab, css, wait }
import ../helpers { open_with, small_church }
import ../rules/helpers as rules { long_bay, plain_church, rect, ticked }
import ../rules/wall { Kind }

with test_tabs

fn chosen(tab: BrowserTab) -> List<Text> { tab.texts(css(".filmstrip [aria-pressed=true]")) }
fn colored(tab: BrowserTab) -> Text { tab.attribute(css("#painted-now path"), "d") else "" }

test "each stage colors what it paints, and then the whole plan shows" {
  tab = open_with(small_church())
  tab.click("Floor")
  tab.click("Watch it painted")
  expect chosen(tab) == ["Setup 1"]

  // These are the face, the four comfortable pieces round it, and the bands below and above.
  expect colored(tab)
    == [
      "M200 -450H240V-400H200Z",
      "M120 -468H320V-450H120ZM120 -450H200V-400H120ZM240 -450H320V-400H240ZM120 -400H320V-380H120Z",
      "M120 -380H320V-300H120ZM120 -500H320V-468H120Z",
    ].join("")

  wait(2s)
  expect chosen(tab) == ["Setup 2"] and colored(tab).contains("M550 -368H650V-350H550Z")
  wait(4s)
  expect chosen(tab) == ["Whole plan"] and tab.is_visible("Watch it painted")
}

test "it starts with a ticked scene painted, but for the wall that another scene still needs" {
  things = [(Kind.scene, rect(120, 300, 320, 580)), (Kind.scene, rect(120, 290, 320, 350))]
  tab = open_with(ticked(plain_church(things, [long_bay(100, [4])]), [1]))
  tab.click("Watch it painted")
  finished = "M120 -580H320V-350H120Z"
  expect tab.attribute(css("#painted-before path"), "d") == finished
  expect colored(tab) == "{finished}M120 -350H320V-290H120Z" and tab.count(css("#board .tick")) == 1
}

test "it stops when the painter does something else" {
  control = each("Stop", "Floor", "Move right", "Parts")
  tab = open_with(small_church())
  tab.click("Watch it painted")
  tab.click(control)
  wait(10s)
  tab.click("Setups")
  expect chosen(tab) == [if control == "Floor" { "Floor" } else { "Setup 1" }]
}
