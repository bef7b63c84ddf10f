import test_tabs { css, in_row, open_tab }
import ../helpers { enter, open_with, saved_in, small_church, toast, totals }
import ../rules/helpers as rules { avoiding_drips, long_bay, plain_church, rect }
import ../rules/wall { Item, Kind, Wall }

with test_tabs

test "a tower moves to a typed position, but not onto forbidden floor" {
  tab = open_with(small_church())
  enter(tab, "Left leg at", "6.37")
  expect tab.value("Left leg at") == "6.40"

  for (typed, reason) in [
    ("6.5", "The floor at “Off limits 4” is off limits."),
    ("-3", "The tower would run past the end of the wall. Enter 0.1 m to 7.4 m."),
  ] {
    enter(tab, "Left leg at", typed)
    expect toast(tab) == reason and tab.value("Left leg at") == "6.40"
  }

  tab.click("Move right")
  expect toast(tab) == "It can't stand any farther to the right."
}

test "the arrows step a tower past a fixture" {
  var church = small_church()
  expect church.wall.put(Item { id: 5, kind: :fixture, name: "Drum", area: rect(360, 0, 400, 80) })
  tab = open_with(church)
  tab.click("Move right")
  expect tab.value("Left leg at") == "1.60"
  tab.click("Move left")
  expect tab.value("Left leg at") == "1.00"
}

test "platforms are added until there are no more" {
  tab = open_with(small_church())
  tab.click("Add a platform to bay 1")
  expect saved_in(tab).towers[1].bays[0].rungs == [2, 6]
  tab.click("Add a platform to bay 1")
  expect toast(tab) == "It needs 3 long platforms, and you have 2."

  tab.type("Height of platform 1 of bay 1", "1.5 m")
  expect toast(tab) == "Platforms in one bay have to be 2.0 m apart."
  expect tab.value("Height of platform 1 of bay 1") == "2"

  tab.click("Remove platform 2 of bay 1")
  tab.click("Remove platform 1 of bay 1")
  expect toast(tab) == "A setup needs at least one platform."
}

test "a raised setup comes earlier, and stays chosen" {
  tab = open_with(small_church())
  tab.click("Setup 2")
  tab.type("Height of platform 1 of bay 1", "4.0 m")
  expect tab.is_visible("Setup 1 of 2") and tab.value("Left leg at") == "5.00"
}

test "bays are added while the frames last, and changed or removed" {
  tab = open_with(small_church())
  tab.click("Add a bay")
  tab.click(in_row("Bay 2", "Short 1.5 m"))
  tab.click("Add a platform to bay 2")
  expect tab.texts(css(".parts b")) == ["6", "6", "2", "2", "1", "1", "1", "1"]
  tab.click("Add a bay")
  expect toast(tab) == "It needs 8 tall frames, and you have 6."

  tab.click("Remove bay 1")
  expect tab.value("Left leg at") == "3.50" and tab.count(css("#board .deck")) == 1
}

test "a new setup starts under what isn't reached, and can be removed" {
  tab = open_with(small_church())
  tab.click("New setup")
  expect totals(tab)[0] == "3" and tab.value("Left leg at") == "4.70"
  tab.click("Remove this setup")
  expect saved_in(tab) == small_church() and tab.is_visible("The whole plan")
}

test "no setup can be started without jacks" {
  var church = small_church()
  church.kit.counts[:jack] = 0
  tab = open_with(church)
  tab.click("New setup")
  expect toast(tab) == "No tower can be built here from these parts. See the Parts screen."
}

test "in the sample, each change that's refused says what's in the way, and leaves nothing to undo" {
  tab = open_tab("/")
  tab.click("Setup 3")
  expect tab.value("Left leg at") == "2.90"
  enter(tab, "Left leg at", "1.6")
  expect toast(tab) == "A leg would stand on “Sanctuary door”."
  enter(tab, "Left leg at", "0.9")
  expect toast(tab) == "A leg would stand on the edge of a step."
  tab.type("Height of platform 1 of bay 1", "2.2 m")
  expect toast(tab) == "A platform would run into “Sanctuary door”."

  for label in ["Setup 1", "Move left"] { tab.click(label) }
  expect toast(tab) == "It can't stand any farther to the left." and tab.is_disabled("Undo")
}

test "a tower isn't moved onto a step that's too high for its jacks" {
  things = [(Kind.step, rect(0, 0, 200, 70))]
  tab = open_with(avoiding_drips(plain_church(things, [long_bay(300, [4])])))
  enter(tab, "Left leg at", "1")
  expect toast(tab) == "The steps differ by more than the 0.6 m that jacks make up."
  expect tab.value("Left leg at") == "3.00" and saved_in(tab).towers[0].left == 300
}

test "a bay with no headroom left takes no platform, though there's one to spare" {
  var church = avoiding_drips(plain_church([], [long_bay(100, [4, 11, 18, 22])]))
  church.wall = Wall(800, 1200)
  church.kit.counts[:tall_frame] = 12
  church.kit.counts[:long_brace] = 6
  church.kit.counts[:long_platform] = 5
  church.kit.counts[:long_rail] = 5
  tab = open_with(church)
  tab.click("Add a platform to bay 1")
  expect toast(tab) == "That bay has no headroom for another platform."
  expect saved_in(tab) == church and tab.is_disabled("Undo")
}
