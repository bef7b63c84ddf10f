import test_tabs { css, in_row }
import ../helpers { enter, open_with, saved_in, small_church, toast, totals }
import ../rules/helpers as rules { rect }
import ../rules/wall { Item }

with test_tabs

test "a tower moves to a typed position, but not onto forbidden floor" {
  tab = open_with(small_church())
  enter(tab, "Left leg at", "6.37")
  expect tab.value("Left leg at") == "6.40"

  for (typed, reason) in [
    ("6.5", "The floor at “Off limits 4” is off limits."),
    ("-3", "The tower would run past the end of the wall. Enter 0.1 m to 7.4 m."),
  ] {
    enter(tab, "Left leg at", typed)
    expect toast(tab) == reason and tab.value("Left leg at") == "6.40"
  }

  tab.click("Move right")
  expect toast(tab) == "It can't stand any farther to the right."
}

test "the arrows step a tower past a fixture" {
  var church = small_church()
  expect church.wall.put(Item { id: 5, kind: :fixture, name: "Drum", area: rect(360, 0, 400, 80) })
  tab = open_with(church)
  tab.click("Move right")
  expect tab.value("Left leg at") == "1.60"
  tab.click("Move left")
  expect tab.value("Left leg at") == "1.00"
}

test "platforms are added until there are no more" {
  tab = open_with(small_church())
  tab.click("Add a platform to bay 1")
  expect saved_in(tab).towers[1].bays[0].rungs == [2, 6]
  tab.click("Add a platform to bay 1")
  expect toast(tab) == "It needs 3 long platforms, and you have 2."

  tab.type("Height of platform 1 of bay 1", "1.5 m")
  expect toast(tab) == "Platforms in one bay have to be 2.0 m apart."
  expect tab.value("Height of platform 1 of bay 1") == "2"

  tab.click("Remove platform 2 of bay 1")
  tab.click("Remove platform 1 of bay 1")
  expect toast(tab) == "A setup needs at least one platform."
}

test "a raised setup comes earlier, and stays chosen" {
  tab = open_with(small_church())
  tab.click("Setup 2")
  tab.type("Height of platform 1 of bay 1", "4.0 m")
  expect tab.is_visible("Setup 1 of 2") and tab.value("Left leg at") == "5.00"
}

test "bays are added while the frames last, and changed or removed" {
  tab = open_with(small_church())
  tab.click("Add a bay")
  tab.click(in_row("Bay 2", "Short 1.5 m"))
  tab.click("Add a platform to bay 2")
  expect tab.texts(css(".parts b")) == ["6", "6", "2", "2", "1", "1", "1", "1"]
  tab.click("Add a bay")
  expect toast(tab) == "It needs 8 tall frames, and you have 6."

  tab.click("Remove bay 1")
  expect tab.value("Left leg at") == "3.50" and tab.count(css("#board .deck")) == 1
}

test "a new setup starts under what isn't reached, and can be removed" {
  tab = open_with(small_church())
  tab.click("New setup")
  expect totals(tab)[0] == "3" and tab.value("Left leg at") == "4.70"
  tab.click("Remove this setup")
  expect saved_in(tab) == small_church() and tab.is_visible("The whole plan")
}

test "no setup can be started without jacks" {
  var church = small_church()
  church.kit.counts[:jack] = 0
  tab = open_with(church)
  tab.click("New setup")
  expect toast(tab) == "No tower can be built here from these parts. See the Parts screen."
}
