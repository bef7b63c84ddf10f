import test_tabs { css, open_tab }
import ./helpers { ask_planner, at_risk, enter, open_with, propose, saved_in, small_church, totals }
import ./rules/sample
import ./rules/wall as walls { Item }

with test_tabs

test "the page opens on the sample church, at its first setup" {
  tab = open_tab("/")
  expect tab.is_visible("Debre Selam, west wall")
  expect tab.texts(css(".filmstrip [aria-pressed=true]")) == ["Setup 1"]
}

test "it says how it works" {
  tab = open_tab("/")
  tab.click("How it works")
  expect tab.is_visible("A tall wall, and only a few frames")
  tab.press("escape")
  expect not tab.is_visible("A tall wall, and only a few frames")
}

test "every screen fits a phone, even with long names" {
  var church = small_church()
  church.title = "Long".repeat(40)
  expect church.wall.put(Item { ..church.wall.items[2], name: church.title })
  tab = open_with(church)
  tab.resize(360, 740)
  for screen in ["Wall", "Parts", "Setups", "Sheet"] {
    tab.click(screen)
    expect not tab.overflows_horizontally(css("html"))
  }
}

test "no run of clicks and keys breaks the page" {
  set_time_limit(120s)
  screen = each("Wall", "Parts", "Setups")
  tab = open_with(small_church())
  tab.click(screen)
  tab.run_random_steps(50)
}

test "the keys undo and redo, until another change is made" {
  tab = open_tab("/")
  for label in ["Parts", "One tall frame more", "One tall frame more"] { tab.click(label) }
  for (keys, count) in [
    ("ctrl+z", "7"), ("ctrl+z", "6"), ("ctrl+y", "7"), ("ctrl+shift+z", "8"), ("ctrl+z", "7"),
  ] {
    tab.press(keys)
    expect tab.value("Tall frames") == count
  }

  expect not tab.is_disabled("Redo")
  tab.click("One short frame more")
  expect tab.is_disabled("Redo")
}

test "Backspace erases the selected scene and its face, but only on the Wall screen" {
  tab = open_tab("/")
  for label in ["Wall", "Saint George", "Setups"] { tab.click(label) }
  tab.press("backspace")
  expect tab.is_disabled("Undo")

  tab.click("Wall")
  tab.press("backspace")
  expect saved_in(tab).wall.items
    == sample.sanctuary().wall.items.filter(item => not ["Saint George", "George"].has(item.name))
}

test "README.md's example runs as it's shown" {
  tab = open_tab("/")
  for label in ["Plan", "Start a new wall", "Add", "Add scene"] { tab.click(label) }
  enter(tab, "Name", "Nativity")
  enter(tab, "From the left", "1.2")
  enter(tab, "From the floor", "2")
  enter(tab, "Width", "4")
  enter(tab, "Height", "3.5")

  for label in ["Add", "Add face"] { tab.click(label) }
  enter(tab, "Name", "Mary")
  enter(tab, "From the left", "2")
  enter(tab, "From the floor", "4")
  expect tab.is_checked("Needs fine work")

  tab.click("Setups")
  ask_planner(tab, propose)
  expect totals(tab) == ["3", "1", "100%", "50%"] and at_risk(tab) == "0.00 m²"
  expect tab.texts(css(".faces :is(dt, dd)")) == ["Mary", "Setup 3, platform at 3.0 m"]

  for label in ["Sheet", "Copy as a message"] { tab.click(label) }
  expect (tab.copied() else "").lines()[..8].join("\n") == """
    A new wall
    To borrow: 4 tall frames, 2 short frames, 4 base jacks, 3 long braces, 2 long platforms, 2 long guardrails
    Legs are measured from the left corner, and platforms from the main floor.

    Setup 1. Put the tower up 2.8 m from the left corner.
    Legs at: 2.8 m, 5.3 m
    Each leg: 2 tall frames, then 1 short frame
    Bay 1: Long, platforms at 1.5 m (rung 3), 3.5 m (rung 7)
    """
}
