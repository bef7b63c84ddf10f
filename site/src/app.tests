import test_tabs { css, open_tab }
import ./helpers { open_with, saved_in, small_church }
import ./rules/sample
import ./rules/wall as walls { Item }

with test_tabs

test "the page opens on the sample church, at its first setup" {
  tab = open_tab("/")
  expect tab.is_visible("Debre Selam, west wall")
  expect tab.texts(css(".filmstrip [aria-pressed=true]")) == ["Setup 1"]
}

test "it says how it works" {
  tab = open_tab("/")
  tab.click("How it works")
  expect tab.is_visible("A tall wall, and only a few frames")
  tab.press("escape")
  expect not tab.is_visible("A tall wall, and only a few frames")
}

test "every screen fits a phone, even with long names" {
  var church = small_church()
  church.title = "Long".repeat(40)
  expect church.wall.put(Item { ..church.wall.items[2], name: church.title })
  tab = open_with(church)
  tab.resize(360, 740)
  for screen in ["Wall", "Parts", "Setups", "Sheet"] {
    tab.click(screen)
    expect not tab.overflows_horizontally(css("html"))
  }
}

test "no run of clicks and keys breaks the page" {
  set_time_limit(120s)
  screen = each("Wall", "Parts", "Setups")
  tab = open_with(small_church())
  tab.click(screen)
  tab.run_random_steps(50)
}

test "the keys undo and redo, until another change is made" {
  tab = open_tab("/")
  for label in ["Parts", "One tall frame more", "One tall frame more"] { tab.click(label) }
  for (keys, count) in [
    ("ctrl+z", "7"), ("ctrl+z", "6"), ("ctrl+y", "7"), ("ctrl+shift+z", "8"), ("ctrl+z", "7"),
  ] {
    tab.press(keys)
    expect tab.value("Tall frames") == count
  }

  expect not tab.is_disabled("Redo")
  tab.click("One short frame more")
  expect tab.is_disabled("Redo")
}

test "Backspace erases the selected scene and its face, but only on the Wall screen" {
  tab = open_tab("/")
  for label in ["Wall", "Saint George", "Setups"] { tab.click(label) }
  tab.press("backspace")
  expect tab.is_disabled("Undo")

  tab.click("Wall")
  tab.press("backspace")
  expect saved_in(tab).wall.items
    == sample.sanctuary().wall.items.filter(item => not ["Saint George", "George"].has(item.name))
}
