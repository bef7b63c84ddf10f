import test_tabs { css }
import ../helpers { enter, open_with, saved_in, shortfalls, small_church, totals }

with test_tabs

test "each part says how many are in use at once" {
  tab = open_with(small_church())
  tab.click("Parts")
  expect tab.texts(css(".use"))[..5] == [
    "Up to 4 in use at once",
    "Up to 2 in use at once",
    "Up to 4 in use at once",
    "Up to 2 in use at once",
    "Not used in this plan",
  ]
}

test "a setup is set aside while the kit is too small for it" {
  tab = open_with(small_church())
  tab.click("Parts")
  enter(tab, "Tall frames", "1")
  expect tab.texts(css(".set-aside li")) == [
    "At 5.0 m: It needs 2 tall frames, and you have 1.",
    "At 1.0 m: It needs 4 tall frames, and you have 1.",
  ]

  tab.click("One tall frame more")
  expect tab.is_visible("1 setup set aside") and totals(tab) == ["1", "0", "10%", "3%"]
  expect shortfalls(tab).has("Scene 1 is wholly unreachable: 4.00 m².")

  tab.click("Discard them")
  expect not tab.is_visible("1 setup set aside") and saved_in(tab).towers.size == 1
}

test "a count or a height that's out of range changes nothing" {
  tab = open_with(small_church())
  tab.click("Parts")
  for (field, text) in [
    ("Tall frames", "-1"),
    ("Tall frames", "100"),
    ("Base jacks", "many"),
    ("Height in centimetres", "17"),
  ] {
    tab.type(field, text)
    tab.press("tab")
  }

  expect saved_in(tab) == small_church() and tab.is_disabled("Undo")
}

test "a taller painter reaches more" {
  tab = open_with(small_church())
  tab.click("Parts")
  enter(tab, "Height in centimetres", "200")
  expect tab.texts(css(".reach text"))
    == ["Stretching to 2.5 m", "Comfortable to 2.0 m", "Stooping to 1.0 m"]
  expect tab.is_visible("Every scene is reached, and every fine face has its platform.")
}
