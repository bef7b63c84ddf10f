import test_tabs { BrowserTab, role }
import ./helpers { open_with, saved_in, small_church }

with test_tabs

fn notice(tab: BrowserTab) -> Text {
  tab.texts(role(:alert)).join("").replace("Dismiss", "").trim()
}

test "an entry that's refused says what its field takes, and changes nothing" {
  (screen, field, typed, advice) = each(
    ("Parts", "Height in centimetres", "210", "Enter a whole number from 140 to 200 cm."),
    ("Parts", "Height in centimetres", "1.70", "Enter a whole number from 140 to 200 cm."),
    ("Parts", "Tall frames", "-1", "Enter a whole number of parts, from 0 to 99."),
    ("Wall", "Wall width", "10,5", "Enter metres, with up to two decimals, such as 2.5."),
  )
  tab = open_with(small_church())
  tab.click(screen)
  tab.type(field, typed)
  tab.press("enter")
  expect notice(tab) == "{field}: {advice}"
  expect saved_in(tab) == small_church()
}
