import test_tabs { BrowserTab, css, open_blank_tab, role, wait }
import ./helpers { enter, open_with, open_with_stored, saved_in, small_church, toast }

with test_tabs

fn notice(tab: BrowserTab) -> Text {
  tab.texts(role(:alert)).join("").replace("Dismiss", "").trim()
}

test "an entry that's refused says what its field takes, and changes nothing" {
  (screen, field, typed, advice) = each(
    ("Parts", "Height in centimetres", "210", "Enter a whole number from 140 to 200 cm."),
    ("Parts", "Height in centimetres", "1.70", "Enter a whole number from 140 to 200 cm."),
    ("Parts", "Tall frames", "-1", "Enter a whole number of parts, from 0 to 99."),
    ("Wall", "Wall width", "10,5", "Enter metres, with up to two decimals, such as 2.5."),
  )
  tab = open_with(small_church())
  tab.click(screen)
  enter(tab, field, typed)
  expect notice(tab) == "{field}: {advice}"
  expect saved_in(tab) == small_church()
}

// They're read from the page, so that a field that's added later is tried too.
fn number_fields(tab: BrowserTab) -> List<Text> {
  labels = tab.screen().split('<').list()[1..].filter_map(field => {
    (label, rest) = field.cut_text(`: "`)
    _ = try (try rest).cut('"').0.to_float()
    Text(label)
  })

  // A platform's height is chosen from a list.
  typed = labels.filter(label => not label.contains("of bay"))
  expect typed.size == tab.count(css("input[inputmode]")) and not typed.is_empty()
  typed
}

test "every field that takes a number gives its unit, and its range or an example" {
  set_time_limit(120s)
  way_in = each(["Wall", "Face 2"][..], ["Parts"][..], ["Setups"][..])
  typed = each("many", "-1", "999", "1.234", "10,5")
  tab = open_with(small_church())
  for label in way_in { tab.click(label) }
  for field in number_fields(tab) {
    tab.type(field, typed)
    tab.press("tab")
    said = notice(tab) + toast(tab)
    units = if way_in[0] != "Parts" {
      [" m.", " m ", "metres"][..]
    } else if field == "Height in centimetres" {
      [" cm"][..]
    } else {
      ["parts"][..]
    }

    expect units.any(unit => said.contains(unit))
    expect said.contains("such as") or has_a_range(said)
    expect saved_in(tab) == small_church()

    // Nothing that was said is left to be taken for the next field's.
    if notice(tab) != "" { tab.click(role(:button, "Dismiss")) }
    wait(10s)
  }
}

fn has_a_range(said: Str) -> Bool {
  words = said.words().list().filter(word => word != "m")
  for i in 1..words.size - 1 {
    if words[i] == "to" and words[i - 1][0].is_digit() and words[i + 1][0].is_digit() {
      return true
    }
  }

  false
}

test "a length is still read as the painter's own language writes it" {
  tab = open_blank_tab()
  tab.set_language("fr")
  tab.visit("/")
  tab.click("Wall")
  enter(tab, "Wall width", "10,5")
  expect saved_in(tab).wall.width == 1050 and notice(tab) == ""
}

test "the refusal is still given when he leaves the field for another screen" {
  tab = open_with(small_church())
  tab.click("Parts")
  tab.type("Height in centimetres", "139")
  tab.click("Sheet")
  expect notice(tab) == "Height in centimetres: Enter a whole number from 140 to 200 cm."
}

test "the refusal is still given under the warning of a plan that couldn't be read" {
  tab = open_with_stored("project.unread", "damaged")
  for label in ["Parts", "One tall frame more"] { tab.click(label) }
  enter(tab, "Height in centimetres", "210")
  expect tab.has_text(css(".alert"), "Plan menu")
  expect tab.has_text(css(".refusals"), "140 to 200 cm") and saved_in(tab).painter.height == 170
}
