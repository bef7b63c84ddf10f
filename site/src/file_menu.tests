import test_tabs { BrowserTab, css, open_blank_tab, open_tab, role, wait }
import ./helpers { choose_file, enter, open_with, saved_in, small_church, toast, totals }

with test_tabs

test "a new wall keeps the kit, and every screen has something to say about it" {
  tab = open_with(small_church())
  tab.click("Plan")
  tab.click("Start a new wall")
  tab.click("Replace it")
  expect tab.is_visible("Nothing yet. Choose Scene above the wall, and drag one out.")
  expect saved_in(tab).kit == small_church().kit
  for screen in ["Parts", "Setups", "Sheet"] {
    tab.click(screen)
    expect totals(tab) == ["0", "0", "–", "–"]
    expect tab.is_visible("There's nothing to paint yet. Draw a scene on the wall.")
  }

  tab.click("Undo")
  expect saved_in(tab) == small_church()
}

test "a plan that's saved as a file opens again" {
  tab = open_with(small_church())
  tab.click("Plan")
  tab.click("Save as a file")
  [saved] = tab.downloads()[..] else panic("there's one file")
  tab.click("Plan")
  tab.click("Open the sample church")
  tab.click("Replace it")
  expect totals(tab)[0] == "7"

  // There's no question this time, since the sample has nothing of his in it.
  choose_file(tab, saved.text())
  expect saved_in(tab) == small_church()
}

test "a damaged file changes nothing" {
  (from, to) = each(
    ("\{", "["),
    (`"id":2,"left"`, `"id":1,"left"`),
    (`"width":1000`, `"width":300`),
    ("[6]", "[99]"),
    (`"left":100`, `"left":95`),
  )
  tab = open_with(small_church())
  choose_file(tab, json.encode(small_church()).replace(from, to))
  expect toast(tab) == "That file isn't a scaffold plan, or it's damaged."
  expect saved_in(tab) == small_church()
}

test "a file can't bring in a setup that breaks the rules" {
  tab = open_with(small_church())
  edited = json.encode(small_church()).replace(`"left":500`, `"left":700`)
  choose_file(tab, edited)
  tab.click("Replace it")
  expect totals(tab)[0] == "1" and tab.is_visible("1 setup set aside")
}

// This is as the page saved it while a tower could be at any centimetre.
const earlier_plan = `{"title":"Old","wall":{"width":800,"height":600,"items":[]},"kit":{"counts":[["tall_frame",4],["jack",4],["long_brace",2],["long_platform",1],["long_rail",1]]},"painter":{"height":170},"towers":[{"id":1,"left":95,"bays":[{"span":"long","rungs":[6]}]},{"id":2,"left":400,"bays":[{"span":"long","rungs":[2]}]}]}`

test "an earlier plan's tower that's between two positions opens at the nearer one" {
  is_from_file = each(true, false)
  tab = open_blank_tab()
  if not is_from_file { tab.store(:local, "project", earlier_plan) }
  tab.visit("/")
  if is_from_file { choose_file(tab, earlier_plan) }

  tab.click("Sheet")
  expect tab.texts(css(".stage dd:first-of-type")) == ["1.0 m, 3.5 m", "4.0 m, 6.5 m"]
}

test "the page says so if what it saved can't be read" {
  tab = open_blank_tab()
  tab.store(:local, "project", "\{")
  tab.visit("/")
  expect tab.has_text(role(:alert), "couldn't be read") and totals(tab)[0] == "7"
}

test "a wall isn't lost by choosing to start a new one, and then reloading" {
  tab = open_with(small_church())
  tab.click("Plan")
  tab.click("Start a new wall")
  tab.reload()
  expect saved_in(tab) == small_church()
}

test "the question before a plan is replaced gives each thing that ends Undo" {
  tab = open_with(small_church())
  for label in ["Plan", "Start a new wall"] { tab.click(label) }
  expect tab.has_text(
    css("dialog"),
    "Undo only lasts until the page is closed or reloaded, or another tab changes the plan.",
  )
}

test "opening the plan that's already open doesn't send him to Undo his last change" {
  tab = open_with(small_church())
  tab.click("Move right")
  choose_file(tab, json.encode(saved_in(tab)))
  expect toast(tab) == "Opened the plan."
}

// The menu's items are read from the page, so that one that's added later is tried too.
test "nothing in the Plan menu, and no file, saves over his plan unless he agrees" {
  answer = each("", "Keep it", "Replace it")
  tab = open_with(small_church())
  tab.click("Plan")
  for way in tab.texts(role(:menuitem)) + ["A file"] {
    tab.store(:local, "project", json.encode(small_church()))
    tab.reload()
    if way == "A file" {
      choose_file(tab, earlier_plan)
    } else {
      tab.click("Plan")
      tab.click(role(:menuitem, way))
      wait(1s)
    }

    is_answered = answer != "" and tab.is_visible(answer)
    if is_answered { tab.click(answer) }
    tab.reload()
    expect (saved_in(tab) != small_church()) == (is_answered and answer == "Replace it")
  }
}

test "a saved plan that can't be read can be saved as a file, even after a change and a reload" {
  tab = open_blank_tab()
  tab.store(:local, "project", "damaged")
  tab.visit("/")
  tab.click("Wall")
  enter(tab, "Wall width", "10")
  tab.reload()
  expect saved_in(tab).wall.width == 1000

  tab.click("Plan")
  tab.click("Save the unreadable plan as a file")
  expect tab.downloads().map(file => file.text()) == ["damaged"]
  expect tab.has_text(role(:alert), "Plan menu")

  tab.click("Parts")
  enter(tab, "Height in centimetres", "210")
  expect tab.has_text(css(".refusals"), "140 to 200 cm") and saved_in(tab).painter.height == 170
}

// Returns what's in each file that the Plan menu offers to save, but for the open plan.
fn unreadable_files(tab: BrowserTab) -> List<Text> {
  earlier = tab.downloads().size
  tab.click("Plan")
  offers = tab.texts(role(:menuitem))
    .filter(label => label.starts_with("Save") and label.contains("unreadable"))
  tab.press("escape")
  for label in offers {
    tab.click("Plan")
    tab.click(label)
    wait(200ms)
  }

  tab.downloads()[earlier..].map(file => file.text()).sorted()
}

test "every plan that couldn't be read is offered exactly as it was, whatever he does next" {
  set_time_limit(120s)
  deed = each("change", "undo", "reload", "full storage", "another tab")
  later_plan = json.encode(small_church()).replace(`"stet_version":2`, `"stet_version":9`)
  tab = open_with(small_church())
  expect unreadable_files(tab).is_empty() and tab.count(css(".alert")) == 0

  var held = List<Text>()
  for text in [later_plan[..], "", "\u{feff} ሥዕል\r\n\n"] {
    held.push(text)
    tab.store(:local, "project", text)
    tab.click("Parts")
    expect unreadable_files(tab) == held.sorted()
      and tab.has_text(css(".alert"), "this is the sample")

    if deed == "full storage" {
      tab.set_storage_full(true)
      tab.click("One tall frame more")
      expect unreadable_files(tab) == held.sorted()
      tab.set_storage_full(false)
    }

    if deed == "another tab" {
      other = open_tab("/")
      for label in ["Parts", "One tall frame more"] { other.click(label) }
      other.close()
    } else {
      tab.click("One tall frame more")
    }

    if deed == "undo" { tab.click("Undo") }
    if deed == "reload" { tab.reload() }
    expect tab.stored(:local, "project") != text
    expect unreadable_files(tab) == held.sorted()
    expect tab.has_text(css(".alert"), "Plan menu")
      and not tab.has_text(css(".alert"), "this is the sample")
  }
}

test "the warning of a plan that's still held isn't printed, and can be hidden" {
  tab = open_blank_tab()
  tab.store(:local, "project.unread", "damaged")
  tab.visit("/")
  expect tab.is_visible("Hide this")
  tab.set_printing(true)
  expect not tab.is_visible("Hide this")

  tab.set_printing(false)
  tab.click("Hide this")
  expect tab.count(css(".alert")) == 0 and unreadable_files(tab) == ["damaged"]
}

fn answer_discard(tab: BrowserTab, name: Str, answer: Str) {
  tab.click("Plan")
  tab.click("Discard {name}")
  tab.click(answer)
}

test "an unreadable plan is discarded only if he agrees, and the warning goes with the last one" {
  tab = open_with(small_church())
  for (key, text) in [
    ("project.unread", "one"), ("project.unread.2", "two"), ("project.unread.3", "one"),
  ] {
    tab.store(:local, key, text)
  }

  answer_discard(tab, "unreadable plan 1", "Keep it")
  held = unreadable_files(tab)
  expect held == ["one", "two"]

  tab.click("Plan")
  tab.click("Save unreadable plan 2 as a file")
  second = tab.downloads().last()?.text() else panic("it's saved")
  answer_discard(tab, "unreadable plan 1", "Discard it")
  expect unreadable_files(tab) == [second] and tab.count(css(".alert")) == 1

  answer_discard(tab, "the unreadable plan", "Discard it")
  expect unreadable_files(tab).is_empty() and tab.count(css(".alert")) == 0
  tab.reload()
  expect tab.count(css(".alert")) == 0 and saved_in(tab) == small_church()
}

test "a plan that's discarded before anything is saved over it doesn't come back" {
  is_storage_full = each(false, true)
  tab = open_blank_tab()
  tab.store(:local, "project", "damaged")
  tab.visit("/")
  other = open_tab("/")
  tab.click("Parts")
  if is_storage_full {
    tab.set_storage_full(true)
    tab.click("One tall frame more")
  }

  answer_discard(tab, "the unreadable plan", "Discard it")
  expect tab.count(css(".alert")) == 0 and other.count(css(".alert")) == 0
  expect tab.value("Tall frames") == if is_storage_full { "7" } else { "6" }

  tab.set_storage_full(false)
  tab.click("One tall frame more")
  tab.reload()
  expect tab.count(css(".alert")) == 0 and unreadable_files(tab).is_empty()
}

test "a plan that another tab saves while he's being asked isn't discarded" {
  tab = open_blank_tab()
  tab.store(:local, "project", "damaged")
  tab.visit("/")
  tab.click("Plan")
  tab.click("Discard the unreadable plan")
  other = open_tab("/")
  for label in ["Parts", "One tall frame more"] { other.click(label) }
  tab.click("Discard it")
  expect saved_in(tab).kit.available(:tall_frame) == 7 and tab.count(css(".alert")) == 0
}
