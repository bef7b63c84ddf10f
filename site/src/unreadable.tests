import json
import test_tabs { BrowserTab, css, open_tab, role, wait }
import ./helpers { enter, open_with, open_with_stored, saved_in, small_church, totals }

with test_tabs

test "the page says so if what it saved can't be read" {
  tab = open_with_stored("project", "\{")
  expect tab.has_text(role(:alert), "couldn't be read") and totals(tab)[0] == "7"
}

test "a saved plan that can't be read can be saved as a file, even after a change and a reload" {
  tab = open_with_stored("project", "damaged")
  tab.click("Wall")
  enter(tab, "Wall width", "10")
  tab.reload()
  expect saved_in(tab).wall.width == 1000

  tab.click("Plan")
  tab.click("Save the unreadable plan as a file")
  expect tab.downloads().map(file => file.text()) == ["damaged"]
  expect tab.has_text(role(:alert), "Plan menu")
}

// Returns what's in each file that the Plan menu offers to save, but for the open plan.
fn unreadable_files(tab: BrowserTab) -> List<Text> {
  earlier = tab.downloads().size
  tab.click("Plan")
  offers = tab.texts(role(:menuitem))
    .filter(label => label.starts_with("Save") and label.contains("unreadable"))
  tab.press("escape")
  for label in offers {
    tab.click("Plan")
    tab.click(label)
    wait(200ms)
  }

  tab.downloads()[earlier..].map(file => file.text()).sorted()
}

test "every plan that couldn't be read is offered exactly as it was, whatever he does next" {
  set_time_limit(120s)
  deed = each("change", "undo", "reload", "full storage", "another tab")
  later_plan = json.encode(small_church()).replace(`"stet_version":2`, `"stet_version":9`)
  tab = open_with(small_church())
  expect unreadable_files(tab).is_empty() and tab.count(css(".alert")) == 0

  var held = List<Text>()
  for text in [later_plan[..], "", "\u{feff} ሥዕል\r\n\n"] {
    held.push(text)
    tab.store(:local, "project", text)
    tab.click("Parts")
    expect unreadable_files(tab) == held.sorted()
      and tab.has_text(css(".alert"), "this is the sample")

    if deed == "full storage" {
      tab.set_storage_full(true)
      tab.click("One tall frame more")
      expect unreadable_files(tab) == held.sorted()
      tab.set_storage_full(false)
    }

    if deed == "another tab" {
      other = open_tab("/")
      for label in ["Parts", "One tall frame more"] { other.click(label) }
      other.close()
    } else {
      tab.click("One tall frame more")
    }

    if deed == "undo" { tab.click("Undo") }
    if deed == "reload" { tab.reload() }
    expect tab.stored(:local, "project") != text
    expect unreadable_files(tab) == held.sorted()
    expect tab.has_text(css(".alert"), "Plan menu")
      and not tab.has_text(css(".alert"), "this is the sample")
  }
}

test "the warning of a plan that's still held isn't printed, and can be hidden" {
  tab = open_with_stored("project.unread", "damaged")
  expect tab.is_visible("Hide this")
  tab.set_printing(true)
  expect not tab.is_visible("Hide this")

  tab.set_printing(false)
  tab.click("Hide this")
  expect tab.count(css(".alert")) == 0 and unreadable_files(tab) == ["damaged"]
}

fn answer_discard(tab: BrowserTab, name: Str, answer: Str) {
  tab.click("Plan")
  tab.click("Discard {name}")
  tab.click(answer)
}

test "an unreadable plan is discarded only if he agrees, and the warning goes with the last one" {
  tab = open_with(small_church())
  for (key, text) in [
    ("project.unread", "one"), ("project.unread.2", "two"), ("project.unread.3", "one"),
  ] {
    tab.store(:local, key, text)
  }

  answer_discard(tab, "unreadable plan 1", "Keep it")
  held = unreadable_files(tab)
  expect held == ["one", "two"]

  tab.click("Plan")
  tab.click("Save unreadable plan 2 as a file")
  second = tab.downloads().last()?.text() else panic("it's saved")
  answer_discard(tab, "unreadable plan 1", "Discard it")
  expect unreadable_files(tab) == [second] and tab.count(css(".alert")) == 1

  answer_discard(tab, "the unreadable plan", "Discard it")
  expect unreadable_files(tab).is_empty() and tab.count(css(".alert")) == 0
  tab.reload()
  expect tab.count(css(".alert")) == 0 and saved_in(tab) == small_church()
}

test "a plan that's discarded before anything is saved over it doesn't come back" {
  is_storage_full = each(false, true)
  tab = open_with_stored("project", "damaged")
  other = open_tab("/")
  tab.click("Parts")
  if is_storage_full {
    tab.set_storage_full(true)
    tab.click("One tall frame more")
  }

  answer_discard(tab, "the unreadable plan", "Discard it")
  expect tab.count(css(".alert")) == 0 and other.count(css(".alert")) == 0
  expect tab.value("Tall frames") == if is_storage_full { "7" } else { "6" }

  tab.set_storage_full(false)
  tab.click("One tall frame more")
  tab.reload()
  expect tab.count(css(".alert")) == 0 and unreadable_files(tab).is_empty()
}

test "a plan that another tab saves while he's being asked isn't discarded" {
  tab = open_with_stored("project", "damaged")
  tab.click("Plan")
  tab.click("Discard the unreadable plan")
  other = open_tab("/")
  for label in ["Parts", "One tall frame more"] { other.click(label) }
  tab.click("Discard it")
  expect saved_in(tab).kit.available(:tall_frame) == 7 and tab.count(css(".alert")) == 0
}

test "discarding a plan that couldn't be read doesn't end Undo" {
  is_storage_full = each(false, true)
  tab = open_with_stored("project", "damaged")
  tab.set_storage_full(is_storage_full)
  for label in ["Parts", "One tall frame more"] { tab.click(label) }
  answer_discard(tab, "the unreadable plan", "Discard it")
  wait(1s)
  tab.click("Undo")
  expect tab.value("Tall frames") == "6"
}
