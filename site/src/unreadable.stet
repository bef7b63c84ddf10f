// Saved plans that couldn't be read. They're kept exactly as they were, until he discards them.
import browser
import storage
import widgets/dialog
import widgets/menus
import ./document { storage_key }

// The text of each plan that the browser holds and that couldn't be read.
var plans = List<Text>()

live other_tabs = storage.watch(storage_key, on.outside_change: find_plans())

task follow_the_document {
  restart on document.is_unreadable

  find_plans()
}

// Before the slot saves over such text, it copies it to "project.unread", or to "project.unread.2"
// and so on if that's taken.
fn unreadable_keys() -> List<Text> {
  var keys = Storage.keys(:local).filter(name => name.starts_with("{storage_key}.unread"))
  if document.is_unreadable { keys.push(storage_key) }
  keys
}

fn find_plans() {
  @plans = Set.of(unreadable_keys().filter_map(name => Storage.get(:local, name))).keys()
}

// It goes by the text, so that a plan that another tab has saved meanwhile is left alone.
fn discard(text: Str) {
  for name in unreadable_keys() {
    if Storage.get(:local, name) == text { _ = Storage.set(:local, name, none) }
  }

  find_plans()
}

action offer_to_discard(text: Text) {
  queue if running

  agrees = await dialog.confirm(
    "Discard the unreadable plan?",
    detail: "This can't be undone. If you may want it again, keep it for now, and save it as a file from the Plan menu.",
    accept: "Discard it",
    decline: "Keep it",
    is_destructive: true,
  )
  if agrees { discard(text) }
}

pub view UnreadableWarning() {
  var is_dismissed = false
  offer = "The Plan menu offers to save it as a file, exactly as it was, or to discard it."

  if @plans.is_empty() { return }
  if document.is_unreadable {
    <p class="alert warning" role="alert">
      "The plan that was saved in this browser couldn't be read, so this is the sample. {offer}"
    </p>
  } else if not @is_dismissed {
    <p class="alert warning held" role="alert">
      <span>
        "This browser still holds a plan that couldn't be read. {offer} "
        <button class="link" on.click={@is_dismissed = true}>"Hide this"</button>
      </span>
    </p>
  }
}

// For the Plan menu.
pub view UnreadableMenuItems() {
  for i, text in @plans key i {
    name: Text = if @plans.size == 1 { "the unreadable plan" } else { "unreadable plan {i + 1}" }
    <menus.MenuItem on.click={Files.download(File([text], "unreadable-plan.json"))}>
      "Save {name} as a file"
    </menus.MenuItem>
    <menus.MenuItem on.click={offer_to_discard(text)}>"Discard {name}"</menus.MenuItem>
  }
}
