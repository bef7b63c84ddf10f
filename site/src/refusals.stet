// Stet turns down an entry that doesn't read as its field's type, before any handler sees it. This
// says what the field takes, in place of Stet's "This isn't valid."
import notices { Notices }
import ./parts/screen { count_label, stature_label }
import ./rules/kit { Part }

// Any other field that takes a number is a LengthField.
fn advice_for(label: Str) -> Str {
  if label == stature_label { return "Enter a whole number from 140 to 200 cm." }
  if Part.all.any(part => count_label(part) == label) {
    return "Enter a whole number of parts, from 0 to 99."
  }

  "Enter metres, with up to two decimals, such as 2.5."
}

// Stet shows its other notices in its own way, since nothing is drawn for them here.
pub view Refusals() {
  <Notices class="refusals">
    view show(notice) {
      if notice.kind == :invalid {
        // Outside a form, a notice has its field's label only at the start of its text.
        label = notice.text.cut_text(": ").0
        "{label}: {advice_for(label)} " <notices.Buttons notice={notice}/>
      }
    }
  </Notices>
}
