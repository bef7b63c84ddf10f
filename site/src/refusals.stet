// Stet turns down an entry that doesn't read as its field's type, before any handler sees it. This
// says what the field takes, in place of Stet's "This isn't valid."
import notices { Notices }
import ./number_fields { field_named }

// Stet shows its other notices in its own way, since nothing is drawn for them here.
pub view Refusals() {
  <Notices class="refusals">
    view show(notice) {
      if notice.kind == :invalid {
        // Outside a form, the label that starts a notice's text is all that it has of its field. It
        // doesn't have the message of a `where`.
        field = field_named(notice.text.cut_text(": ").0)
        "{field.label}: {field.advice} " <notices.Buttons notice={notice}/>
      }
    }
  </Notices>
}
