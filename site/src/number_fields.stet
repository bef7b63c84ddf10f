// What each field that takes a number is called, and what to say when it refuses an entry.
import ./rules/kit { Part, max_count }
import ./rules/reach { max_stature, min_stature }

pub data NumberField { label: Text, advice: Text }

pub fn stature_field() -> NumberField {
  NumberField {
    label: "Height in centimetres",
    advice: "Enter a whole number from {min_stature} to {max_stature} cm.",
  }
}

pub fn count_field(part: Part) -> NumberField {
  NumberField {
    label: "{part.label}s",
    advice: "Enter a whole number of parts, from 0 to {max_count}.",
  }
}

// Any field that isn't one of those is a LengthField.
pub fn field_named(label: Str) -> NumberField {
  ([stature_field()] + Part.all.map(count_field)).first_where(field => field.label == label)
    else NumberField { label, advice: "Enter metres, with up to two decimals, such as 2.5." }
}
