// The scaffolder's instructions, in words.
import ../rules/floor
import ../rules/kit { Part }
import ../rules/project { Project }
import ../rules/schedule { Schedule }
import ../rules/setup { Setup }
import ../rules/wall { Wall }
import ../words { change_before, metres, straddle_warning }

pub const caution = "This plan counts parts and reach. It doesn't check loads, ties or stability, which are for the scaffolder to judge."

pub data Instruction { key subject: Text, detail: Text }

// Legs are measured from the left corner of the wall, and platforms from the main floor.
pub fn instructions(setup: Setup, wall: Wall) -> List<Instruction> {
  legs = setup.tower.legs().map(x => {
    raised = setup.base - floor.level_at(wall, x)
    if raised == 0 { metres(x) } else { "{metres(x)} (jacked up {metres(raised)})" }
  })

  stack = [(Part.tall_frame, setup.tall_lifts), (Part.short_frame, setup.short_lifts)]
  frames = stack.filter(((_, count)) => count > 0).map(((part, count)) => part.counted(count))
  var found: List<Instruction> = [
    Instruction { subject: "Legs at", detail: legs.join(", ") },
    Instruction { subject: "Each leg", detail: frames.join(", then ") },
  ]

  for i, bay in setup.tower.bays {
    platforms = bay.rungs.map(rung => "{metres(setup.level_of(rung))} (rung {rung})")
    detail = if platforms.is_empty() {
      "no platform"
    } else {
      "{if platforms.size == 1 { "platform" } else { "platforms" }} at {platforms.join(", ")}"
    }

    warning = straddle_warning(setup, i, wall).map(sentence => ". {sentence}") else ""
    found.push(Instruction {
      subject: "Bay {i + 1}",
      detail: "{bay.span.label}, {detail}{warning}",
    })
  }

  found
}

fn parts_in_words(count_of: fn(Part) -> Int) -> Text {
  needed = Part.all.filter(part => count_of(part) > 0).map(part => part.counted(count_of(part)))
  if needed.is_empty() { "nothing" } else { needed.join(", ") }
}

// The whole sheet as plain text, to send from a phone.
pub fn message(project: Project, schedule: Schedule) -> Text {
  var text = "{project.title}\nTo borrow: {parts_in_words(part => schedule.most_needed(part))}\n"
  text += "Legs are measured from the left corner, and platforms from the main floor.\n"
  for stage, setup in schedule.setups {
    text += "\nSetup {stage + 1}. {change_before(schedule, stage)}\n"
    for each in instructions(setup, project.wall) { text += "{each.subject}: {each.detail}\n" }
    text += "Parts: {parts_in_words(part => setup.needs(part))}\n"
  }

  text + "\n{caution}"
}
