import ../rules/helpers { any_project, kit_with, long_bay, project_with }
import ../rules/kit as kits { Count }
import ../rules/schedule as schedules { schedule_for }
import ../rules/tower { Rung }

type Metres = Decimal(2)

// Reads the length that a phrase such as "4.5 m (rung 9)" starts with.
fn centimetres(phrase: Str) -> Int {
  (Metres.read(phrase.cut(' ').0) else panic("{phrase} isn't a length")).units
}

// What follows the subject, on each line that starts with it.
fn details(text: Str, subject: Str) -> List<Text> {
  text.lines()
    .filter(line => line.starts_with(subject))
    .map(line => Text(line.cut_text(": ").1 else ""))
}

// Reads a list such as "4 tall frames, 1 long brace". It's 0 for a part that isn't there.
fn count_of(part: Part, list: Str) -> Int {
  list.replace("then ", "").split_text(", ").list().sum(entry => {
    (count, noun) = entry.cut(' ')
    if noun?.starts_with(part.label.lower_ascii()) == true {
      count.to_int() else panic("{entry} has no count")
    } else {
      0
    }
  })
}

fn floor_under(wall: Wall, x: Int) -> Int {
  wall.all(:step)
      .filter(step => step.area.left <= x < step.area.right)
      .map(step => step.area.top)
      .max()
    else 0
}

// Follows one setup's instructions as the scaffolder would, and returns each piece that he takes.
fn build(text: Str, wall: Wall) -> List<Part> {
  legs = details(text, "Legs at")[0].split_text(", ").list()
  xs = legs.map(leg => centimetres(leg))
  feet = legs.map(
    leg => floor_under(wall, centimetres(leg)) + centimetres(leg.cut_text("jacked up ").1 else "0")
  )
  expect feet.all(level => level == feet[0])
  expect wall
    .all(:off_limits)
    .all(item => item.area.right < xs[0] or xs[xs.size - 1] < item.area.left)

  stack = details(text, "Each leg")[0]
  (tall, short) = (count_of(:tall_frame, stack), count_of(:short_frame, stack))
  var taken = List<Part>()
  for _ in legs {
    taken.extend(
      List.filled(2, Part.jack)
        + List.filled(tall, Part.tall_frame)
        + List.filled(short, Part.short_frame)
    )
  }

  bays = details(text, "Bay ")
  expect bays.size == legs.size - 1
  for i, line in bays {
    (bay, warning) = line.cut_text(". It straddles ")
    between =
      wall.all(:fixture).filter(item => xs[i] < item.area.left and item.area.right < xs[i + 1])
    expect (warning is none) == between.is_empty()
    if warning is some(words) {
      expect wall.items.filter(item => words.contains("“{item.name}”")) == between
      expect words.contains("check that the braces clear")
    }

    (length, brace, platform, rail) = if bay.starts_with("Long") {
      (250, Part.long_brace, Part.long_platform, Part.long_rail)
    } else {
      (150, Part.short_brace, Part.short_platform, Part.short_rail)
    }

    expect xs[i + 1] - xs[i] == length
    taken.extend(List.filled(tall + short, brace))
    platforms = bay.cut_text(" at ").1 else continue
    for each in platforms.split_text(", ") {
      rung = (each.cut_text("(rung ").1 else "").replace(")", "").to_int()
        else panic("{each} has no rung")
      expect centimetres(each) == feet[0] + rung * 50
      expect centimetres(each) + 100 <= feet[0] + tall * 200 + short * 100
      taken.extend([platform, rail])
    }
  }

  taken
}

test "a scaffolder who builds what the message says takes just the parts that it lists" (
  seed: u64,
) {
  project = any_project(seed)
  schedule = schedule_for(project)
  text = message(project, schedule)
  setups = text.split_text("\n\n").list().filter(paragraph => paragraph.starts_with("Setup "))
  expect setups.size == schedule.setups.size

  built = setups.map(setup => build(setup, project.wall))
  for part in Part.all {
    taken = built.map(pieces => pieces.count(piece => piece == part))
    expect taken == details(text, "Parts").map(list => count_of(part, list))
    expect (taken.max() else 0) == count_of(part, details(text, "To borrow")[0])
    expect taken.all(count => count <= project.kit.available(part))
  }
}

test "a scaffolder who leaves the tower standing is told just when its frames have to change" (
  first: Rung,
  second: Rung,
  short_frames: Count,
) {
  kit = kit_with([(:short_frame, short_frames)])
  project = project_with(Wall(600, 1200), kit, [long_bay(100, [first]), long_bay(100, [second])])
  text = message(project, schedule_for(project))
  [before, after] = details(text, "Each leg")[..] else return
  [change] = text.lines().filter(line => line.starts_with("Setup 2."))[..] else panic("it has one")
  expect change.contains("Leave the tower where it is") and change.contains("rehang the platforms")
  expect change.contains("frames") == (before != after)
}
