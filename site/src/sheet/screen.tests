import test_tabs { css, open_tab }
import ../helpers { open_with, scene_rows, shortfalls, small_church, totals }
import ../rules/helpers as rules { kit_with, project_with, rect, wall_with }
import ../rules/project { Project }
import ../rules/tower { Bay, Tower }
import ../rules/wall { Item }

with test_tabs

// The right leg of the lower tower is on a step, and has a short bay beyond it.
fn church_with_a_step() -> Project {
  var church = small_church()
  expect church.wall.put(Item { id: 5, kind: :step, name: "Step", area: rect(600, 0, 900, 20) })
  church.kit.counts[:short_frame] = 3
  church.replace_tower(Tower {
    id: 1,
    left: 450,
    bays: [Bay { span: :long, rungs: [4] }, Bay { span: :short }],
  })

  church
}

test "the sheet lists the most that any setup needs, and who reaches each scene" {
  tab = open_with(church_with_a_step())
  expect scene_rows(tab)
    == ["Scene 1 | Setup 1 | 44% | None | None", "Scene 3 | Setup 2 | 38% | 0.30 m² | None"]

  tab.click("Sheet")
  expect tab.texts(css("#borrow tbody td")).chunks(4).map(row => "{row[0]}: {row[2]} of {row[3]}")
    == [
      "Tall frame: 4 of 6",
      "Short frame: 3 of 3",
      "Base jack: 6 of 40",
      "Long brace: 2 of 40",
      "Short brace: 2 of 40",
      "Long platform: 1 of 2",
      "Long guardrail: 1 of 40",
    ]

  expect shortfalls(tab) == ["Scene 3 is partly unreachable: 0.30 m²."]
  expect tab.texts(css(".stage h3")) == ["Setup 1", "Setup 2", "Floor"]
  expect tab.texts(css(".stage dd"))[3..] == [
    "4.5 m (jacked up 0.2 m), 7.0 m, 8.5 m",
    "1 tall frame, then 1 short frame",
    "Long, platform at 2.2 m (rung 4)",
    "Short, no platform",
  ]
}

test "the printed sheet names every scene that's unreachable, however many there are" {
  var church = small_church()
  for i in 0..120 {
    area = rect(i * 8, 600, i * 8 + 10, 610)
    expect church.wall.put(Item { id: 10 + i, kind: :scene, name: "Star {i}", area })
  }

  tab = open_with(church)
  tab.click("Sheet")
  tab.set_printing(true)
  expect shortfalls(tab)[1..]
    == List.filled_by(120, i => "Star {i} is wholly unreachable: 0.01 m².")
  expect tab.count(css("#scenes tbody tr")) == 122
}

test "a scene's row names each setup that paints it, and the floor" {
  var church = small_church()
  expect church.wall.put(Item { id: 5, kind: :scene, name: "Wide", area: rect(200, 100, 600, 320) })
  expect scene_rows(open_with(church))[2].starts_with("Wide | Setups 1, 2 and the floor | ")
}

test "the message has every setup with its parts" {
  tab = open_with(small_church())
  tab.click("Sheet")
  tab.click("Copy as a message")
  expect tab.copied() == """
    Test
    To borrow: 4 tall frames, 2 short frames, 4 base jacks, 2 long braces, 1 long platform, 1 long guardrail
    Legs are measured from the left corner, and platforms from the main floor.

    Setup 1. Put the tower up 1.0 m from the left corner.
    Legs at: 1.0 m, 3.5 m
    Each leg: 2 tall frames
    Bay 1: Long, platform at 3.0 m (rung 6)
    Parts: 4 tall frames, 4 base jacks, 2 long braces, 1 long platform, 1 long guardrail

    Setup 2. Move the tower 4.0 m to the right.
    Legs at: 5.0 m, 7.5 m
    Each leg: 1 tall frame, then 1 short frame
    Bay 1: Long, platform at 2.0 m (rung 4)
    Parts: 2 tall frames, 2 short frames, 4 base jacks, 2 long braces, 1 long platform, 1 long guardrail

    {caution}
    """
}

test "the sample's setups each name what they straddle, on the sheet, in the message and on screen" {
  tab = open_tab("/")
  expect totals(tab) == ["7", "6", "99%", "50%"]
  expected = ["", "Drum", "Sanctuary door", "Drum", "Drum", "Drum", ""].map(name => {
    if name == "" { Text("") } else { "It straddles “{name}”, so check that the braces clear it." }
  })

  for i, warning in expected {
    tab.click("Setup {i + 1}")
    expect tab.texts(css(".bay .straddle")).join("") == warning
  }

  tab.click("Sheet")
  tab.click("Copy as a message")
  in_message = (tab.copied() else "").lines().filter(line => line.starts_with("Bay "))
  on_sheet = tab.texts(css(".stage dd:last-of-type"))
  expect in_message.map(line => Text(line.cut_text("). ").1 else "")) == expected
  expect on_sheet.map(line => Text(line.cut_text("). ").1 else "")) == expected
}

test "each bay names all of its own fixtures, even if it has no platform, and no step" {
  wall = wall_with(1000, 700, [
    (:fixture, rect(380, 0, 400, 80)),
    (:fixture, rect(420, 0, 490, 300)),
    (:step, rect(150, 0, 200, 20)),
    (:fixture, rect(510, 0, 550, 80)),
  ])
  tower = Tower { left: 100, bays: [Bay { span: :long, rungs: [4] }, Bay { span: :short }] }
  tab = open_with(project_with(wall, kit_with([]), [tower]))
  warning = "It straddles “Fixture 1” and “Fixture 2”, so check that the braces clear them."
  expect tab.texts(css(".straddle")) == [warning]
  expect tab.texts(css(".bay[aria-label='Bay 2'] .straddle")) == [warning]

  tab.click("Sheet")
  expect tab.texts(css(".stage dd"))[2..]
    == ["Long, platform at 2.0 m (rung 4)", "Short, no platform. {warning}"]
}
