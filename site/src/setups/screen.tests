import test_tabs { css }
import ../helpers { open_with, shade, shortfalls, small_church, totals }
import ../rules/helpers as rules { long_bay, rect }
import ../rules/tower { Bay, Tower }
import ../rules/wall { Item }

with test_tabs

test "a setup is shaded round its platform" {
  tab = open_with(small_church())
  expect tab.texts(css(".filmstrip button"))
    == ["Whole plan", "Setup 1", "Setup 2", "Floor", "New setup"]
  expect shade(tab, "comfortable") == "M110 -468H340V-380H110Z"
  expect shade(tab, "stooping")
    == "M60 -380H90V-300H60ZM110 -380H340V-300H110ZM360 -380H390V-300H360Z"
  expect tab.count(css("#board .face-mark")) == 1

  tab.click("Setup 2")
  expect shade(tab, "comfortable") == "M510 -368H740V-280H510Z"
  expect tab.count(css("#board .face-mark")) == 0

  tab.click("Shading")
  expect tab.count(css("#board .shade")) == 0
}

test "the tower that's drawn has its frames, braces and platforms" {
  tab = open_with(small_church())
  tab.click("Setup 2")
  expect ["frame", "frame.short", "brace", "deck"].map(part => tab.count(css("#board .{part}")))
    == [4, 2, 2, 1]
  expect tab.attribute(css("#board .scaffold"), "style")?.contains("500px") == true
  expect tab.attribute(css("#board .platform"), "style")?.contains("-200px") == true
}

test "the whole plan shows what no setup reaches, and where each face is painted from" {
  tab = open_with(small_church())
  tab.click("Whole plan")
  expect shade(tab, "unreached") == "M550 -450H650V-400H550Z"
  expect tab.texts(css("#board .face-mark")) == ["1"]
  expect tab.count(css("#board .scaffold")) == 0
}

test "the totals and the lists for the whole plan" {
  tab = open_with(small_church())
  tab.click("Whole plan")

  // Of 5 m², 0.5 is missed. The comfortable part is 2 × 0.88 of one scene and 1 × 0.18 of the
  // other.
  expect totals(tab) == ["2", "1", "90%", "38%"]
  expect tab.texts(css(".grades dd")) == ["1.94 m²", "1.60 m²", "0.96 m²"]
  expect shortfalls(tab) == ["Scene 3 is partly unreachable: 0.50 m²."]
  expect tab.texts(css(".scenes :is(dt, dd)")) == ["Scene 1", "Setup 1", "Scene 3", "Setup 2"]
  expect tab.texts(css(".faces :is(dt, dd)")) == ["Face 2", "Setup 1, platform at 3.0 m"]
}

test "each stage lists its move, its parts and its work" {
  tab = open_with(small_church())
  expect tab.is_visible("Put the tower up 1.0 m from the left corner.")
  expect tab.texts(css(".work li")) == ["Scene 1 4.00 m²", "Face: Face 2 from 3.0 m"]

  tab.click("Setup 2")
  expect tab.is_visible("Move the tower 4.0 m to the right.")
  expect tab.texts(css(".work li")) == ["Scene 3 0.50 m²"]
  expect tab.texts(css(".parts li")) == [
    "Tall frame 2 of 6",
    "Short frame 2 of 2",
    "Base jack 4 of 40",
    "Long brace 2 of 40",
    "Long platform 1 of 2",
    "Long guardrail 1 of 40",
  ]

  tab.click("Floor")
  expect tab.is_visible("Take the tower down.") and tab.is_visible("Nothing is painted from here.")
}

test "lowering a platform on the same legs isn't a move" {
  var church = small_church()
  church.replace_tower(Tower { ..long_bay(100, [2]), id: 1 })
  tab = open_with(church)
  tab.click("Setup 2")
  expect totals(tab)[..2] == ["2", "0"]
  expect tab.is_visible(
    "Leave the tower where it is, restack its frames, and rehang the platforms."
  )
  expect shortfalls(tab) == ["Scene 3 is wholly unreachable: 1.00 m²."]
}

test "a face without a platform is named, with the reason" {
  var church = small_church()
  church.wall.remove(3)
  expect church.wall.put(Item { id: 5, kind: :face, name: "Low", area: rect(150, 370, 180, 400) })
  expect church.wall.put(Item { id: 6, kind: :face, name: "Huge", area: rect(250, 380, 320, 469) })
  expect church.wall.put(Item { id: 7, kind: :face, name: "High", area: rect(150, 440, 180, 471) })
  expect church.wall.put(Item { id: 8, kind: :face, name: "Far", area: rect(20, 400, 50, 440) })
  tab = open_with(church)
  expect shortfalls(tab).size == 2
  tab.click("Show 2 more")
  expect shortfalls(tab) == [
    "Low is 10 cm too low for fine work from setup 1.",
    "Huge is too tall for fine work from one platform, which allows 0.88 m.",
    "High is 3 cm too high for fine work from setup 1.",
    "Far is fine work, and no one platform has it within comfortable reach.",
  ]

  expect tab.texts(css("#board .face-mark")) == ["✓", "!", "!", "!", "!"]
}

test "a face that's just as tall as the comfortable band isn't called too tall" {
  var church = small_church()
  church.wall.remove(3)
  expect church.wall.put(Item { id: 5, kind: :face, name: "Tall", area: rect(150, 375, 180, 463) })
  expect shortfalls(open_with(church)) == ["Tall is 5 cm too low for fine work from setup 1."]
}

test "a move to the left, and a change of bays, are each named" {
  var church = small_church()
  church.replace_tower(Tower { ..long_bay(30, [4]), id: 1 })
  church.add_tower(Tower { left: 30, bays: [Bay { span: :short, rungs: [2] }] })
  tab = open_with(church)
  tab.click("Setup 2")
  expect tab.is_visible("Move the tower 0.7 m to the left.")
  tab.click("Setup 3")
  expect tab.is_visible("Keep the left leg where it is, and change the bays.")
  expect totals(tab)[..2] == ["3", "2"]
}

test "work that's done from the floor is listed and marked as such" {
  var church = small_church()
  expect church.wall.put(Item { id: 5, kind: :scene, name: "Tall", area: rect(600, 100, 700, 300) })
  expect church.wall.put(Item { id: 6, kind: :face, name: "Monk", area: rect(620, 110, 650, 150) })
  tab = open_with(church)
  tab.click("Whole plan")
  expect tab.texts(css(".scenes dd")) == ["Setup 1", "Setup 2", "Setup 2 and the floor"]
  expect tab.texts(css(".faces dd")) == ["Setup 1, platform at 3.0 m", "The floor"]
  expect tab.texts(css("#board .face-mark")) == ["1", "F"]
}

test "legs are drawn where they stand, with a jack down to the floor and the painter on his platform" {
  var church = small_church()
  expect church.wall.put(Item { id: 5, kind: :step, name: "Step", area: rect(0, 0, 200, 30) })
  tab = open_with(church)
  drawn = [
    ".jack[x='-2'][y='-30'][height='0']", ".jack[x='248'][y='-30'][height='30']",
    ".frame[x='246'][y='-430'][height='200']",
  ]
  expect drawn.map(part => tab.count(css("#board {part}"))) == [1, 1, 1]
  expect tab.attribute(css("#board .painter"), "transform")?.starts_with("translate(170 -330)")
    == true
}

test "each small picture colors what its own setup paints" {
  tab = open_with(small_church())
  expect tab.attribute(css(".filmstrip button:nth-of-type(3) .painted"), "d")
    == "M550 -368H650V-350H550ZM550 -400H650V-368H550Z"
}
