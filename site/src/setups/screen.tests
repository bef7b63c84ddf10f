import test_tabs { css }
import ../helpers { open_with, shade, small_church }

with test_tabs

test "a setup is shaded round its platform" {
  tab = open_with(small_church())
  expect tab.texts(css(".filmstrip button")) == ["Whole plan", "Setup 1", "Setup 2", "Floor"]
  expect shade(tab, "comfortable") == "M110 -468H340V-380H110Z"
  expect shade(tab, "stooping")
    == "M60 -380H90V-300H60ZM110 -380H340V-300H110ZM360 -380H390V-300H360Z"
  expect tab.count(css("#board .face-mark")) == 1

  tab.click("Setup 2")
  expect shade(tab, "comfortable") == "M510 -368H740V-280H510Z"
  expect tab.count(css("#board .face-mark")) == 0

  tab.click("Shading")
  expect tab.count(css("#board .shade")) == 0
}

test "the tower that's drawn has its frames, braces and platforms" {
  tab = open_with(small_church())
  tab.click("Setup 2")
  expect ["frame", "frame.short", "brace", "deck"].map(part => tab.count(css("#board .{part}")))
    == [4, 2, 2, 1]
  expect tab.attribute(css("#board .scaffold"), "style")?.contains("500px") == true
  expect tab.attribute(css("#board .platform"), "style")?.contains("-200px") == true
}

test "the whole plan shows what no setup reaches, and where each face is painted from" {
  tab = open_with(small_church())
  tab.click("Whole plan")
  expect shade(tab, "unreached") == "M550 -450H650V-400H550Z"
  expect tab.texts(css("#board .face-mark")) == ["1"]
  expect tab.count(css("#board .scaffold")) == 0
}
