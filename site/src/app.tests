import test_tabs { css, open_tab }

with test_tabs

test "the page opens on the sample church, at its first setup" {
  tab = open_tab("/")
  expect tab.is_visible("Debre Selam, west wall")
  expect tab.texts(css(".filmstrip [aria-pressed=true]")) == ["Setup 1"]
}
