import test_tabs { css, open_tab }

with test_tabs

test "the page opens on six anchors and a crate of thirty panes" {
  tab = open_tab("/")
  expect tab.count(css(".socket:not(.vacant)")) == 6 and tab.count(css(".slot rect")) == 30
  expect tab.attribute(css("#socket-0"), "fill") == "#f09fb8ff"
  expect tab.attribute(css("#socket-35"), "fill") == "#9f679aff"
}
