import test_tabs { css, open_tab }

with test_tabs

test "help opens and closes" {
  tab = open_tab("/")
  tab.click("Help")
  expect tab.has_text(css("dialog"), "Undo a move")
  tab.click("Back to the glass")
  expect tab.count(css("dialog")) == 0
}

test "help explains the switch" {
  tab = open_tab("/")
  tab.click("Help")
  expect tab.has_text(
    css("dialog"),
    "With “Slide panes along” on, a pane that you put on another of its ring",
  )
}
