import test_tabs { css, open_tab }
import ../testing/visits { open_with }

with test_tabs

test "help opens and closes" {
  tab = open_tab("/")
  tab.click("Help")
  expect tab.has_text(css("dialog"), "Undo a move")
  tab.click("Back to the glass")
  expect tab.count(css("dialog")) == 0
}

test "the question mark opens help on a first visit" {
  tab = open_with(:mouse, none)
  expect not tab.is_visible("How to restore a window")
  tab.press("?")
  expect tab.texts(css("dialog h2")) == ["How to restore a window"]
}

test "help explains the switch" {
  tab = open_tab("/")
  tab.click("Help")
  expect tab.has_text(
    css("dialog"),
    "With “Slide panes along” on, a pane that you put on another of its ring",
  )
}
