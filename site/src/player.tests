// Steps for page tests. Like a person, they know nothing about a pane but the color on the screen.
import test_tabs { BrowserTab, css }

pub fn socket(at: Int) -> Text { css("#socket-{at}") }

pub fn slot(at: Int) -> Text { css("#slot-{at}") }

pub fn socket_color(tab: BrowserTab, at: Int) -> Text? { tab.attribute(socket(at), "fill") }

pub fn slot_color(tab: BrowserTab, at: Int) -> Text? {
  pane = css("#slot-{at} rect")
  if tab.count(pane) == 0 { none } else { tab.attribute(pane, "fill") }
}

pub fn click_both(tab: BrowserTab, first: Str, second: Str) {
  tab.click(first)
  tab.click(second)
}
