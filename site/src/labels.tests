// Helpers for page tests that name the first window's sockets and panes by label, such as "B7".
import colors
import test_tabs { BrowserTab, css }
import ./player { socket, socket_color }
import ./rules/design
import ./rules/frame
import ./testing/sessions { number_of }

pub fn at(label: Str) -> Text { socket(number_of(label)) }

// A pane of the first window is known by its color, and a gap is a dash.
pub fn name_of(color: Text?) -> Text {
  seen = colors.parse(color else return "-")
  pane = frame.sockets.first_where(it => seen == design.opening.shade(it).color())
  frame.label(pane else panic("that color isn't of the first window"))
}

pub fn held(tab: BrowserTab, first: Str, last: Str) -> Text {
  sockets = frame.sockets[number_of(first)..=number_of(last)]
  sockets.map(it => name_of(socket_color(tab, it))).join(" ")
}

// The sockets that don't hold their own panes.
pub fn disturbed(tab: BrowserTab) -> Text {
  frame.sockets
    .filter(it => name_of(socket_color(tab, it)) != frame.label(it))
    .map(frame.label)
    .join(" ")
}

pub fn verdict(tab: BrowserTab) -> Text {
  tab.click("Let the sun in")
  tab.texts(css("h2"))[0]
}
