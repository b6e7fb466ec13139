// Steps for page tests, and what they read back. Places have the names that the page gives them: a
// socket has a label such as "B7", and the slots count from 1. Like a person, these know nothing
// about a pane but the color on the screen.
import colors
import test_tabs { BrowserTab, css }
import ../rules/design { Design }
import ../rules/frame
import ./sessions { number_of }

pub const labels: List<Text> = frame.sockets.map(frame.label)
pub const slots: List<Int> = List.filled_by(30, at => at + 1)

pub fn socket(label: Str) -> Text { css("#socket-{number_of(label)}") }

pub fn slot(number: Int) -> Text { css("#slot-{number - 1}") }

pub fn socket_color(tab: BrowserTab, label: Str) -> Text? { tab.attribute(socket(label), "fill") }

pub fn slot_color(tab: BrowserTab, number: Int) -> Text? {
  pane = css("#slot-{number - 1} rect")
  if tab.count(pane) == 0 { none } else { tab.attribute(pane, "fill") }
}

// The label of the pane that has this color in a design, if any has.
fn home_of(color: Str, design: Design) -> Text? {
  seen = colors.parse(color)
  frame.label(try frame.sockets.first_where(it => seen == design.shade(it).color()))
}

// A pane of the first window is known by its color, and a gap is a dash.
pub fn name_of(color: Text?) -> Text {
  home_of(color else return "-", design.opening) else panic("that color isn't of the first window")
}

// The panes in a run of the first window's sockets.
pub fn held(tab: BrowserTab, first: Str, last: Str) -> Text {
  labels[number_of(first)..=number_of(last)].map(it => name_of(socket_color(tab, it))).join(" ")
}

// The first window's sockets that don't hold their own panes.
pub fn disturbed(tab: BrowserTab) -> Text {
  labels.filter(it => name_of(socket_color(tab, it)) != it).join(" ")
}

pub fn is_only_choice(tab: BrowserTab, place: Str) -> Bool {
  tab.count(css("[aria-pressed=true]")) == 1 and tab.attribute(place, "aria-pressed") == "true"
}

pub fn has_no_choice(tab: BrowserTab) -> Bool { tab.count(css("[aria-pressed=true]")) == 0 }

// Whether a carried pane would land in this place, and in no other.
pub fn is_only_target(tab: BrowserTab, place: Str) -> Bool {
  tab.count(css(".target")) == 1
    and tab.attribute(css(".target"), "id") == tab.attribute(place, "id")
}

pub fn click_both(tab: BrowserTab, first: Str, second: Str) {
  tab.click(first)
  tab.click(second)
}

// Sets every pane of a full crate where `expected` has its color. It panics if the page has dealt
// any other design.
pub fn restore(tab: BrowserTab, expected: Design) {
  for number in slots {
    color = slot_color(tab, number) else panic("slot {number} is empty")
    home = home_of(color, expected) else panic("slot {number} isn't of the expected design")
    click_both(tab, slot(number), socket(home))
  }
}

// Lets the sun in, and returns the score.
pub fn verdict(tab: BrowserTab) -> Text {
  tab.click("Let the sun in")
  tab.texts(css("h2"))[0]
}

// The line under the crate.
pub fn hint(tab: BrowserTab) -> Text { only_text(tab, ".hint") }

pub fn summary(tab: BrowserTab) -> Text { only_text(tab, ".summary") }

fn only_text(tab: BrowserTab, selector: Str) -> Text {
  [text] = tab.texts(css(selector)) else panic("there isn't just one {selector}")
  text
}

// A family's row of the map's table.
pub fn figures(tab: BrowserTab, title: Str) -> Text? {
  tab.texts(css("tbody tr")).first_where(text => text.starts_with(title))
}

// The selector of a pane's glass, label or arrow in the sunlit window.
pub fn id_of(part: Str, label: Str) -> Text { "#{part}-{number_of(label)}" }

// The labels of the panes that have an arrow.
pub fn arrows(tab: BrowserTab) -> List<Text> {
  labels.filter(it => tab.count(css(id_of("arrow", it))) == 1)
}
