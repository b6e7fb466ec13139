import test_tabs { BrowserTab, css, open_tab }
import ../rules/chart
import ../rules/family { Family }
import ../testing/player { click_both, figures, has_no_choice, slot, socket, summary }
import ../testing/sessions { arcs, flawless, played, slip }
import ../testing/visits { open_after, open_full_frame, open_map_after, open_with }

with test_tabs

const two_in_wrong_ring = "2 panes had the right hue in the wrong ring."

// The hues in a band of the map that have a shape of this kind.
fn hues(tab: BrowserTab, band: Str, step: Int, kind: Str) -> List<Int> {
  List
    .filled_by(360 / step, at => at * step)
    .filter(hue => tab.count(css("#band-{band} {kind}[data-hue='{hue}']")) == 1)
}

// The first window has a swap of 180° and 210°. So the second runs from 132° to 264° in steps of
// 12°, and there 144° changes rings while 228° and 240° are swapped. That clears the first swap.
const two_windows: List<Text> = ["C7 ↔ C8", "A2 ↔ B2, A9 ↔ A10"]

test "the map is blank until a window is finished" {
  tab = open_tab("/")
  tab.click("Your map")
  expect summary(tab) == "Finish a window, and your map begins here."
  expect tab.count(css(".cell")) == 372 and tab.count(css(".cell.untried")) == 372
}

test "the map marks just the hues that were tried, and those that were mixed up" {
  tab = open_map_after(two_windows)
  expect tab.texts(css(".eyebrow")) == ["2 windows · 54 of 60 panes home"]
  expect summary(tab)
    == "Your widest open mix-up is between hues 12° apart, in sky. " + two_in_wrong_ring
  expect tab.count(css(".cell:not(.untried)")) == 24
  expect hues(tab, "gentle", 12, ".cell:not(.untried)") == List.filled_by(12, at => 132 + 12 * at)
  expect hues(tab, "bold", 30, ".cleared-hue") == [180, 210]
  expect tab.count(css(".cleared-hue")) == 2 and tab.count(css(".mixed-hue")) == 2
  expect hues(tab, "gentle", 12, ".mixed-hue") == [228, 240]
  expect hues(tab, "gentle", 12, ".mixed-lightness") == [144]
}

// A point's distance from the map's center, and its angle clockwise from the top.
fn bearing(x: F64, y: F64) -> (F64, F64) {
  (x.hypot(y).round(), x.atan2(-y).to_degrees().floor_mod(360.0).round())
}

fn numbers(tab: BrowserTab, selector: Str, attribute: Str) -> List<F64> {
  text = tab.attribute(selector, attribute) else panic("there's no {attribute}")
  text.words().list().filter_map(word => word.to_float())
}

test "a mix-up is drawn in its own color, by its family's name and in its step's band" {
  tab = open_map_after(["C7 ↔ C8"])
  expect hues(tab, "bold", 30, ".mixed-hue") == [180, 210]
  (cell, jade) = (css("#band-bold .cell[data-hue='180']"), css(".family", text: "Jade"))
  expect tab.attribute(cell, "fill") == "#59c0adff"

  // Jade is the seventh of twelve families in 338°, so it runs from the bottom to 208°.
  path = numbers(tab, css("#band-bold .mixed-hue[data-hue='180']"), "d")
  expect path == numbers(tab, cell, "d")
  expect bearing(path[0], path[1]) == (175.0, 180.0)
    and bearing(path[9], path[10]) == (114.0, 208.0)
  expect bearing(numbers(tab, jade, "x")[0], numbers(tab, jade, "y")[0]).1 == 194.0
  expect numbers(tab, css(".step", text: "30°"), "y") == [-144.5]
}

test "the table has the figures for each family of hues" {
  expect open_map_after(two_windows).texts(css("tbody tr")) == [
    "Rose 30° – 0 0 1",
    "Coral 30° – 0 0 3",
    "Amber 30° – 0 0 3",
    "Gold 30° – 0 0 2",
    "Olive 12° – 0 0 4",
    "Green 12° – 0 2 9",
    "Jade 12° – 1 0 11",
    "Teal 12° – 1 0 9",
    "Sky 30° 12° 2 0 10",
    "Blue 12° – 0 0 4",
    "Violet 30° – 0 0 3",
    "Orchid 30° – 0 0 1",
  ]
}

test "the gallery has each window with its own mix-ups" {
  tab = open_map_after(two_windows)
  expect tab.texts(css(".gallery > li")) == [
    "1. The whole wheel Bold steps of 30° C7 ↔ C8",
    "2. Olive into blue Gentle steps of 12° A2 ↔ B2 A9 ↔ A10",
  ]

  expect tab.count(css(".gallery > :last-child .misplaced")) == 4
  expect tab.attribute(css(".gallery > :first-child .misplaced + .misplaced"), "fill")
    == "#1e907fff"
}

test "a flawless player is credited with only the steps that they've tried" {
  tab = open_after([flawless, flawless, flawless])
  tab.click("Open the next crate")
  tab.click("Your map")
  expect summary(tab)
    == "You have put every hue in order so far. Your finest steps were 6°, in gold, olive and green."
}

test "the summary names the families that have its finest steps, unless that's all twelve" {
  set_time_limit(120s)
  at_12 = ". Your finest steps were 12°, in rose, coral, amber, violet and orchid."
  cases: List<(List<Text>, Text)> = [
    ([flawless], ", in steps as fine as 30°."),
    ([flawless, flawless], at_12),
    ([flawless, "A6 ↔ B6"], "{at_12} {two_in_wrong_ring}"),
    (
      [flawless, flawless, flawless, flawless, flawless],
      ". Your finest steps were 2°, in jade and teal.",
    ),
  ]

  for (windows, ending) in cases {
    tab = open_map_after(windows)
    expect summary(tab) == "You have put every hue in order so far{ending}"
  }
}

test "two windows of one grade can between them earn its steps for every hue" {
  sitting = played(["A3 ↔ C3, A4 ↔ C4, A9 ↔ C9, A10 ↔ C10", flawless, flawless])
  expect arcs(sitting) == [(30, 0), (12, 12), (12, 192)]

  tab = open_with(:mouse, sitting)
  tab.click("Your map")
  expect summary(tab)
    == "You have put every hue in order so far, in steps as fine as 12°. "
      + "8 panes had the right hue in the wrong ring."
}

// Windows with no mistake of hue. A pane in the wrong ring makes the next one a follow-up, which
// steers the session round the circle. A stray is the spoke whose inner and outer panes swap.
type Stray = Int where 2 <= it <= 11
type Strays = List<Stray?> where 1 <= it.size <= 12

fn swaps_of(strays: [Stray?]) -> List<Text> {
  strays.map(stray => if stray is some(spoke) { "A{spoke} ↔ C{spoke}" } else { flawless })
}

// `steps` has each family's finest steps. A summary that names no family is about them all.
fn credits_just_the_finest(summary: Str, steps: [Int]) -> Bool {
  finest = steps.min() else panic("the table has rows")
  earned = Family.all.filter(it => steps[Int(it)] == finest)
  words = summary.replace(",", "").replace(".", "").words().list().map(word => Text(word))
  named = words.filter_map(word => Family.from_name(word))
  words.filter(word => word.ends_with("°")) == ["{finest}°"]
    and named == if earned.size == 12 { [] } else { earned }
}

test "the summary credits just the families that have the finest steps" (strays: Strays) {
  set_time_limit(120s)
  trials = chart.trials_in(played(swaps_of(strays)).finished)
  steps = Family.all.map(
    it => chart.finest_in_order(chart.of_family(trials, it))?.hue_step
      else panic("window 1 tried every family")
  )
  expect credits_just_the_finest(wording.summarize(trials), steps)
}

test "the summary agrees with the table that's below it" {
  set_time_limit(120s)
  strays: List<Stray?> = [4, none, 10, none, none, 2, none, none, 7, none, none, none]
  tab = open_map_after(swaps_of(strays[..each(1, 4, 7, 12)]))
  cells = tab.texts(css("tbody tr")).map(text => text.replace("°", "").words().list()[1].to_int())
  steps = cells.map(cell => cell else panic("window 1 tried every family"))
  expect credits_just_the_finest(summary(tab), steps)
}

test "both screens of results say that they aren't a diagnosis" {
  caution = "This describes this screen and this session, and is not a diagnosis."
  tab = open_after(["A2 ↔ A3"])
  expect tab.has_text(css("main"), caution)
  tab.click("Your map")
  expect tab.has_text(css("main"), caution)
}

test "the map says that closing the tab clears it, while there's something to clear" {
  warning = "Closing this tab clears your map."
  tab = open_full_frame()
  tab.click("Your map")
  expect not tab.is_visible(warning)

  click_both(tab, "Workshop", "Let the sun in")
  tab.click("Your map")
  expect tab.is_visible(warning)

  click_both(tab, "Start a new session", "Clear them")
  tab.click("Your map")
  expect tab.is_visible("No windows yet") and not tab.is_visible(warning)
}

test "starting a new session asks first, and then clears everything" {
  tab = open_after(["A2 ↔ A3"])
  tab.click("Open the next crate")
  click_both(tab, slot(1), socket("A2"))
  tab.click(slot(2))
  tab.click("Your map")
  click_both(tab, "Start a new session", "Cancel")
  expect tab.count(css(".gallery > li")) == 1

  click_both(tab, "Start a new session", "Clear them")
  expect tab.texts(css(".eyebrow")) == ["Window 1 · Bold steps of 30°"]
  expect tab.is_disabled("Undo") and has_no_choice(tab)
  tab.reload()
  tab.click("Your map")
  expect tab.texts(css(".eyebrow")) == ["No windows yet"]
}

test "a window that's still on the bench isn't on the map" {
  tab = open_after(["A2 ↔ B2"])
  tab.click("Open the next crate")
  for number in 1..=4 { click_both(tab, slot(number), socket("A{number + 1}")) }

  tab.click("Your map")
  expect tab.texts(css(".eyebrow")) == ["1 window · 28 of 30 panes home"]
  expect summary(tab)
    == "You have put every hue in order so far, in steps as fine as 30°. " + two_in_wrong_ring
}

test "a mix-up in a fine window is as wide as its two hues are apart" {
  // These are 194° and 216°, in steps of 2°.
  tab = open_map_after([flawless, flawless, flawless, flawless, "B1 ↔ B12"])
  expect figures(tab, "Jade") == "Jade 30° 22° 1 0 22"
    and figures(tab, "Teal") == "Teal 30° 22° 1 0 32"
  expect figures(tab, "Green") == "Green 4° – 0 0 19"
  expect tab.texts(css("thead th"))[1..3] == ["Finest steps in order", "Widest open mix-up"]
  expect summary(tab) == "Your widest open mix-up is between hues 22° apart, in jade and teal."
}

test "a family is credited only with steps that are strictly wider than its mix-up" {
  (swap, jade) = each(("B1 ↔ B3", "Jade 30° 4° 1 0 22"), ("B1 ↔ B2", "Jade 4° 2° 1 0 22"))
  tab = open_map_after([flawless, flawless, flawless, flawless, swap])
  expect figures(tab, "Jade") == jade
}

test "panes that went round in a circle each have their own miss" {
  tab = open_after(["A2 ↔ A4, A3 ↔ A4"])
  expect tab.texts(css(".mistakes li")) == ["A2 in A4", "A3 in A2", "A4 in A3"]
  tab.click("See your map")
  expect summary(tab) == "Your widest open mix-up is between hues 60° apart, in coral."
  expect tab.texts(css("tbody tr"))[1..4]
    == ["Coral – 60° 1 0 3", "Amber – 30° 1 0 3", "Gold – 30° 1 0 2"]
}

test "a miss is measured the short way round" {
  (swap, expected) = each(
    ("B1 ↔ B12", "Your widest open mix-up is between hues 30° apart, in rose and orchid."),
    ("A2 ↔ A8", "Your widest open mix-up is between hues 180° apart, in coral and teal."),
  )

  tab = open_map_after([swap])
  expect summary(tab) == expected
}

test "a slip that the next window tells apart is cleared, and still counted" {
  tab = open_map_after([slip, flawless])
  expect summary(tab) == "You have cleared every mix-up so far."
  expect hues(tab, "gentle", 12, ".cell:not(.untried)") == List.filled_by(12, at => 108 + 12 * at)
  expect figures(tab, "Green") == "Green 12° – 1 0 8"
    and figures(tab, "Jade") == "Jade 12° – 1 0 12"
  expect hues(tab, "bold", 30, ".cleared-hue") == [150, 180] and tab.count(css(".mixed-hue")) == 0
  expect tab.is_visible("Mixed up, then cleared")
  expect tab.texts(css(".eyebrow")) == ["2 windows · 58 of 60 panes home"]
  expect tab.texts(css(".gallery .mistakes li")) == ["A6 ↔ A7"]
}

test "the summary goes by the mix-ups that are open" {
  (swap, expected) = each(
    ("A4 ↔ A5", "Your widest open mix-up is between hues 30° apart, in green and jade."),
    ("A8 ↔ A9", "Your widest open mix-up is between hues 12° apart, in jade and teal."),
    ("A5 ↔ B5", "You have cleared every mix-up so far. " + two_in_wrong_ring),
  )

  tab = open_map_after([slip, swap])
  expect summary(tab) == expected
}

test "the summary counts the panes of every window that were only in the wrong ring" {
  tab = open_map_after(["A2 ↔ B2", "A3 ↔ C3"])
  expect summary(tab).ends_with("and orchid. 4 panes had the right hue in the wrong ring.")

  // A2 is in B2. B2 is in A3, which is the wrong spoke as well as the wrong ring.
  circle = open_map_after(["A2 ↔ B2, B2 ↔ A3"])
  expect summary(circle).ends_with(". 1 pane had the right hue in the wrong ring.")
}
