import test_tabs { css, open_tab }
import ../rules/design
import ../testing/player {
  arrows, click_both, id_of, labels, restore, slot, slot_color, slots, socket, socket_color,
  verdict,
}
import ../testing/sessions { arcs, flawless, muddled_frame, played, six_swaps, slip }
import ../testing/visits { open_after, open_session, open_with }

with test_tabs

test "the sun waits for a full frame, and finds nothing wrong with a flawless one" {
  set_time_limit(120s)
  tab = open_tab("/")
  restore(tab, design.opening)
  click_both(tab, socket("A2"), slot(1))
  expect tab.is_disabled("Let the sun in")
  click_both(tab, socket("A2"), slot(1))
  expect verdict(tab) == "Every pane is home" and tab.is_focused(css("h2"))
  expect tab.count(css(".gleam")) == 36 and tab.count(css(".shadow, .arrow, .misplaced")) == 0

  // Undo reaches neither behind the sunlight nor back from the next window.
  tab.press("ctrl+z")
  expect tab.count(css(".gleam")) == 36
  tab.click("Open the next crate")
  expect tab.is_disabled("Undo")
}

test "the sun shows just the misplaced panes, where they are and where they belong" {
  set_time_limit(120s)
  tab = open_tab("/")
  restore(tab, design.opening)

  // The first two swaps send three panes round in a circle, so that "from" and "to" differ.
  for (first, second) in [("A2", "A3"), ("A3", "C3"), ("B6", "B7")] {
    click_both(tab, socket(first), socket(second))
  }

  expect verdict(tab) == "25 of 30 found their way home"
  expect tab.texts(css(".mistakes li")) == ["A2 in C3", "A3 in A2", "B6 ↔ B7", "C3 in A3"]
  expect tab.attribute(css(".mistakes li:first-child .placed"), "fill") == "#f4a294ff"
  expect tab.attribute(css(".mistakes li:first-child .wanted"), "fill") == "#a86e3bff"

  expect tab.count(css(".shadow")) == 5 and tab.count(css(".arrow")) == 5
  for label in ["A2", "A3", "C3"] {
    expect tab.count(css("{id_of("lit", label)} + .shadow")) == 1
  }

  expect tab.texts(css("{id_of("label", "C3")}.misplaced")) == ["A2"]
  expect tab.attribute(css(id_of("lit", "C3")), "fill") == "#f4a294ff"

  // A2's arrow starts by C3, which is at 379, -101, and ends by its home at 96, -96.
  numbers = (tab.attribute(css(id_of("arrow", "A2")), "d") else "").words()
    .list()
    .filter_map(word => word.to_float())
  expect (numbers[0] - 379.0).hypot(numbers[1] + 101.0) < 40.0
  expect (numbers[4] - 96.0).hypot(numbers[5] + 96.0) < 40.0

  tab.click("Show it as it was made")
  expect tab.attribute(css(id_of("lit", "C3")), "fill") == "#a86e3bff"
    and tab.count(css(".shadow")) == 0
  expect tab.texts(css("h2")) == ["25 of 30 found their way home"]
}

test "the window is shown as the player set it again after a look at the map" {
  switch = "Show it as it was made"
  tab = open_with(:mouse, played(["A2 ↔ A3"]))
  tab.click(switch)
  expect tab.is_checked(switch) and tab.count(css(".shadow")) == 0

  click_both(tab, "Your map", "Workshop")
  expect not tab.is_checked(switch) and tab.count(css(".shadow")) == 2
}

test "the next crate holds finer steps across the panes that were swapped" {
  set_time_limit(120s)
  tab = open_tab("/")
  restore(tab, design.opening)
  click_both(tab, socket("C7"), socket("C8"))  // These are the darkest at 180° and 210°.
  tab.click("Let the sun in")
  why = "A closer look at the colors of 2 panes that you misplaced in window 1."
  expect tab.texts(css(".next p, .next h3"))
    == ["Next · Gentle steps of 12°", "Olive into blue", why]

  tab.double_click("Open the next crate")
  expect tab.texts(css("hgroup > *")) == ["Window 2 · Gentle steps of 12°", "Olive into blue"]
  expect tab.is_visible(why) and tab.count(css(".slot rect")) == 30

  restore(tab, design.Design { grade: :gentle, first_hue: 132, lightness: 66 })
  expect verdict(tab) == "Every pane is home"
  expect tab.texts(css(".eyebrow")) == ["Window 2 in the sun", "Next · Subtle steps of 6°"]
  expect tab.has_text(css(".next"), "Nothing was misplaced, so the steps get finer")
}

test "a double click on the sun doesn't press the button that appears under it" {
  // The more mistakes there are to list, the lower the buttons come.
  tab = open_session(muddled_frame(each(0, 22, 28, 35)))
  tab.double_click("Let the sun in")
  expect tab.count(css(".sunlit")) == 1
}

test "coming back to a sunlit window by the arrow keys leaves the focus on the tabs" {
  tab = open_after([flawless])
  tab.click("Your map")
  tab.press("left")
  expect tab.count(css(".sunlit")) == 1 and tab.is_focused("Workshop")
}

test "the finest window is drawn in 36 colors, and an easier one follows it" {
  set_time_limit(120s)

  // These swap 180° with 150°, 168°, 174° and 176°, so the fifth window is centered on 178°.
  tab = open_after(List.filled(4, Text("B6 ↔ B7")))
  tab.click("Open the next crate")
  expect tab.texts(css(".eyebrow")) == ["Window 5 · Hairline steps of 2°"]
  loose = slots.filter_map(it => slot_color(tab, it))
  expect Set.of(loose + labels.filter_map(it => socket_color(tab, it))).size == 36

  restore(tab, design.Design { grade: :hairline, first_hue: 168, lightness: 69 })
  click_both(tab, socket("A2"), socket("A3"))
  expect verdict(tab) == "28 of 30 found their way home"
  expect tab.texts(css(".next p")) == [
    "Next · Gentle steps of 12°",
    "Steps don't come any finer, so it's time for hues you've seen less of.",
  ]
}

test "mistakes that had to wait are put down to their own window" {
  tab = open_after(["A2 ↔ A3, A8 ↔ A9, C8 ↔ C9", flawless])
  expect tab.texts(css(".next p")) == [
    "Next · Gentle steps of 12°",
    "A closer look at the colors of 2 panes that you misplaced in window 1.",
  ]
}

// These confuse 30° with 60°, 120° with 150°, 270° with 300°, and 300° with 330°.
const four_swaps = "A2 ↔ A3, A5 ↔ A6, A10 ↔ A11, B11 ↔ B12"

test "a pair of confused hues isn't split between two follow-ups" {
  expect arcs(played([four_swaps, flawless, flawless])) == [(30, 0), (12, 240), (12, 24)]

  why = "A closer look at the colors of 4 panes that you misplaced in window 1."
  expect open_after([four_swaps]).is_visible(why)
    and open_after([four_swaps, flawless]).is_visible(why)
  expect open_after([four_swaps, flawless, flawless]).texts(css(".next p")) == [
    "Next · Subtle steps of 6°",
    "Nothing was misplaced, so the steps get finer, in hues you've seen less of.",
  ]
}

test "hues that are too far apart to share a window get one each" {
  opposites = "A2 ↔ A8"  // These are 30° and 210°.
  expect arcs(played([opposites, flawless, flawless])) == [(30, 0), (12, 324), (12, 144)]

  why = "A closer look at the colors of 1 pane that you misplaced in window 1."
  expect open_after([opposites]).is_visible(why)
    and open_after([opposites, flawless]).is_visible(why)
  expect open_after([opposites, flawless, flawless]).is_visible("Next · Subtle steps of 6°")
}

test "the sun says how many mix-ups a window cleared, if it cleared any" {
  expect open_after([slip, flawless]).texts(css(".cleared")) == ["This window cleared 1 mix-up."]
  expect open_after([slip, "A8 ↔ A9"]).texts(css(".cleared")) == ["This window cleared 1 mix-up."]
  expect open_after([four_swaps, flawless]).texts(css(".cleared"))
    == ["This window cleared 2 mix-ups."]
  expect open_after([slip, "A4 ↔ A5"]).count(css(".cleared")) == 0
  expect open_after([slip, flawless, flawless]).count(css(".cleared")) == 0
}

const how_to_trace = "Point at, tap or focus a pair to see just its arrows."

test "six misplaced panes have all their arrows, and seven have only those that are asked for" {
  six = open_after(["A2 ↔ A8, A3 ↔ A4, A5 ↔ A7"])
  expect arrows(six).size == 6 and not six.is_visible(how_to_trace)

  seven = open_after(["A2 ↔ A3, A3 ↔ C3, B6 ↔ B7, C7 ↔ C8"])
  expect arrows(seven).is_empty() and seven.is_visible(how_to_trace)
  seven.hover("A2 in A3")
  expect arrows(seven) == ["A2"]
}

test "the arrows follow the pointer or the focus, whichever moved last" {
  tab = open_after([six_swaps])
  expect arrows(tab).is_empty() and tab.count(css(".shadow")) == 12
  tab.hover("A2 ↔ A8")
  expect arrows(tab) == ["A2", "A8"]
  tab.hover(css("h2"))
  expect arrows(tab).is_empty()

  tab.hover("C5 ↔ C6")
  tab.focus("A3 ↔ A4")
  expect arrows(tab) == ["A3", "A4"]
  tab.hover("B1 ↔ B12")
  expect arrows(tab) == ["B1", "B12"]
  tab.hover(css("h2"))
  expect arrows(tab) == ["A3", "A4"]
  tab.focus("See your map")
  expect arrows(tab).is_empty()
}

test "a tapped pair keeps its arrows after the finger has lifted" {
  tab = open_with(:finger, played([six_swaps]))
  tab.tap("A5 ↔ A7")
  expect arrows(tab) == ["A5", "A7"]
  tab.tap("C5 ↔ C6")
  expect arrows(tab) == ["C5", "C6"]
}
