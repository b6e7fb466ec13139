import test_tabs { BrowserTab, css, in_row }
import ../rules/design { Design }
import ../testing/player {
  click_both, figures, has_no_choice, restore, slot, slot_color, socket, summary, verdict,
}
import ../testing/sessions { dealt_after, flawless, full_frame, number_of, played, six_swaps, slip }
import ../testing/visits {
  finish_saved, open_after, open_map_after, open_with, save_unheard, saved_in,
}

with test_tabs

const green_and_jade = "Green 150° and jade 180° · 30° apart"

fn rows(tab: BrowserTab) -> List<Text> { tab.texts(css(".mixups p")) }

test "there's no list until two hues have been confused" {
  expect open_map_after(["A2 ↔ B2"]).texts(css("h3")) == ["Your windows", "Hue by hue"]
  expect open_map_after([slip]).texts(css("h3")) == ["Your mix-ups", "Your windows", "Hue by hue"]
}

test "a row has both hues as swatches, and says where they were confused" {
  tab = open_map_after([slip])
  expect rows(tab) == ["{green_and_jade} · window 1"]
  expect tab.attribute(css(".mixups i:first-child"), "style")
    == "background-color: rgb(124, 189, 137);"
  expect tab.attribute(css(".mixups i:last-child"), "style")
    == "background-color: rgb(89, 192, 173);"
}

test "open rows come before cleared ones" {
  expect rows(open_map_after([slip, flawless])) == ["{green_and_jade} · cleared in window 2"]
  expect rows(open_map_after([slip, "A4 ↔ A5"]))
    == ["{green_and_jade} · window 1", "Green 144° and green 156° · 12° apart · window 2"]
  expect rows(open_map_after([slip, "A8 ↔ A9"]))
    == ["Jade 192° and teal 204° · 12° apart · window 2", "{green_and_jade} · cleared in window 2"]
}

test "five rows show, widest first, until the rest are asked for" {
  tab = open_map_after([six_swaps])
  five: List<Text> = [
    "Coral 30° and teal 210° · 180° apart · window 1",
    "Olive 120° and jade 180° · 60° apart · window 1",
    "Amber 60° and gold 90° · 30° apart · window 1",
    "Olive 120° and green 150° · 30° apart · window 1",
    "Blue 270° and violet 300° · 30° apart · window 1",
  ]

  expect rows(tab) == five
  tab.click("Show all 6")
  expect rows(tab) == five + ["Orchid 330° and rose 0° · 30° apart · window 1"]
  expect tab.count(css(".more")) == 0 and tab.is_focused(css(".mixups li:last-child"))
  five_swaps = "A2 ↔ A8, A3 ↔ A4, A5 ↔ A7, A10 ↔ A11, B1 ↔ B12"
  expect open_map_after([five_swaps]).count(css(".more")) == 0
}

test "a stray slide makes seven mix-ups, and the list is back to five rows when the map reopens" {
  tab = open_with(:mouse, full_frame())
  tab.click("Slide panes along")
  click_both(tab, socket("A2"), socket("A8"))
  expect verdict(tab) == "23 of 30 found their way home"

  tab.click("See your map")
  expect summary(tab) == "Your widest open mix-up is between hues 180° apart, in coral."
  expect rows(tab).size == 5
  tab.click("Show all 7")
  expect rows(tab).size == 7

  click_both(tab, "Workshop", "Your map")
  expect rows(tab).size == 5 and tab.is_visible("Show all 7")
}

const another_try = "Another try at green 150° and jade 180°."
const finish_first = "Finish the window on your bench first."

test "a flawless try clears its mix-up, whose follow-up still comes" {
  set_time_limit(120s)
  tab = open_map_after([slip])
  tab.click("Try again")
  expect tab.is_visible("Window 2 · Bold steps of 30°") and tab.is_visible(another_try)
  expect tab.is_focused(css("#frame"))

  restore(tab, Design { grade: :bold, first_hue: 30, lightness: 69 })
  tab.click("Let the sun in")
  expect tab.is_visible("This window cleared 1 mix-up.")
  expect tab.is_visible("A closer look at the colors of 2 panes that you misplaced in window 1.")
  tab.click("See your map")
  expect rows(tab) == ["{green_and_jade} · cleared in window 2"] and not tab.is_visible("Try again")
  expect figures(tab, "Green") == "Green 30° – 1 0 6"
}

test "a try that repeats the mix-up counts like any window" {
  tab = open_map_after([slip])
  tab.click("Try again")
  finish_saved(tab, swaps: "C5 ↔ C6")
  expect tab.is_visible("A closer look at the colors of 2 panes that you misplaced in window 2.")
  tab.click("See your map")
  expect rows(tab) == ["{green_and_jade} · window 2"]
  expect figures(tab, "Green") == "Green – 30° 2 0 6"
}

test "each row's button deals a window for its own pair" {
  (text, first_hue) = each(
    ("Orchid 330° and rose 0° · 30° apart · window 1", 210),
    ("Coral 30° and teal 210° · 180° apart · window 1", 270),
  )

  tab = open_map_after([six_swaps])
  click_both(tab, "Show all 6", in_row(text, "Try again"))
  expect saved_in(tab).current.design.first_hue == first_hue
  finish_saved(tab)

  // The arc from 210° round to 180° holds every hue of the first window, as the other does.
  expect tab.is_visible("This window cleared 6 mix-ups.")
}

test "a wide mix-up in a fine window is tried in wide steps, and earns no credit for fine ones" {
  tab = open_map_after([flawless, flawless, flawless, flawless, "B1 ↔ B12"])
  tab.click("Try again")
  expect tab.is_visible("Another try at jade 194° and teal 216°.")
  expect saved_in(tab).current.design == Design { grade: :gentle, first_hue: 144, lightness: 69 }
  finish_saved(tab)
  tab.click("See your map")
  expect figures(tab, "Jade") == "Jade 4° – 1 0 30" and figures(tab, "Teal") == "Teal 12° – 1 0 38"
}

test "the narrowest mix-up is tried in the finest steps, at its own lightness" {
  tab = open_map_after([flawless, flawless, flawless, flawless, "A2 ↔ A3"])
  tab.click("Try again")
  expect saved_in(tab).current.design == Design { grade: :hairline, first_hue: 188, lightness: 72 }
  finish_saved(tab)
  tab.click("See your map")
  expect figures(tab, "Teal") == "Teal 2° – 2 0 53"
}

test "a try can clear one mix-up and reopen another" {
  tab = open_map_after(["A6 ↔ A7, A10 ↔ A11", flawless])
  expect rows(tab)[1] == "{green_and_jade} · cleared in window 2"
  tab.click("Try again")
  expect saved_in(tab).current.design.first_hue == 150
  finish_saved(tab, swaps: "B1 ↔ B2")
  expect tab.is_visible("This window cleared 1 mix-up.")
  tab.click("See your map")
  expect rows(tab) == [
    "{green_and_jade} · window 3",
    "Blue 270° and violet 300° · 30° apart · cleared in window 3",
  ]
}

test "a try waits for a pane that's set, and takes the place of a window that has none" {
  tab = open_after([slip])
  tab.click("Open the next crate")
  click_both(tab, slot(1), socket("A2"))
  tab.click("Your map")
  expect tab.is_disabled("Try again") and tab.is_visible(finish_first)

  tab.click("Workshop")
  click_both(tab, socket("A2"), slot(1))
  click_both(tab, slot(4), "Your map")
  expect not tab.is_visible(finish_first)
  tab.click("Try again")
  expect tab.is_disabled("Undo") and has_no_choice(tab)

  if each(false, true) { tab.reload() }
  expect tab.is_visible("Window 2 · Bold steps of 30°") and tab.is_visible(another_try)
  expect saved_in(tab).current.design.first_hue == 30 and tab.count(css(".slot rect")) == 30
  tab.click("Your map")
  expect tab.is_visible("1 window · 28 of 30 panes home")
}

test "a try takes the place of a crate that has been sorted, without asking" {
  tab = open_with(:mouse, played([slip]))
  tab.click("Open the next crate")
  first = slot_color(tab, 1)
  tab.drag(slot(1), slot(2))
  expect slot_color(tab, 2) == first and tab.is_enabled("Undo")

  tab.click("Your map")
  expect tab.is_enabled("Try again")
  tab.click("Try again")
  expect tab.count(css("dialog")) == 0 and tab.is_visible("Window 2 · Bold steps of 30°")
  expect tab.count(css(".slot rect")) == 30 and tab.is_disabled("Undo")
}

test "a list that has nothing to try doesn't ask for the bench to be finished" {
  tab = open_after([slip, flawless])
  tab.click("Open the next crate")
  click_both(tab, slot(1), socket("A2"))
  tab.click("Your map")
  expect rows(tab).size == 1 and not tab.is_visible(finish_first)
}

test "a try doesn't discard a pane that another copy of the page has set" {
  tab = open_map_after([slip])
  var later = dealt_after([slip])
  later.move(number_of("A2"), :socket(number_of("A3")))
  save_unheard(tab, later)
  tab.click("Try again")
  expect saved_in(tab) == later and tab.count(css(".slot rect")) == 29
}
