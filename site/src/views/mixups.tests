import test_tabs { BrowserTab, css }
import ../player { open_after, six_swaps }
import ../rules/frame { Pane }

with test_tabs

const slip: List<(Pane, Pane)> = [(5, 6)]
const green_and_jade = "Green 150° and jade 180° · 30° apart"

fn map_after(windows: [List<(Pane, Pane)>]) -> BrowserTab {
  tab = open_after(windows)
  tab.click("Your map")
  tab
}

fn rows(tab: BrowserTab) -> List<Text> { tab.texts(css(".mixups p")) }

test "there's no list until two hues have been confused" {
  expect map_after([[(1, 13)]]).texts(css("h3")) == ["Your windows", "Hue by hue"]
  expect map_after([slip]).texts(css("h3")) == ["Your mix-ups", "Your windows", "Hue by hue"]
}

test "a row has both hues as swatches, and says where they were confused" {
  tab = map_after([slip])
  expect rows(tab) == ["{green_and_jade} · window 1"]
  expect tab.attribute(css(".mixups i:first-child"), "style")
    == "background-color: rgb(124, 189, 137);"
  expect tab.attribute(css(".mixups i:last-child"), "style")
    == "background-color: rgb(89, 192, 173);"
}

test "open rows come before cleared ones" {
  expect rows(map_after([slip, []])) == ["{green_and_jade} · cleared in window 2"]
  expect rows(map_after([slip, [(3, 4)]]))
    == ["{green_and_jade} · window 1", "Green 144° and green 156° · 12° apart · window 2"]
  expect rows(map_after([slip, [(7, 8)]]))
    == ["Jade 192° and teal 204° · 12° apart · window 2", "{green_and_jade} · cleared in window 2"]
}

test "five rows show, widest first, until the rest are asked for" {
  tab = map_after([six_swaps])
  five: List<Text> = [
    "Coral 30° and teal 210° · 180° apart · window 1",
    "Olive 120° and jade 180° · 60° apart · window 1",
    "Amber 60° and gold 90° · 30° apart · window 1",
    "Olive 120° and green 150° · 30° apart · window 1",
    "Blue 270° and violet 300° · 30° apart · window 1",
  ]

  expect rows(tab) == five
  tab.click("Show all 6")
  expect rows(tab) == five + ["Orchid 330° and rose 0° · 30° apart · window 1"]
  expect tab.count(css(".more")) == 0 and tab.is_focused(css(".mixups li:last-child"))
  expect map_after([six_swaps[..5]]).count(css(".more")) == 0
}
