import random
import test_tabs { BrowserTab, open_tab }
import ./player { click_both, slot, slot_color, socket, socket_color }

with test_tabs

// The model numbers the 36 sockets, and then the 30 slots. Using few makes the moves overlap.
const places_in_use = [1, 14, 34, 36, 37, 65]

fn target(at: Int) -> Text {
  if at < 36 { socket(at) } else { slot(at - 36) }
}

fn color_in(tab: BrowserTab, at: Int) -> Text? {
  if at < 36 { socket_color(tab, at) } else { slot_color(tab, at - 36) }
}

fn all_colors(tab: BrowserTab) -> List<Text?> { List.filled_by(66, at => color_in(tab, at)) }

test "clicks, drags, Undo and reloads agree with a plain list of colors" {
  set_time_limit(120s)
  tab = open_tab("/")
  var rng = random.new(1), model = all_colors(tab), past = List<List<Text?>>()
  for _ in 0..80 {
    (a, b) = (places_in_use[rng.below(6)], places_in_use[rng.below(6)])
    panes = [a, b].count(at => model[at] is not none)
    match rng.below(16) {
      0 => {
        tab.reload()
        past.clear()
      }
      1..=4 => {
        tab.press_in("Help", "ctrl+z")
        if past.pop() is some(earlier) { model = earlier }
      }
      else => {
        // A click on a second loose pane only chooses it, but a drag swaps the two.
        is_drag = a != b and model[a] is not none and rng.below(2) == 0
        is_refused = a == b or panes == 0 or (not is_drag and panes == 2 and min(a, b) >= 36)
        if is_drag { tab.drag(target(a), target(b)) } else { click_both(tab, target(a), target(b)) }
        if is_refused {
          tab.press("escape")
        } else {
          past.push(model)
          model.swap(a, b)
        }
      }
    }

    for at in places_in_use { expect color_in(tab, at) == model[at] }
    expect tab.is_disabled("Undo") == past.is_empty()
  }

  expect all_colors(tab) == model
}
