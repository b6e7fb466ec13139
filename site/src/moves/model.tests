// Long runs that mix the ways of moving glass, compared with a plain list.
import random
import test_tabs { BrowserTab, open_tab }
import ../testing/player { click_both, labels, slot, slot_color, slots, socket, socket_color }
import ../testing/visits { open_full_frame }

with test_tabs

// The model numbers the 36 sockets, and then the 30 slots. Using few makes the moves overlap.
// These are A2, B3, C11, and slots 1, 2 and 30.
const scattered = [1, 14, 34, 36, 37, 65]

// B2 to B7, without the anchor at B4, and one slot.
const along_a_ring = [13, 14, 16, 17, 18, 36]

fn target(at: Int) -> Text {
  if at < 36 { socket(labels[at]) } else { slot(slots[at - 36]) }
}

fn color_in(tab: BrowserTab, at: Int) -> Text? {
  if at < 36 { socket_color(tab, labels[at]) } else { slot_color(tab, slots[at - 36]) }
}

fn all_colors(tab: BrowserTab) -> List<Text?> { List.filled_by(66, at => color_in(tab, at)) }

// Takes a color out of that stretch of the ring, and inserts it at its new place.
fn slide(edit model: List<Text?>, from: Int, to: Int) {
  sockets = along_a_ring[..5]
  var row = sockets.map(at => model[at])
  moved = row.remove(sockets.count(at => at < from))
  row.insert(sockets.count(at => at < to), moved)
  for index, at in sockets { model[at] = row[index] }
}

test "clicks, drags, Undo, the switch and reloads agree with a plain list of colors" {
  set_time_limit(120s)
  uses_switch = each(false, true)
  tab = if uses_switch { open_full_frame() } else { open_tab("/") }
  places_in_use = if uses_switch { along_a_ring } else { scattered }
  var is_on = false, slides = 0
  var rng = random.new(1), model = all_colors(tab), past = List<List<Text?>>()
  for _ in 0..80 {
    if uses_switch and rng.below(4) == 0 {
      tab.click("Slide panes along")
      is_on = not is_on
    }

    (a, b) = (places_in_use[rng.below(6)], places_in_use[rng.below(6)])
    panes = [a, b].count(at => model[at] is not none)
    match rng.below(16) {
      0 => {
        tab.reload()
        past.clear()
        is_on = false
      }
      1..=4 => {
        tab.press_in("Help", "ctrl+z")
        if past.pop() is some(earlier) { model = earlier }
      }
      else => {
        // A click on a second loose pane only chooses it, but a drag swaps the two.
        is_drag = a != b and model[a] is not none and rng.below(2) == 0
        is_refused = a == b or panes == 0 or (not is_drag and panes == 2 and min(a, b) >= 36)
        if is_drag { tab.drag(target(a), target(b)) } else { click_both(tab, target(a), target(b)) }
        if is_refused {
          tab.press("escape")
        } else {
          past.push(model)
          if is_on and panes == 2 and max(a, b) < 36 {
            slide(edit model, a, b)
            slides += 1
          } else {
            model.swap(a, b)
          }
        }
      }
    }

    for at in places_in_use { expect color_in(tab, at) == model[at] }
    expect tab.is_disabled("Undo") == past.is_empty()
  }

  expect all_colors(tab) == model
  if uses_switch { expect slides >= 8 }
}
