// Compares the table and the summary with a plain model, which has its own arithmetic.
import ../rules/fixtures { Windows, stories }
import ../rules/frame
import ../rules/rose { Rose }
import ./wording

data Setting { family: Int, step: Int, miss: Int, is_home: Bool, is_open: Bool }

fn settings_of(judged: Rose, open: [(Int, Int)]) -> List<Setting> {
  step = judged.design.grade.hue_step
  frame.sockets.filter(socket => not frame.is_anchor(socket)).map(socket => {
    pane = judged.board.pane_at(:socket(socket)) else panic("the window is full")
    hue = judged.design.first_hue + pane % 12 * step
    along = (pane % 12 - socket % 12).abs() * step
    miss = min(along, 360 - along)
    (own, wanted) = (hue % 360, (judged.design.first_hue + socket % 12 * step) % 360)
    is_open = open.has((own, wanted)) or open.has((wanted, own))
    Setting { family: (hue + 15) / 30 % 12, step, miss, is_home: pane == socket, is_open }
  })
}

test "the table and the summary go by how far each pane missed" (windows: Windows) {
  finished = windows.map(it => it.window())
  told = stories(finished)
  open = told.keys().filter(hues => told[hues].cleared is none)
  by_window = finished.map(judged => settings_of(judged, open))
  (trials, settings) = (chart.trials_in(finished), by_window.flat_map(it => it))
  for family in Family.all {
    own = settings.filter(it => it.family == Int(family))
    misses = own.filter(it => it.is_open).map(it => it.miss)
    in_order = by_window
      .map(window => window.filter(it => it.family == Int(family)))
      .filter(panes => panes.all(it => it.miss == 0))
      .flat_map(panes => panes.map(it => it.step))
    expect entry_for(family, trials) == Entry {
      family,
      finest: in_order.filter(step => misses.all(miss => step > miss)).min(),
      widest: misses.max(),
      wrong_hue: own.count(it => it.miss > 0),
      wrong_lightness: own.count(it => it.miss == 0 and not it.is_home),
      panes: own.size,
    }
  }

  unsettled = settings.filter(it => it.is_open)
  widest = unsettled.map(it => it.miss).max() else 0
  summary = wording.summarize(trials)
  expect summary.contains("between hues {widest}° apart") == (widest > 0)
  expect summary.contains("cleared every") == (open.is_empty() and told.size > 0)

  // With no mix-up ever made, it names the families of the finest steps, unless that's all twelve.
  finest = settings.map(it => it.step).min()
  credited = Set.of(settings.filter(it => it.step == finest).map(it => it.family))
  names_finest = told.size == 0 and 0 < credited.size < 12
  expect summary.contains("Your finest steps were") == names_finest
  for family in Family.all {
    is_hardest = unsettled.any(it => it.family == Int(family) and it.miss == widest)
    expect summary.contains(family.name)
      == ((widest > 0 and is_hardest) or (names_finest and credited.has(Int(family))))
  }
}
