// Compares the table and the summary with a plain model, which has its own arithmetic.
import ../rules/fixtures { Windows }
import ../rules/frame
import ../rules/rose { Rose }
import ./wording

data Setting { family: Int, step: Int, miss: Int, is_home: Bool }

fn settings_of(judged: Rose) -> List<Setting> {
  step = judged.design.grade.hue_step
  frame.sockets.filter(socket => not frame.is_anchor(socket)).map(socket => {
    pane = judged.board.pane_at(:socket(socket)) else panic("the window is full")
    hue = judged.design.first_hue + pane % 12 * step
    along = (pane % 12 - socket % 12).abs() * step
    miss = min(along, 360 - along)
    Setting { family: (hue + 15) / 30 % 12, step, miss, is_home: pane == socket }
  })
}

test "the table and the summary go by how far each pane missed" (windows: Windows) {
  finished = windows.map(it => it.window())
  (trials, settings) = (chart.trials_in(finished), finished.flat_map(settings_of))
  for hues in Family.all {
    own = settings.filter(it => it.family == Int(hues))
    misses = own.map(it => it.miss).filter(miss => miss > 0)
    expect entry_for(hues, trials) == Entry {
      hues,
      finest: own.map(it => it.step).filter(step => misses.all(miss => step > miss)).min(),
      widest: misses.max(),
      wrong_hue: misses.size,
      wrong_lightness: own.count(it => it.miss == 0 and not it.is_home),
      panes: own.size,
    }
  }

  widest = settings.map(it => it.miss).max() else 0
  summary = wording.summarize(trials)
  expect summary.contains("between hues {widest}° apart") == (widest > 0)
  for hues in Family.all {
    expect summary.contains(hues.name)
      == (widest > 0 and settings.any(it => it.family == Int(hues) and it.miss == widest))
  }
}
