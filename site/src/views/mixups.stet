// The map's list of the pairs of hues that have been confused.
import ../rules/glass { Shade }
import ../rules/mixup { Mixup }
import ../workshop
import ./wording

const rows_at_first = 5

pub view Mixups() {
  var shows_all = false
  live rows = mixup.all_in(workshop.finished)
  live shown = @rows[..if @shows_all { @rows.size } else { min(@rows.size, rows_at_first) }]

  // The button goes, so the focus moves to the first row that it revealed.
  fn show_all() {
    @shows_all = true
    Window.focus("mixup-{rows_at_first}")
  }

  if not @rows.is_empty() {
    <section class="appendix">
      <h3>"Your mix-ups"</h3>
      <ul class="mixups">
        for at, row in @shown { <Row at={at} row={row}/> }
      </ul>
      if @shown.size < @rows.size {
        <button class="more" on.click={show_all()}>"Show all {@rows.size.with_commas()}"</button>
      }
    </section>
  }
}

view Row(at: Int, row: Mixup) {
  <li id="mixup-{at}" tabindex="-1">
    <span class="hues">
      for hue in [row.pair.first, row.pair.second] {
        <i style.background-color="{Shade { hue, lightness: 74 }.color()}"></i>
      }
    </span>
    <p>{wording.describe(row)}</p>
  </li>
}
