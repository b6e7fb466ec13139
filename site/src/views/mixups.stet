// The map's list of the pairs of hues that have been confused, with another try for each that's
// still open.
import ../rooms
import ../rules/mixup { Mixup, Pair }
import ../workshop
import ./wheel
import ./wording

const rows_at_first = 5

pub view Mixups() {
  var shows_all = false
  live rows = mixup.all_in(workshop.finished)
  live shown = @rows[..if @shows_all { @rows.size } else { min(@rows.size, rows_at_first) }]

  // The button goes, so the focus moves to the first row that it revealed.
  fn show_all() {
    @shows_all = true
    Window.focus("mixup-{rows_at_first}")
  }

  fn try_again(pair: Pair) {
    workshop.try_again(pair)
    rooms.show_new_window()
  }

  if not @rows.is_empty() {
    <section class="appendix">
      <h3>"Your mix-ups"</h3>
      if workshop.has_work_on_bench and @rows.any(row => row.is_open()) {
        <p class="muted">"Finish the window on your bench first."</p>
      }
      <ul class="mixups">
        for at, row in @shown {
          <Row at={at} row={row} on.try_again={try_again(row.pair)}/>
        }
      </ul>
      if @shown.size < @rows.size {
        <button class="more" on.click={show_all()}>"Show all {@rows.size.with_commas()}"</button>
      }
    </section>
  }
}

view Row(at: Int, row: Mixup, on.try_again) {
  <li id="mixup-{at}" tabindex="-1">
    <span class="hues">
      for hue in [row.pair.first, row.pair.second] {
        <i style.background-color="{wheel.color_of(hue)}"></i>
      }
    </span>
    <p id="mixup-text-{at}">{wording.describe(row)}</p>
    if row.is_open() {
      <button
        aria-describedby="mixup-text-{at}"
        disabled={workshop.has_work_on_bench}
        on.click={on.try_again()}
      >
        "Try again"
      </button>
    }
  </li>
}
