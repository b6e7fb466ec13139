// The screen that shows a finished window in the sun.
import ../rooms
import ../rules/board
import ../rules/mixup
import ../rules/planner
import ../workshop
import ./swatches { Attention, SwatchButtons, SwatchPairs }
import ./sunlight { SunlitRose }
import ./wording

pub view Verdict() {
  var shows_original = false
  var attention = Attention {}
  live mistakes = workshop.rose.mistakes()
  live cleared = mixup.just_cleared(workshop.finished)

  <div class="stage">
    <div id="picture" class="picture rays">
      <SunlitRose
        shown={if @shows_original { workshop.rose.as_made() } else { workshop.rose }}
        traced={@attention.mistake()}
      />
    </div>
    <section class="panel">
      <hgroup id="score">
        <p class="eyebrow">"Window {workshop.number} in the sun"</p>
        <h2 tabindex="-1" autofocus>{headline(@mistakes.size)}</h2>
      </hgroup>
      if @cleared > 0 {
        <p class="cleared">"This window cleared {@cleared.with_noun("mix-up")}."</p>
      }
      if not @mistakes.is_empty() {
        <p class="muted">
          "The {@mistakes.size} in shadow are misplaced. These are the shades that you took for "
          "each other."
        </p>
        if sunlight.is_tangled(workshop.rose) {
          <p>"Point at, tap or focus a pair to see just its arrows."</p>
          <SwatchButtons judged={workshop.rose} attention={edit @attention}/>
        } else {
          <SwatchPairs judged={workshop.rose}/>
        }
        <label>
          <input type="checkbox" role="switch" checked={edit @shows_original}/>
          "Show it as it was made"
        </label>
      }
      <NextWindow/>
      <button on.click={rooms.enter(:map)}>"See your map"</button>
      <p class="caution">{wording.not_a_diagnosis}</p>
    </section>
  </div>
}

fn headline(misplaced: Int) -> Text {
  if misplaced == 0 { return "Every pane is home" }
  "{board.crate_size - misplaced} of {board.crate_size} found their way home"
}

view NextWindow() {
  live plan = planner.next(workshop.finished)

  fn begin() {
    workshop.begin_next()
    rooms.show_new_window()
  }

  <div class="next">
    <hgroup>
      <p class="eyebrow">"Next · {wording.steps(@plan.design)}"</p>
      <h3>{wording.title(@plan.design)}</h3>
    </hgroup>
    <p class="muted">{wording.explain(@plan.reason)}</p>
    <button class="primary" on.click={begin()}>"Open the next crate"</button>
  </div>
}
