// The screen with the player's map, and what it says in words.
import widgets/dialog
import ../rooms
import ../rules/chart { Trial }
import ../workshop
import ./gallery { Gallery }
import ./ledger { Ledger }
import ./mixups { Mixups }
import ./wheel { Legend, Wheel }
import ./wording

pub view Findings() {
  live trials = chart.trials_in(workshop.finished)

  action start_over() {
    skip if running

    detail = "Your windows and your map will be cleared."
    if await dialog.confirm(
      "Start a new session?",
      detail: detail,
      accept: "Clear them",
      is_destructive: true,
    ) {
      workshop.start_over()
      rooms.enter(:bench)
    }
  }

  <div class="stage">
    <div id="picture"><Wheel trials={@trials}/></div>
    <section class="panel">
      <hgroup>
        <p class="eyebrow">{progress(@trials)}</p>
        <h2>"The shades you confuse"</h2>
      </hgroup>
      <p class="summary">{wording.summarize(@trials)}</p>
      <p class="muted">
        "Each window you finish glazes an arc of this map. The further out it lies, the finer its "
        "steps of hue were."
      </p>
      <Legend/>
      <p class="caution">
        "{wording.not_a_diagnosis} "
        "Brightness, night filters, the light in the room and tired eyes can all change it."
      </p>
      if not @trials.is_empty() { <p>"Closing this tab clears your map."</p> }
      <button class="primary" on.click={rooms.enter(:bench)}>"Back to the workshop"</button>
      if not @trials.is_empty() {
        <button class="ghost" on.click={start_over()}>"Start a new session"</button>
      }
    </section>
  </div>
  <Mixups/>
  if not @trials.is_empty() {
    <section class="appendix">
      <h3>"Your windows"</h3>
      <Gallery finished={workshop.finished}/>
    </section>
    <section class="appendix">
      <h3>"Hue by hue"</h3>
      <p class="muted">
        "A few panes are thin evidence, since one slip or one lucky guess can change a row."
      </p>
      <Ledger trials={@trials}/>
    </section>
  }
}

fn progress(trials: [Trial]) -> Text {
  if trials.is_empty() { return "No windows yet" }
  windows = workshop.finished.size.with_noun("window", "windows")
  "{windows} · {trials.count(trial => trial.outcome == :home)} of {trials.size} panes home"
}
