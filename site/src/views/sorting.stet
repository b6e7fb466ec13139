// The screen on which the player puts a window together.
import icons { Icon }
import ../rooms
import ../workshop
import ./bench { Crate, Frame }
import ./carried { CarriedPane }
import ./pointer
import ./wording

// A reload brings back the page's old scroll, which can be far below the notice.
task reveal_notice {
  run while workshop.lost_last_session

  _ = await Window.next_frame()
  Window.scroll("html", 0, 0)
}

pub view Sorting() {
  if workshop.lost_last_session {
    <p role="alert" class="lost">"Your last session couldn't be read, so this is a new one."</p>
  }
  <div class="stage">
    <div id="picture" class="picture"><Frame/></div>
    <section class="panel">
      <hgroup>
        <p class="eyebrow">"Window {workshop.number} · {wording.steps(workshop.rose.design)}"</p>
        <h2>{wording.title(workshop.rose.design)}</h2>
      </hgroup>
      <p>{wording.explain(workshop.reason)}</p>
      <p class="muted guide">
        "Hue changes smoothly clockwise from the top, and the glass darkens from center to rim. "
        "The six riveted panes are already right."
      </p>
      <div class="tools">
        <div class="tray"><Crate/></div>
        <p role="status" class="hint">{hint()}</p>
        <div class="actions">
          <button disabled={not workshop.can_undo} on.click={workshop.undo_move()}>
            <Icon name={icons.undo_2}/>
            "Undo"
          </button>
          <button
            class="primary"
            disabled={not workshop.rose.board.is_full()}
            on.click={let_sun_in()}
          >
            <Icon name={icons.sun}/>
            "Let the sun in"
          </button>
        </div>
        <label class="sliding">
          <input
            type="checkbox"
            role="switch"
            checked={workshop.may_slide}
            on.change={workshop.set_may_slide(checked)}
          />
          "Slide panes along"
        </label>
      </div>
    </section>
    <pointer.Listener/>
    <CarriedPane/>
  </div>
}

fn let_sun_in() {
  workshop.let_sun_in()
  rooms.show_verdict()
}

fn hint() -> Text {
  if workshop.met_anchor { return "That pane is riveted in. Match the others to it." }
  if workshop.chosen is some(place) {
    is_gap = workshop.rose.board.pane_at(place) is none
    return if is_gap { "Now choose the pane that goes there." } else { "Now choose where it goes." }
  }

  match workshop.rose.board.loose_count() {
    0 if workshop.may_slide => "All set. Slide any that looks out of step."
    0 => "All set. Swap any two that look out of step."
    else => "{workshop.rose.board.loose_count()} to set. Drag, or pick a pane and a place."
  }
}
