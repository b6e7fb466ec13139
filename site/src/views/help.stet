// How to play, and the keyboard shortcuts.
import widgets/dialog
import widgets/shortcuts { Command }

pub type Shortcut = undo | let_go | help

pub const commands: List<Command<Shortcut>> = [
  Command { id: :undo, label: "Undo a move", keys: "mod+z" },
  Command { id: :let_go, label: "Put down the chosen pane", keys: "escape" },
  Command { id: :help, label: "Show this help", keys: "?" },
]

pub view Help(on.close) {
  <dialog.Dialog aria-label="How to restore a window" on.close={on.close()}>
    <div class="stack">
      <h2 tabindex="-1" autofocus>"How to restore a window"</h2>
      <ol>
        <li>
          "Sort by lightness first. The palest glass goes in the inner ring, and the darkest at "
          "the rim."
        </li>
        <li>
          "Then sort by hue. It starts to the right of the keystone, and runs clockwise in even "
          "steps to the keystone's left. The three panes of a spoke share one hue."
        </li>
        <li>
          "Put one pane on another to swap them. You can also drag panes about in the crate, to "
          "compare them. With “Slide panes along” on, a pane that you put on another of its ring "
          "pushes in there, and the others shift along to make room, passing any riveted one."
        </li>
        <li>
          "Let the sun in. The next window spreads out the colors that you mixed up, in finer "
          "steps."
        </li>
      </ol>
      <p class="muted">
        "On a keyboard, Tab goes between the window and the crate, and Enter chooses. In the "
        "window, Left and Right go round a ring, Up goes outward and Down goes inward."
      </p>
      <shortcuts.Sheet commands={commands}/>
      <button class="primary" on.click={on.close()}>"Back to the glass"</button>
    </div>
  </dialog.Dialog>
}
