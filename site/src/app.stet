// A game of putting stained glass back in order, which maps the shades that the player confuses.
import icons { Icon }
import widgets/dialog
import widgets/shortcuts
import widgets/tabs
import ./rooms { Room }
import ./views/findings { Findings }
import ./views/help { Help }
import ./views/pointer
import ./views/sorting { Sorting }
import ./views/verdict { Verdict }
import ./workshop

// Starting over clears the results, so no handler may do it until the player has said yes.
claim before workshop.start_over() { dialog.confirm returned true }

// Nor may a new function get round that by writing over the saved session.
claim never uses Storage.set except [
  workshop.make_move,
  workshop.undo_move,
  workshop.let_sun_in,
  workshop.begin_next,
  workshop.try_again,
  workshop.start_over,
]

var listener = shortcuts.Listener()
var shows_help = false

fn run_shortcut(event: KeyEvent) {
  shortcut = @listener.press(event, help.commands) else return
  match shortcut {
    :undo => if rooms.current == :bench and pointer.origin is none { workshop.undo_move() }
    :let_go => {
      pointer.cancel()
      workshop.let_go()
    }
    :help => @shows_help = true
  }
}

view Page() {
  <div class="page dark" on.keydown={run_shortcut(event)}>
    <header class="masthead">
      <h1>"The Panes Lost Their Numbers"</h1>
      <div class="row">
        <tabs.Tabs
          id="rooms"
          aria-label="Screens"
          items={Room.all}
          selected={rooms.current}
          on.select={rooms.select_tab(value)}
        >
          view label(tab) { {tab.title} }
        </tabs.Tabs>
        <button class="ghost" on.click={@shows_help = true}>
          <Icon name={icons.circle_help}/>"Help"
        </button>
      </div>
    </header>
    <main>
      <tabs.Panel id="rooms">
        match rooms.current {
          :map => <Findings/>
          :bench if workshop.is_lit => <Verdict/>
          :bench => <Sorting/>
        }
      </tabs.Panel>
    </main>
    <dialog.ConfirmDialog/>
    if @shows_help { <Help on.close={@shows_help = false}/> }
  </div>
}
