// The frame and the crate, while a window is being put together. Glass is drawn flat here, since a
// gleam or a shadow would change the color that's being judged.
import ../rules/board { Place, Slot }
import ../rules/frame { Socket }
import ../workshop
import ./keys
import ./pointer
import ./stonework { Stonework }
import ./tracery

pub view Frame() {
  live grade = workshop.rose.design.grade

  <svg id="frame" viewBox={tracery.view_box} role="group" tabindex="-1" aria-label="Rose window">
    <Stonework grade={@grade}/>
    for socket in frame.sockets { <FrameSocket socket={socket}/> }
  </svg>
}

view FrameSocket(socket: Socket) {
  live place = Place.socket(socket)
  live color = workshop.rose.color_at(@place)

  <path
    id="socket-{socket}"
    class="socket"
    class.vacant={@color is none}
    d={tracery.outline(socket, workshop.rose.design.grade)}
    transform="rotate({tracery.angle_of(socket)})"
    fill={@color}
    role="button"
    tabindex={if keys.socket_stop == socket { 0 } else { -1 }}
    aria-label={describe(@place)}
    aria-pressed={workshop.chosen == @place}
    class.anchor={@place.is_fixed()}
    class.lifted={pointer.origin == @place}
    class.target={pointer.target == @place}
    on.click={pointer.click(@place, event)}
    on.focus={keys.remember_socket(socket)}
    on.keydown={keys.handle_socket_key(socket, event)}
  />
  if @place.is_fixed() {
    center = tracery.center_of(socket)
    <circle class="rivet" cx={center.x} cy={center.y} r="7"/>
  }
}

// Every loose pane has the same shape, so that only its color says which ring it's from.
pub view Crate() {
  <div class="crate" role="group" aria-label="Crate">
    for slot in 0..board.crate_size { <CrateSlot slot={slot}/> }
  </div>
}

view CrateSlot(slot: Slot) {
  live place = Place.slot(slot)

  <button
    id="slot-{slot}"
    class="plain slot"
    tabindex={if keys.slot_stop == slot { 0 } else { -1 }}
    aria-label={describe(@place)}
    aria-pressed={workshop.chosen == @place}
    class.lifted={pointer.origin == @place}
    class.target={pointer.target == @place}
    on.click={pointer.click(@place, event)}
    on.focus={keys.remember_slot(slot)}
    on.keydown={keys.handle_slot_key(slot, event)}
  >
    if workshop.rose.color_at(@place) is some(color) {
      <svg aria-hidden="true"><rect width="100%" height="100%" fill={color}/></svg>
    }
  </button>
}

// A place's name never says which pane is in it, since that would give the answer away.
fn describe(place: Place) -> Text {
  name = match place {
    :socket(at) => "Spoke {frame.spoke(at) + 1}, {frame.Ring.all[frame.ring(at)].name} ring"
    :slot(at) => "Slot {at + 1}"
  }

  if place.is_fixed() { return "{name}: anchor" }
  if workshop.rose.board.pane_at(place) is none { "{name}: empty" } else { "{name}: pane" }
}
