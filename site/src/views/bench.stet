// The frame and the crate, while a window is being put together. Glass is drawn flat here, since a
// gleam or a shadow would change the color that's being judged.
import ../rules/board { Slot }
import ../rules/frame { Socket }
import ../workshop
import ./stonework { Stonework }
import ./tracery

pub view Frame() {
  <svg id="frame" viewBox={tracery.view_box} role="group" aria-label="Rose window">
    <Stonework grade={workshop.rose.design.grade}/>
    for socket in frame.sockets { <FrameSocket socket={socket}/> }
  </svg>
}

view FrameSocket(socket: Socket) {
  live color = workshop.rose.color_at(:socket(socket))

  <path
    id="socket-{socket}"
    class="socket"
    class.vacant={@color is none}
    d={tracery.outline(socket, workshop.rose.design.grade)}
    transform="rotate({tracery.angle_of(socket)})"
    fill={@color}
  />
}

// Every loose pane has the same shape, so that only its color says which ring it's from.
pub view Crate() {
  <div class="crate" role="group" aria-label="Crate">
    for slot in 0..board.crate_size { <CrateSlot slot={slot}/> }
  </div>
}

view CrateSlot(slot: Slot) {
  <button id="slot-{slot}" class="plain slot" aria-label="Slot {slot + 1}">
    if workshop.rose.color_at(:slot(slot)) is some(color) {
      <svg aria-hidden="true"><rect width="100%" height="100%" fill={color}/></svg>
    }
  </button>
}
