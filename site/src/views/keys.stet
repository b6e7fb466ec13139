// The arrow keys, in the frame and in the crate. Each of those is one stop for the Tab key.
import ../rules/board { Slot }
import ../rules/frame { Socket }
import ../workshop

// The socket and the slot that Tab stops at.
pub var socket_stop: Socket = 1
pub var slot_stop: Slot = 0

pub fn remember_socket(socket: Socket) { @socket_stop = socket }

pub fn remember_slot(slot: Slot) { @slot_stop = slot }

pub fn handle_socket_key(socket: Socket, event: KeyEvent) {
  if event.alt or event.ctrl or event.meta { return }
  (ring, spoke) = (frame.ring(socket), frame.spoke(socket))
  match event.key {
    "ArrowRight" => focus_socket(ring, spoke + 1)
    "ArrowLeft" => focus_socket(ring, spoke - 1)
    "ArrowUp" => focus_socket(ring + 1, spoke)
    "ArrowDown" => focus_socket(ring - 1, spoke)
    "Enter" | " " => if not event.repeat { workshop.choose(:socket(socket)) }
    else => return
  }

  event.prevent_default()
}

// Spokes wrap round, and there's nothing beyond the rings.
fn focus_socket(ring: Int, spoke: Int) {
  socket = Socket.of(ring * frame.spokes + spoke.floor_mod(frame.spokes)) else return
  Window.focus("socket-{socket}")
}

pub fn handle_slot_key(slot: Slot, event: KeyEvent) {
  if event.alt or event.ctrl or event.meta { return }

  // bench.css lays the crate out in this many columns.
  columns = if Window.matches_media("(max-width: 820px)") { 10 } else { 6 }
  step = match event.key {
    "ArrowRight" => 1
    "ArrowLeft" => -1
    "ArrowDown" => columns
    "ArrowUp" => -columns
    else => return
  }

  event.prevent_default()
  if Slot.of(slot + step) is some(next) { Window.focus("slot-{next}") }
}
