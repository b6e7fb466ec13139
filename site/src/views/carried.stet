// The pane that's being dragged, drawn at the pointer.
import ../workshop
import ./pointer

pub view CarriedPane() {
  if pointer.origin is some(from) and workshop.rose.color_at(from) is some(color) {
    <div
      class="carried"
      style.left="{pointer.held_at.x}px"
      style.top="{pointer.held_at.y}px"
      style.background-color="{color}"
    ></div>
  }
}
