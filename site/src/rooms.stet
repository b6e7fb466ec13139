// Which of the page's two rooms is showing, and how a new screen is brought into view.
pub table Room | title: Str {
  bench        | "Workshop"
  map          | "Your map"
}

pub var current = Room.bench

// A tab keeps the focus, so it has to stay in view, and nothing scrolls.
pub fn select_tab(room: Room) { @current = room }

// On a small screen, the button that led here may be far below where the new picture is.
pub fn enter(room: Room) {
  @current = room
  Window.scroll_into_view("picture")
}

// The button that dealt the window has gone, so the frame takes its focus.
pub fn show_new_window() {
  Window.focus("frame")
  enter(:bench)
}

// A scroll goes only as far as its own element needs, so showing the picture alone could leave the
// score out of view. The score goes first, and verdict.css leaves room for both.
pub fn show_verdict() {
  Window.scroll_into_view("score")
  enter(:bench)
}
