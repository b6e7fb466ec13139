// A finished window with the sun behind it. Each pane shows its number again. Those at home blaze,
// and the others stay in shadow, with an arrow to where they belong.
import ../rules/frame { Socket }
import ../rules/rose { Mistake, Rose }
import ./stonework { Stonework }
import ./tracery

// Any more arrows than this would tangle.
const most_arrows = 6

pub fn is_tangled(judged: Rose) -> Bool { judged.mistakes().size > most_arrows }

// A swap has two arrows, and any other swatch pair has one.
fn arrows(shown: Rose, traced: Mistake?) -> List<Mistake> {
  if not is_tangled(shown) { return shown.mistakes() }
  mistake = traced else return []
  reversed = (mistake.socket, mistake.pane)
  shown.mistakes().filter(it => it == mistake or (it.pane, it.socket) == reversed)
}

pub view SunlitRose(shown: Rose, traced: Mistake?) {
  live misplaced = shown.mistakes().size.with_noun("misplaced pane", "misplaced panes")

  <svg
    class="sunlit"
    class.tangled={is_tangled(shown)}
    viewBox={tracery.view_box}
    role="img"
    aria-label="The sunlit window, with {@misplaced}"
  >
    <defs>
      <radialGradient id="gleam" cy="0.42" r="0.7">
        <stop offset="0" stop-color="#fff" stop-opacity="0.36"/>
        <stop offset="0.8" stop-color="#fff" stop-opacity="0.02"/>
      </radialGradient>
      <marker
        id="arrowhead"
        viewBox="0 0 4 4"
        refX="2"
        refY="2"
        markerWidth="4"
        markerHeight="4"
        orient="auto"
      >
        <path d="M 0 0 L 4 2 L 0 4 Z" fill="#fff"/>
      </marker>
    </defs>
    <Stonework grade={shown.design.grade}/>
    <Bloom shown={shown}/>
    for socket in frame.sockets { <LitPane shown={shown} socket={socket}/> }
    for mistake in arrows(shown, traced) { <Arrow mistake={mistake}/> }
    for socket in frame.sockets { <Label shown={shown} socket={socket}/> }
  </svg>
}

// The colored light that spills over the stone.
view Bloom(shown: Rose) {
  <g class="bloom">
    for socket in frame.sockets {
      if not shown.board.is_home(socket) { continue }
      center = tracery.center_of(socket)
      <circle
        cx={center.x}
        cy={center.y}
        r={40 + 35 * frame.ring(socket)}
        fill={shown.color_at(:socket(socket))}
      />
    }
  </g>
}

// The light sweeps round the window, a spoke at a time.
view LitPane(shown: Rose, socket: Socket) {
  live outline = tracery.outline(socket, shown.design.grade)
  live is_home = shown.board.is_home(socket)

  <g transform="rotate({tracery.angle_of(socket)})">
    <path id="lit-{socket}" class="glass" d={@outline} fill={shown.color_at(:socket(socket))}/>
    <path
      class={if @is_home { "gleam" } else { "shadow" }}
      d={@outline}
      style.animation-delay="{90 * frame.spoke(socket)}ms"
    />
  </g>
}

view Label(shown: Rose, socket: Socket) {
  pane = shown.board.pane_at(:socket(socket)) else return

  <g
    id="label-{socket}"
    class="label"
    class.misplaced={pane != socket}
    transform="translate({tracery.center_of(socket).coordinates()})"
  >
    if pane != socket { <rect x="-27" y="-17" width="54" height="34" rx="5"/> }
    <text>{frame.label(pane)}</text>
  </g>
}

view Arrow(mistake: Mistake) {
  <path id="arrow-{mistake.pane}" class="arrow" d={tracery.arrow(mistake.socket, mistake.pane)}/>
}
