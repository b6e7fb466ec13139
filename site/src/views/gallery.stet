// The windows that have been finished, each as the player set it.
import ../rules/frame
import ../rules/rose { Rose }
import ./swatches { SwatchPairs }
import ./tracery
import ./wording

pub view Gallery(finished: List<Rose>) {
  <ol class="gallery">
    for index, judged in finished key index {
      <li>
        <Thumbnail judged={judged}/>
        <div>
          <h4>"{index + 1}. {wording.title(judged.design)}"</h4>
          <p class="muted">{wording.steps(judged.design)}</p>
          if judged.mistakes().is_empty() {
            <p>"Every pane home"</p>
          } else {
            <SwatchPairs judged={judged}/>
          }
        </div>
      </li>
    }
  </ol>
}

view Thumbnail(judged: Rose) {
  <svg class="thumbnail" viewBox={tracery.view_box} aria-hidden="true">
    <circle r="516" fill="#2b2b2b"/>
    for socket in frame.sockets {
      <path
        class.misplaced={not judged.board.is_home(socket)}
        d={tracery.outline(socket, judged.design.grade)}
        transform="rotate({tracery.angle_of(socket)})"
        fill={judged.color_at(:socket(socket))}
      />
    }
  </svg>
}
