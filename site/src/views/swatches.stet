// The pairs of shades that were taken for each other in one window.
import ../rules/frame
import ../rules/rose { Mistake, Rose }

pub view SwatchPairs(judged: Rose) {
  <ul class="mistakes" aria-label="Misplaced panes">
    for mistake in judged.swatch_pairs() {
      <li><SwatchPair judged={judged} mistake={mistake}/></li>
    }
  </ul>
}

// The mistake whose swatches are under the pointer, and the one that was tapped or has the focus.
pub data Attention { pointed_at: Mistake? = none, held: Mistake? = none }

pub fn Attention.mistake(self) -> Mistake? {
  if @pointed_at is none { @held } else { @pointed_at }
}

// The same list, for picking out one pair. Safari gives a tapped button no focus, so a click counts
// too.
pub view SwatchButtons(judged: Rose, edit attention: Attention) {
  <ul class="mistakes traceable" aria-label="Misplaced panes">
    for mistake in judged.swatch_pairs() {
      <li>
        <button
          class="plain"
          class.traced={@attention.mistake() == mistake}
          on.pointerenter={@attention.pointed_at = mistake}
          on.pointerleave={@attention.pointed_at = none}
          on.click={@attention = Attention { held: mistake }}
          on.focus={@attention = Attention { held: mistake }}
          on.blur={@attention.held = none}
        >
          <SwatchPair judged={judged} mistake={mistake}/>
        </button>
      </li>
    }
  </ul>
}

// The two colors touch, which makes a small difference easier to see than it was across the stone.
view SwatchPair(judged: Rose, mistake: Mistake) {
  live link = if judged.is_swap(mistake) { "↔" } else { "in" }

  <svg viewBox="0 0 2 1" preserveAspectRatio="none" aria-hidden="true">
    <rect class="placed" width="2" height="1" fill={mistake.shade.color()}/>
    <rect class="wanted" x="1" width="1" height="1" fill={mistake.wanted.color()}/>
  </svg>
  "{frame.label(mistake.pane)} {@link} {frame.label(mistake.socket)}"
}
