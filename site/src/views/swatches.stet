// The pairs of shades that were taken for each other in one window.
import ../rules/frame
import ../rules/rose { Mistake, Rose }

pub view SwatchPairs(judged: Rose) {
  <ul class="mistakes" aria-label="Misplaced panes">
    for mistake in judged.swatch_pairs() { <SwatchPair judged={judged} mistake={mistake}/> }
  </ul>
}

// The two colors touch, which makes a small difference easier to see than it was across the stone.
view SwatchPair(judged: Rose, mistake: Mistake) {
  live link = if judged.is_swap(mistake) { "↔" } else { "in" }

  <li>
    <svg viewBox="0 0 2 1" preserveAspectRatio="none" aria-hidden="true">
      <rect class="placed" width="2" height="1" fill={mistake.shade.color()}/>
      <rect class="wanted" x="1" width="1" height="1" fill={mistake.wanted.color()}/>
    </svg>
    "{frame.label(mistake.pane)} {@link} {frame.label(mistake.socket)}"
  </li>
}
