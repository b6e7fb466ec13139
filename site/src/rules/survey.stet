// The window that's dealt when no mistake is waiting, which explores the hues that are least tried.
import ./design { Design, Grade }
import ./glass { Hue }
import ./rose { Rose }

// This picks the most hues that are new at a grade, and then those that the player has seen least.
pub fn design_at(finished: [Rose], grade: Grade) -> Design {
  candidates = grade.hues().map(hue => Design.around(grade, hue))
  best = candidates.min_by(candidate => {
    repeated = candidate.hues().count(hue => is_tried(finished, grade, hue))
    seen = candidate.hues().sum(hue => finished.count(earlier => earlier.design.spans(hue)))
    (repeated, seen)
  })

  best else panic("every grade has hues")
}

// After the finest grade, the player gets a rest at one that hasn't yet been all round the circle.
pub fn easiest_unfinished(finished: [Rose]) -> Grade {
  unfinished = Grade.all.first_where(it => not it.hues().all(hue => is_tried(finished, it, hue)))
  unfinished else :hairline
}

fn is_tried(roses: [Rose], grade: Grade, hue: Hue) -> Bool {
  roses.any(earlier => earlier.design.grade == grade and earlier.design.spans(hue))
}
