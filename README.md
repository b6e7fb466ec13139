# The Panes Lost Their Numbers

Restore a rose window by ordering nearly identical colors, and get a map of the shades you confuse.

Hue runs clockwise from the keystone, and the glass darkens from center to rim. Six riveted panes are already right. Drag the other thirty out of the crate, or choose a pane and then a place, by clicking or with the arrow keys and Enter. Then let the sun in, which leaves the misplaced panes in shadow. The next window spreads their colors out in finer steps: 30° of hue at first, and then 12°, 6°, 4° and 2°. **Your map** adds up all the windows so far. A session outlasts a reload, and ends with its tab.

The page is written in Stet, whose pages are experimental. It has been tried only in Chromium.

    stet run --watch                  # serves it, and needs Node 22.15 or later
    stet prove --thorough
    stet test --thorough --scripts    # needs Chromium and Python 3.10 or later
    stet release                      # writes the site to site/dist

In site/src, rules/ has the rules, workshop.stet has the state, and views/ has the screens.

## The rules that it keeps

**Every pane has a distinct displayable color, and none is clipped.** All glass has one chroma in Oklab, and a range of lightness in which every hue fits sRGB. That makes 3,780 shades.
- Proved: no two panes of a window have the same shade. Around a ring only the hue changes, along a spoke only the lightness, and each in even steps.
- Tested, for every one of the shades: it's inside sRGB, has an 8-bit color of its own, and isn't rounded far enough to change its order. A color outside sRGB is refused, which is checked on every conversion.
- Tested, for the first window: flat glass has those colors in Chromium's pixels, even with a high-contrast theme or forced darkening.
- The page can't know whether a given screen really shows all 8 bits, or an extension recolors it. The glow and shadow of a sunlit window are decoration, and glass that's being sorted is drawn flat.

**Every pane has exactly one home.**
- Proved: with the anchors in place, just one arrangement has smooth rings, and it's the one with every pane at home. Smooth means that neighbors are equally light and one step of hue apart, in either direction.
- Proved: each pane is in one place, no two share a place, and the anchors never move. A new window has all its other panes in the crate.
- Proved: a move in the session puts its pane where it was sent, trades places with any pane there, and changes nothing else. It does nothing if it involves an anchor.
- Proved: a window's mistakes are just the panes that sit in another's socket, each counted once. Its swatches show each pair of panes once.
- Proved: only a full window is judged, it counts once, and no move or Undo changes it afterward. Undo never brings in an arrangement from a window of other shades.
- Only tested: that the crate is shuffled, and that Undo goes back one move at a time.
- Only tested: a drag sets down the pane that was pressed, in the place that's under the pointer. If the pane is put back, Escape is pressed or the window changes meanwhile, the drag moves nothing. A press that wanders only a few pixels is still a click.

**Finer steps come from the player's actual errors.** A window *takes in* a mistake when its arc holds both the pane's hue and its socket's, whatever its lightness. If no arc of its grade could hold both, the pane's own hue is enough.
- Proved: after a window with mistakes, unless it's of the finest grade, the session deals one of the very next grade, which takes in at least one of them. When a follow-up is planned as a closer look at some number of panes, that's how many of the earlier window's mistakes it takes in, including any that had already been followed up.
- Proved: a mistake waits until a later window, one grade finer, has taken it in. While any is waiting, the next window is a follow-up, and no arc of its grade would take in more of the waiting mistakes of the window that it's about. Mistakes at 2° aren't followed up, since no finer step is displayable.
- Proved: before follow-ups stop, each pair of confused hues has been on the arc of one later window of the next grade, if any could hold both.
- Proved: planning and dealing a window never panic.
- Only tested, against a plain model over generated sessions: that a follow-up is centered on the own hues and lightness of the waiting panes that it takes in, and that older windows get their turn oldest first.
- The brief doesn't say what follows when no mistake is waiting. Here a flawless window leads to the next grade, which is proved, in hues that have been tried less. After the finest grade, play goes back to the easiest one that hasn't been all round the circle, or stays at the finest if they all have. Those choices of hues and of an easier grade are only tested. The page says which of these happened.

**The map tells slips from real confusions.** A *mix-up* is a pair of different hues, a misplaced pane's and its socket's, in either order. It's *open* until a later finished window tells it apart, and then *cleared* until it's made again. A window *tells a pair apart* when its arc holds both hues, its steps are no wider than their distance, and every pane less than a step from either is in its own spoke.
- Only a later window that tells a mix-up apart clears it, and the map never understates an open one.
- The map lists the mix-ups: open ones first, and then the widest, the most recently made and the lowest first hue.
- The widest mix-up, in the summary and the table, goes by panes whose mix-up is open. The finest steps in order are strictly wider, and some window of those steps had loose panes of the family, all in their own spokes.
- On the wheel, a cleared mix-up has its own mark, which outranks only "All in order". Counts and the gallery show every mistake, and the summary counts those of lightness.

**An open mix-up can be tried again.** Its window has the widest steps that don't exceed the pair's distance, and the pair's first hue, rounded down to a step, at the fifth spoke. It's as light as the pair's misplaced panes were when it was last made.
- Finishing it flawlessly always clears the mix-up.
- It never discards a pane that the player has set, or changes a finished window. It replaces a window on the bench that has only its anchors.
- Once finished, it counts like any window.

**The screens are easy to read.**
- With over six misplaced panes, the sunlit window draws only the arrows of the swatch pair that's pointed at, tapped or focused, and says so.
- At 375×667, a first visit shows how the glass is ordered, with the frame and the crate, without scrolling.

**Results describe this screen and session, and are never a diagnosis.**
- Proved: the results count each pane that the player set in a finished window once, with its own hue, grade, outcome and miss. Anchors earn no credit. Each pane is counted in just one family, the one nearest to its hue.
- Proved: a hue's mark is the worst outcome that it had at that grade, and it has none if it wasn't tried. A mix-up of hue is worse than one of lightness.
- Proved: a pane's *miss* is the distance from its hue to the one that belongs in the socket where it sat, the short way round. One that's wrong only in lightness has none. The "widest mix-up" is the largest miss, and the families named with it are just those of the panes that missed by that much.
- Proved: the "finest steps in order" are the finest that were tried and are strictly wider than the widest mix-up, and are only left blank if there are none.
- Proved: neither the session's widest mix-up nor a family's is narrower than a miss in it, and no family is credited with steps as fine as one of its misses.
- Proved, on Stet's experimental model of a page: no handler calls `workshop.start_over`, which clears the results, until the player has said yes. The saved session is otherwise written only by the workshop's functions for a move, Undo, the sun and the next crate. That those four call the right rule is only tested.
- Only tested: the table's counts, the order in which families are named, that both screens of results say they aren't a diagnosis, and that results stay in their tab.

**A player is told how a session gets lost.** Closing or reloading asks nothing.
- Only tested: if a saved session can't be read, a new one begins, and the workshop says so. The notice covers no glass, and is in view on a phone. It stays until the sun is let in, so its going never shifts glass that's being sorted. A reload also ends it, once a move has saved the new session.
- The notice is an ARIA alert, and hasn't been tried with a real screen reader.
- Only tested: once a window is finished, the map says that closing the tab clears it.

## Where the proofs stop
- Apart from those about starting over and saving, they cover rules/, up to the `Session` that the page keeps and the figures that it reads.
- All that's drawn or worded, every gesture, and what workshop.stet passes to the session are only tested. The page tests sort panes by their colors, compare a run of clicks, drags, Undo and reloads with a plain list, and read back the verdict, the map, the gallery and the table.
- Those tests read each pane's `fill`. test/pixels.py compares that with the screen.
- A saved session is checked as it's loaded, and a new one begins if a board, a design or a judged window breaks its rules. That its windows were the ones planned isn't checked again, so one that's edited by hand can tell of mistakes that weren't made.
- A session that an earlier version saved keeps the window on its bench, along with the sentence about why it was dealt. Its map and its next windows follow today's rules. That's only tested.

## Stet's parts

It uses the look, icons, tabs, dialog, shortcuts, extra/data_table, extra/undo and extra/sortable's `dragging`. These were left:
- `Sortable` itself shifts the rows of a list, where panes trade places between a crate and an SVG.
- widgets/list_keys moves along one axis, and the frame and the crate each have two.
- Tooltips and toasts would cover glass that's being compared, so hints go on a line under the crate, and the notice of a lost session goes above the frame.
