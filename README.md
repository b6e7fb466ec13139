# The Panes Lost Their Numbers

Restore a rose window by ordering nearly identical colors, and get a map of the shades you confuse.

Hue runs clockwise from the keystone, and the glass darkens from center to rim. Six riveted panes are already right. Drag the other thirty out of the crate, or choose a pane and then a place, by clicking or with the arrow keys and Enter. A pane that's put on another swaps with it, or with **Slide panes along** on, pushes in among the others of its ring. Then let the sun in, which leaves the misplaced panes in shadow. The next window spreads their colors out in finer steps: 30° of hue at first, and then 12°, 6°, 4° and 2°. **Your map** adds up all the windows so far, and lists the hues that you mixed up, which you can try again. A session outlasts a reload, and ends with its tab.

The page is written in Stet, whose pages are experimental. It has been tried only in Chromium.

    stet run --watch                  # serves it, and needs Node 22.15 or later
    stet prove --thorough
    stet test --thorough --scripts    # needs Chromium and Python 3.10 or later
    stet release                      # writes the site to site/dist

In site/src, rules/ has the rules, workshop.stet has the state, and views/ has the screens.

A test goes in the file for its subject. These are in site/src too, apart from the last.

| A test of | Goes in |
|-|-|
| a rule | rules/, beside the rule |
| moving glass | moves/, which has clicks, drags, keys, slides, pinches and undo. presses.tests tells a click from a drag, and model.tests mixes the moves |
| what a screen says | views/, beside the view |
| what fits on a screen, or scrolls into view | layout.tests |
| a reload, or an old or unreadable session | saving.tests |
| the page as a whole | app.tests |
| the screen's pixels, a pen or zooming | a script in test/, at the project's top |

The page tests share the helpers in testing/. They name places as the page does, as in `socket("A4")`, `slot(1)` and the swaps `"A4 ↔ A5, C8 ↔ C9"`.

## Limits

- A reload keeps the glass where it is, but empties Undo.
- "Try again" replaces the window on the bench if no pane has been set in it. It does so without asking, even if you have sorted the crate.
- One stray slide counts as many mix-ups, since every pane that it pushed along is misplaced. Sliding A2 onto A8 makes seven.
- To print the map with its key, turn on backgrounds in the browser's print settings.

## The rules that it keeps

The proofs are about the game's rules and figures. That the page draws those faithfully, and turns each gesture into the right move, is only tested.

A window's *grade* is the size of its steps, and its *arc* is the range of hues from its first spoke to its last. A *family* is one of the map's twelve named ranges of hue, such as jade. *Anchors* are the riveted panes.

**Every pane has a distinct displayable color, and none is clipped.** All glass has one chroma in Oklab, and a range of lightness in which every hue fits sRGB. That makes 3,780 shades.
- Proved: no two panes of a window have the same shade. Around a ring only the hue changes, along a spoke only the lightness, and each in even steps. That's before the shades are rounded to the screen's colors.
- Tested, for every one of the shades: it's inside sRGB, has an 8-bit color of its own, and isn't rounded far enough to change its order. Rounding does make the finest steps uneven: on the screen, a step of 2° is from 0.5° to 3.5°. A color outside sRGB is refused, which is checked on every conversion.
- Tested, for the first window: flat glass has those colors in Chromium's pixels, even with a high-contrast theme or forced darkening.
- The page can't know whether a given screen really shows all 8 bits, or an extension recolors it. The glow and shadow of a sunlit window are decoration, and glass that's being sorted is drawn flat.

**Every pane has exactly one home.**
- Proved: with the anchors in place, just one arrangement has smooth rings, and it's the one with every pane at home. Smooth means that neighbors are equally light and one step of hue apart, in either direction.
- Proved: each pane is in one place, no two share a place, and the anchors never move. A new window has all its other panes in the crate.
- Proved: any move but a slide puts its pane where it was sent, trades places with any pane there, and changes nothing else. No move does anything if it begins or ends on an anchor.
- Proved: a window's mistakes are just the panes that sit in another's socket, each counted once. Its swatches show each pair of panes once.
- Proved: only a full window is judged, it counts once, and no move or Undo changes it afterward. Undo never brings in an arrangement from a window of other shades.
- Only tested: that the crate is shuffled, and that Undo goes back one move at a time.
- Only tested: a drag sets down the pane that was pressed, in the place that's under the pointer. If the pane is put back, the drag moves nothing.

**A press is one click, one drag or nothing.** The rule is the same for a mouse, a pen and a finger, and its limit is **12 px**. Those are pixels of the screen, so a pinch to zoom doesn't change it.
- Proved: a press that never gets further than the limit from where it began is one click, on the pane or gap where it began, wherever it ends. Any other press is never a click, and is a drag if it began on a pane that can move. A press counts once, and no other pointer can finish it.
- Only tested: measuring a point against the 12 px, finding the place where a press began, and whether its pane can move. Begun on a pane, a press never chooses another, whatever the browser guesses that a finger meant.
- Only tested: a tap that begins on the stone goes to a place beside it, if the browser takes it for one. A drag from the stone, or a mouse's click there, does nothing.
- Only tested: a press is nothing if Escape is pressed, the window or the screen changes, the page loses the focus or the touch is interrupted. The second half of a double press on a button chooses no glass that has come in its place.
- A finger can scroll the page from an empty slot. A phone that begins to scroll in under 12 px interrupts that touch, so it chooses nothing.

**Two fingers never move or choose glass.** All of this is only tested.
- From when a second finger touches, anywhere on the page, until all have lifted, no finger moves or chooses anything. A pane that was being carried goes back, and one that was already chosen stays chosen. The keyboard and a mouse still work meanwhile.
- A pinch on the frame or the crate zooms the page. Once it's zoomed, one finger still drags glass, and it takes two to pan across the frame.

**A pane can slide along its ring.** With "Slide panes along" on, a pane that's moved from its socket onto another pane of the same ring takes that socket. The pane that was there, and the panes and gaps between the two by spoke number, each shift one place toward the socket that it left.
- A slide steps over an anchor. The ticket has every pane between the two shift, but B4 and B9 are riveted, and anchors never move. So moving B2 onto B6 leaves B3, B5, B4, B6 and B2 in sockets B2 to B6.
- Proved: a slide puts each pane just where those rules say. It keeps the panes that it pushes along in their order, and touches no other ring or the crate.
- Proved: a move to or from the crate, to another ring or into a gap is an ordinary one, and so is every move with the switch off.
- Only tested: that one Undo takes back a whole slide, and that the pane that's chosen first is the one that's moved, by a drag, clicks or the keyboard. Choosing a gap and then a pane is still a move into that gap.
- Only tested: the switch is off when the page loads, and stays as it's set from window to window. Flipping it moves no glass, isn't a move, and leaves a chosen pane chosen.
- Only tested: the line under the crate, the sentence in Help, and where the switch is. On a phone it comes last, below the window's title and reason, so that it pushes nothing off the first screen.

**Finer steps come from the player's actual errors.** A window *takes in* a mistake when its arc holds both the pane's hue and its socket's, whatever its lightness. If no arc of its grade could hold both, the pane's own hue is enough. These rules are about "Open the next crate". A window from "Try again" counts like any other once it's finished.
- Proved: a window with mistakes, unless it's of the finest grade, gets a *follow-up* next. That's a window one grade finer, which takes in at least one of the mistakes.
- Proved: the number in "A closer look at the colors of 4 panes" is how many of the earlier window's mistakes the follow-up takes in, including any that had already been followed up.
- Proved: a mistake waits until a later window, one grade finer, has taken it in. While any is waiting, even if its mix-up has been cleared, the next crate is a follow-up. Each follow-up is about one earlier window, and takes in as many of that window's waiting mistakes as its grade allows. Mistakes at 2° aren't followed up, since no finer step is displayable.
- Proved: before follow-ups stop, each pair of confused hues has been on the arc of one later window of the next grade, if any could hold both.
- Proved: choosing the next window and shuffling its crate never crash.
- Only tested, against a plain model over generated sessions: that a follow-up is centered on the own hues and lightness of the waiting panes that it takes in, and that older windows get their turn oldest first.
- The brief doesn't say what follows when no mistake is waiting. Here a flawless window leads to the next grade, in hues that have been tried less. After the finest grade, play goes back to the easiest one that hasn't been all round the circle, or stays at the finest if they all have. The page says which of these happened. All of that is only tested, except that a window dealt because "Nothing was misplaced" is proved to follow a flawless one, and to be one grade finer.

**The map tells slips from real confusions.** A *mix-up* is a pair of different hues, a misplaced pane's and its socket's, in either order. It's *open* until a later finished window tells it apart, and then *cleared* until it's made again. A window *tells a pair apart* when its arc holds both hues, its steps are no wider than their distance, and every pane less than a step from either is in its own spoke.
- Proved: only a later window that tells a mix-up apart clears it, and the first such window does. That window didn't repeat the mix-up, and the player set a pane near each of its hues.
- Proved: the list has each mix-up once, with the last window that made it and any that has cleared it since. Open ones come first, and then the widest, the most recently made and the lowest first hue.
- Proved: the map never understates an open mix-up. Each of its misplaced panes has its hue marked as mixed up. The "widest open mix-up" is at least as wide, both for the session and for that pane's family, and the family is only credited with wider steps.
- A mix-up that's made again is open for all of its panes, including those of earlier windows, so their marks go back too.
- Only tested: the number that the sunlit screen says were cleared, the rows' words and swatches, and "Show all". The list is back to five rows each time the map is opened.

**An open mix-up can be tried again.**
- Proved: its window has the widest steps that don't exceed the pair's distance, with both hues on its arc. The fifth spoke is the first hue, rounded down to a step.
- Proved: finishing it flawlessly always clears the mix-up.
- Proved: it never discards a pane that the player has set, or changes a finished window. It's refused only if a pane is set in an unjudged window or the mix-up isn't open, and otherwise it deals a full crate.
- Only tested: its lightness, which is that of the pair's misplaced panes in the row's window, its sentence and its number, that it leaves nothing to undo, and that the buttons are disabled when it would be refused. The list only asks for the bench to be finished if it has an open row.

**The screens are easy to read.** All of this is only tested.
- When the sun comes in, the score and the window are both wholly in view, on screens as small as 320 px wide or 260 high. Where the swatches are beside the window, it stays in view as they scroll.
- With over six misplaced panes, the sunlit window draws only the arrows of the swatch pair that's pointed at, tapped or focused, and says so. On a phone those swatches scroll sideways, so that the window can stay in view.
- At 375×667, a first visit shows how the glass is ordered, with the frame and the crate, without scrolling. Undo and "Let the sun in" take that sentence's place once either can be pressed, and no glass shifts.

**Results describe this screen and session, and are never a diagnosis.**
- Proved: the results count each pane that the player set in a finished window once, with its own hue, grade, outcome and miss. Anchors earn no credit. Each pane is counted in just one family, the one nearest to its hue.
- Proved: a hue's mark is the worst outcome that it had at that grade, and it has none if it wasn't tried. From worst to best, those are an open mix-up, the wrong lightness, a cleared mix-up and all in order.
- Proved: a pane's *miss* is the distance from its hue to the one that belongs in the socket where it sat, the short way round. One that's wrong only in lightness has none. The "widest open mix-up" is the largest miss of the panes whose mix-up is open, and the families named with it are just those of such panes that missed by that much.
- Proved: the "finest steps in order" are strictly wider than the family's widest open mix-up, and some window of those steps had loose panes of the family, all in their own spokes. They're the finest such steps, and are only left blank if there are none.
- Proved: the steps that the summary gives for a player with no mix-ups are the finest in any family's row of the table, and its families are just those whose rows have them. That it names them, or speaks of every hue if they're all twelve, is only tested.
- Proved, on Stet's experimental model of a page: "Start a new session" clears nothing until the player has said yes. Only a move, Undo, the sun, the next crate and "Try again" can otherwise write the saved session. That each of those five uses the right rule, and so keeps the results, is only tested.
- Only tested: the table's counts and the gallery, which keep cleared mistakes, the summary's count of panes in the wrong ring, the order in which families are named, that both screens of results say they aren't a diagnosis, and that results stay in their tab.

**A player is told how a session gets lost.** Closing or reloading asks nothing.
- Only tested: if a saved session can't be read, a new one begins, and the workshop says so. The notice covers no glass, and is in view on a phone. It stays until the sun is let in, so its going never shifts glass that's being sorted. A reload also ends it, once a move has saved the new session.
- The notice is an ARIA alert, and hasn't been tried with a real screen reader.
- Only tested: once a window is finished, the map says that closing the tab clears it.

## Where the proofs stop
- Apart from those about starting over and saving, they cover rules/, up to the `Session` and the `Hand` that the page keeps and the figures that it reads.
- All that's drawn or worded, how the browser's events reach the `Hand`, and what workshop.stet passes to the session are only tested. The page tests sort panes by their colors, compare runs of clicks, drags, slides, Undo and reloads with a plain list, and read back the verdict, the map, its list, the gallery and the table.
- Those tests read each pane's `fill`. test/pixels.py compares that with the screen.
- test/presses.py and test/pinches.py draw presses and touches of several fingers, and read the zoom. Their pen and fingers are Chromium's emulation, and no real phone has been tried.
- A saved session is checked as it's loaded, and a new one begins if a board, a design or a judged window breaks its rules. That its windows were the ones planned isn't checked again, so one that's edited by hand can tell of mistakes that weren't made.
- A session that an earlier version saved keeps the window on its bench, along with the sentence about why it was dealt. Its map and its next windows follow today's rules. That's only tested. An earlier version can't read a session whose current window came from "Try again".

## Stet's parts

It uses the look, icons, tabs, dialog, shortcuts, extra/data_table and extra/undo. These were left:
- extra/sortable's `dragging` and extra/gestures each have their own limit for a click, which can't be set to 12 px. `dragging` also keeps a pinch from zooming.
- `Sortable` itself shifts the rows of a list, where panes trade places between a crate and an SVG.
- widgets/list_keys moves along one axis, and the frame, the crate and the grid of swatch pairs each have two.
- Tooltips and toasts would cover glass that's being compared, so hints go on a line under the crate, and the notice of a lost session goes above the frame.
