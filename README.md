# The Panes Lost Their Numbers

This web page is a game about telling colors apart. You restore a rose window by putting nearly identical panes of glass back in order, and each new window looks more closely at the colors that you got wrong. The results build up into a map of the shades you confuse. They describe one screen and one session, and are never a diagnosis.

## Run it and play

You need Stet and Node 22.15 or later. Run this in the project's folder, and open http://127.0.0.1:8080.

    stet run --watch

Window 1 has three rings of twelve sockets, with six riveted panes that are already right. The other thirty are in the crate. Drag each one to a socket, or choose a pane and then a place, by clicking or with the arrow keys and Enter. A pane that's put on another swaps with it.

Here is a first window with one mistake in it.

1. Set all thirty panes. The palest glass goes in the inner ring and the darkest at the rim, and hue changes smoothly clockwise from the top. The line under the crate then says "All set. Swap any two that look out of step."
2. Swap the two panes at the bottom of the inner ring. They are A6 and A7, since the rings are A, B and C from the center, and the spokes count clockwise from the top.
3. Press **Let the sun in**. It says "28 of 30 found their way home", leaves those two in shadow, and shows their colors as "A6 ↔ A7". It offers "Olive into sky" next, in "Gentle steps of 12°".
4. Press **See your map**. It says "Your widest open mix-up is between hues 30° apart, in green and jade." Below that it lists "Green 150° and jade 180° · 30° apart · window 1", with a button to **Try again**.

To go on, press **Back to the workshop** and **Open the next crate**. The steps of hue go from 30° to 12°, 6°, 4° and 2°. Your session outlasts a reload, and ends when you close its tab.

## Limits

- A reload keeps the glass where it is, but empties Undo.
- "Try again" replaces the window on the bench if no pane has been set in it. It does so without asking, even if you have sorted the crate.
- One stray slide, with **Slide panes along** on, counts as many mix-ups, since every pane that it pushed along is misplaced. Sliding A2 onto A8 makes seven.
- To print the map with its key, turn on backgrounds in the browser's print settings.
- Rounding to the screen's colors makes the finest steps uneven, so a step of 2° is really from 0.5° to 3.5°. The page also can't know whether your screen shows all 8 bits, or an extension recolors it.
- A finger can scroll the page from an empty slot. If a phone begins to scroll in under 12 px, that tap chooses nothing. On a zoomed page, it takes two fingers to pan across the frame.
- Stet's pages are experimental. This one has been tried only in Chromium, with an emulated pen and fingers, and never on a real phone or with a screen reader.

## What's proved, and what's only tested

The game's main rules are **proved**, for every session. Each pane has its own shade and just one home. No move loses a pane or shifts a riveted one. The sun blames just the misplaced panes, the next window follows up real mistakes, and the map's marks and widest mix-ups follow from the finished windows.

All that you see and touch is **only tested**. That covers the colors on the screen, the wording, the layout, how the browser's events become moves, and that the page displays the figures which the rules work out.

## The rules in detail

A window's *grade* is the size of its steps, and its *arc* is its range of hues. A *family* is one of the map's twelve named hues, such as jade. *Anchors* are the riveted panes.

### Colors

All glass has one chroma in Oklab, and comes in 3,780 shades. It's drawn flat while it's being sorted.

**Proved:** No two panes of a window have the same shade. Before rounding, only the hue changes around a ring, and only the lightness along a spoke, each in even steps. With the anchors in place, only the arrangement with every pane at home has neighbors that are all equally light and one step of hue apart.

**Only tested:** Every shade fits sRGB, has an 8-bit color of its own, and keeps its order when rounded. Every conversion checks that it clips nothing. The first window's colors reach Chromium's pixels unchanged, even with a high-contrast theme or forced darkening.

### Moves

With "Slide panes along" on, a pane that's moved onto another of its ring *slides* into that socket. The panes and gaps from there back to the socket that it left, by spoke number, each shift one place and step over any anchor. So moving B2 onto B6 leaves B3, B5, B4, B6 and B2.

**Proved:** A window begins with all but its anchors in the crate, and each pane always has one place to itself. A move that begins or ends on an anchor does nothing. A slide goes as described, so the panes that it pushes keep their order. Any other move puts its pane where it was sent, and trades places with any pane there. Nothing else moves. Undo never brings in a window of other shades.

**Only tested:** The crate is shuffled. Of two panes, the one that's chosen first is moved, and a gap can be chosen before or after its pane. Undo takes back one move or slide at a time. The switch is off when the page loads, and stays as it's set between windows. Flipping it isn't a move, and leaves a chosen pane chosen. Help and the line under the crate mention sliding.

### Clicks, drags and pinches

**Proved:** A press by a mouse, a pen or a finger that stays within a limit is one click, on the place where it began. Any other is one drag if it began on a pane that can move, and otherwise nothing. No other pointer can finish it.

**Only tested:**
- The limit is 12 px of the screen, at any zoom. The page finds the pane that was pressed, whatever the browser guesses, and a drag sets it down in the place under the pointer.
- A tap on the stone goes to a place beside it if the browser takes it for one, but a drag or a mouse's click from there does nothing. The second half of a double press on a button chooses no glass.
- A press comes to nothing if its pane is put back, Escape is pressed, the window or the screen changes, the page loses the focus, the touch is interrupted or a second finger lands.
- Two fingers zoom the page, and no finger moves or chooses glass until all have lifted. A chosen pane stays chosen, and the keyboard and a mouse still work. One finger still drags glass once it's zoomed.

### The sun and the next window

A window *takes in* a mistake when its arc holds both the pane's hue and its socket's, or just the pane's if no arc of its grade could hold both. A mistake *waits* until a later window, one grade finer, has taken it in. Mistakes at 2° never wait, since no finer step is displayable.

**Proved:**
- Only a full window is judged. It counts once, and can't be changed afterward. Its mistakes are just the panes in another's socket, each counted once, and its swatches show each pair of panes once.
- While any mistake is waiting, even a cleared one, the next crate is a *follow-up* of one earlier window. It's one grade finer, and takes in as many of that window's waiting mistakes as it can. If the latest window has any, it's a grade finer than that one, and takes in at least one of them. Before follow-ups stop, every two confused hues have met again, if a window of the next grade can hold both.
- "A closer look at the colors of 4 panes" counts all of the earlier window's mistakes that the follow-up takes in. "Nothing was misplaced" comes only after a flawless window, and with the next grade. Choosing and dealing the next window never crash.

**Only tested:** A follow-up is centered on the hues and lightness of the waiting panes that it takes in, and after the latest window, the oldest gets its turn first. When nothing is waiting, play moves to the next grade, in hues that have been tried less. After the finest, it goes back to the easiest grade that hasn't been all round the circle, or stays if they all have. The page says which happened.

### Mix-ups and the map

A *mix-up* is a misplaced pane's hue and its socket's, in either order, if they differ. Their distance, the short way round, is the pane's *miss*. A window *tells the two apart* when its arc holds both, its steps are no wider than their distance, and every pane less than a step from either is in its own spoke.

**Proved:**
- The results count each pane that the player set in a finished window once, with its own hue, grade, outcome and miss, in the nearest family. Anchors earn no credit.
- A mix-up is *open* until the first later window that tells it apart, which means that the player set a pane near each hue and didn't repeat it. It's then *cleared* until it's made again, which reopens it for its earlier panes too.
- The list has each mix-up once, with the last window that made it and any that has cleared it since. Open ones come first, and then the widest, the latest and the lowest first hue.
- A hue that was tried at a grade is marked with its worst outcome there, and no other is marked. From worst to best, those are an open mix-up, the wrong lightness, a cleared mix-up and all in order.
- The "widest open mix-up", of the session or a family, is the largest miss among its open mix-ups. A family's "finest steps in order" are the finest that are wider than that, and at which some window had loose panes of the family, all in their own spokes. They're blank only if there are none. The summary's families are just those with the widest miss, or with no mix-ups, those with the finest steps.

**Only tested:** The summary names its families in the wheel's order, or speaks of every hue if all twelve have the finest steps, and it counts the panes in the wrong ring. The table's counts and the gallery keep cleared mistakes. The sun says how many mix-ups it cleared. The list's rows give their hues in words and swatches, and each time the map opens, five show until "Show all" is pressed. Both screens of results say that they aren't a diagnosis.

### Trying a mix-up again

**Proved:** "Try again" deals a full crate, unless a pane is set in an unjudged window or the mix-up isn't open, and it changes no finished window. The new one has both hues on its arc, in the widest steps that don't exceed their distance, with the first hue rounded down to its fifth spoke. Finishing it flawlessly always clears the mix-up.

**Only tested:** That window is as light as the misplaced panes last were, has its own sentence, leaves nothing to undo, and counts like any other. While a pane is set, the buttons are disabled, and a list with an open row asks for the bench to be finished.

### Small screens

**Only tested:**
- When the sun comes in, the score and the window are both wholly in view, on screens as small as 320 px wide or 260 high. The window stays in view as its swatches scroll, which they do sideways on a phone.
- With over six misplaced panes, it draws only the arrows of the swatch pair that's pointed at, tapped or focused, and says so.
- At 375×667, a first visit shows the frame, the crate and how the glass is ordered, with the switch last. Undo and "Let the sun in" take that sentence's place once either can be pressed, and no glass shifts.

### Saving

Closing or reloading asks nothing. A saved session can't be read if a board, a design or a judged window breaks its rules, or by a release older than "Try again" if its current window came from that. Nothing checks that its windows were the planned ones, so one that's edited by hand can tell of mistakes that weren't made.

**Proved,** on Stet's experimental model of a page: "Start a new session" clears nothing until the player has said yes. Otherwise only a move, Undo, the sun, the next crate and "Try again" can write the saved session.

**Only tested:**
- Each of those five keeps the results. Results stay in their tab, and once a window is finished, the map says that closing the tab clears it.
- If a saved session can't be read, a new one begins, and an alert says so, in view and clear of the glass. So that no glass shifts, it stays until the sun is let in, or until a reload after a move.
- A session from an earlier version keeps the window on its bench and its sentence. Its map and its next windows follow the rules above.

## Working on it

    stet prove --thorough             # proves the claims
    stet test --thorough --scripts    # needs Chromium and Python 3.10 or later
    stet release                      # writes the site to site/dist

The code is in site/src. rules/ has the rules, and every claim but the two about saving, which are in app.stet. workshop.stet keeps the session, rooms.stet changes the screen, and views/ draws the screens and hears the pointer and the keys.

A test goes in the file for its subject.

| A test of | Goes in |
|-|-|
| a rule | rules/, beside the rule |
| moving glass | moves/, which has clicks, drags, keys, slides, pinches and undo. presses.tests tells a click from a drag, and model.tests mixes the moves |
| what a screen says | views/, beside the view |
| what fits on a screen, or scrolls into view | layout.tests |
| a reload, or an old or unreadable session | saving.tests |
| the page as a whole, such as the example above | app.tests |
| the screen's pixels, a pen or zooming | a script in test/, at the project's top |

The page tests share the helpers in testing/. They know a pane only by its color, and name places as the page does, as in `socket("A4")`, `slot(1)` and the swaps `"A4 ↔ A5, C8 ↔ C9"`. The spec functions and the tests' plain models are separate from the code that they check on purpose, so don't merge them with it.

Of Stet's own parts, the page uses the look, icons, tabs, dialog, shortcuts, extra/data_table and extra/undo. These others don't fit:

- extra/sortable's `dragging` and extra/gestures each have their own limit for a click, which can't be set to 12 px. `dragging` also keeps a pinch from zooming.
- `Sortable` shifts the rows of a list, but panes trade places between a crate and an SVG.
- widgets/list_keys moves along one axis, but the frame, the crate and the grid of swatch pairs each have two.
- Tooltips and toasts would cover glass that's being compared, so hints go under the crate, and the alert of a lost session goes above the frame.
