# The Panes Lost Their Numbers

Restore a rose window by ordering nearly identical colors, and get a map of the shades you confuse.

Hue runs clockwise from the keystone, and the glass darkens from center to rim. Six riveted panes are already right. Drag the other thirty out of the crate, or choose a pane and then a place, by clicking or with the arrow keys and Enter. Then let the sun in, which leaves the misplaced panes in shadow. The next window spreads their colors out in finer steps: 30° of hue at first, and then 12°, 6°, 4° and 2°. **Your map** adds up all the windows so far. A session outlasts a reload, and ends with its tab.

The page is written in Stet, whose pages are experimental. It has been tried only in Chromium.

    stet run --watch                  # serves it, and needs Node 22.15 or later
    stet prove --thorough
    stet test --thorough --scripts    # needs Chromium
    stet release                      # writes the site to site/dist

In site/src, rules/ has the rules, workshop.stet has the state, and views/ has the screens.

## The rules that it keeps

**Every pane has a distinct displayable color, and none is clipped.** All glass has one chroma in Oklab, and a range of lightness in which every hue fits sRGB. That makes 3,780 shades.
- Proved: no two panes of a window have the same shade. Around a ring only the hue changes, along a spoke only the lightness, and each in even steps.
- Tested, for every one of the shades: it's inside sRGB, has an 8-bit color of its own, and isn't rounded far enough to change its order. A color outside sRGB is refused, which is checked on every conversion.
- The page can't know whether a given screen really shows all 8 bits. The glow and shadow of a sunlit window are decoration, and glass that's being sorted is drawn flat.

**Every pane has exactly one home.**
- Proved: each pane is in one place, no two share a place, and the anchors never move. A move changes only its pane and the one that it displaces. A window's mistakes are just the panes that sit in another's socket.
- Proved: only a full window is judged, it counts once, and no move or Undo changes it afterward.
- Only tested: that the crate is dealt full and shuffled.

**Finer steps come from the player's actual errors.**
- Proved: a window with mistakes, unless it's of the finest grade, is followed by one with finer steps whose arc of hues takes in at least one misplaced pane. When a window is said to follow up on some number of misplaced panes, that number is right.
- Only tested: that it takes in as many of them as it can, is centered on their hues and lightness, and that the rest get a window later.
- The brief doesn't say what follows when there's no error to follow. Here a flawless window leads to a finer one in hues that have been tried less. After the finest grade, play goes back to the easiest one that hasn't been all round the circle. The page says which of these happened.

**Results describe this screen and session, and are never a diagnosis.**
- Proved: a hue's mark is the worst outcome that it had at that grade, and it has none if it wasn't tried. Anchors earn no credit. The "widest steps mixed up" are the widest at which a hue was, and the "finest steps in order" were tried, and are wider than those.
- Only tested: gathering the panes of all windows and grouping them by family, that no finer steps deserved the credit, that both screens of results say they aren't a diagnosis, and that results stay in their tab.

All that's drawn, and every gesture, is only tested. The page tests sort panes by the colors on the screen, and read back the verdict, the map, the gallery and the table.

## Stet's parts

It uses the look, icons, tabs, dialog, shortcuts, extra/data_table, extra/undo and extra/sortable's `dragging`. These were left:
- `Sortable` itself shifts the rows of a list, where panes trade places between a crate and an SVG.
- widgets/list_keys moves along one axis, and the frame and the crate each have two.
- Tooltips and toasts would cover glass that's being compared, so hints go on a line under the crate.
