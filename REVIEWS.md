# Reviews

No bug below is still open. All three have been fixed, along with the summary that sounded better than the table, and the score that a short screen hid. The owner has chosen to leave the other points as they are.

## 2027-01-08, at cf7820b

One bug was found, in tapping on a touch screen. The built page was tried in Chromium alone, and touch was emulated.

### Bug: a finger that moves 6 to 15 px makes both a drag and a tap

This happens when the finger ends over the next place. Each input is at 375×667 with touch, in window 1.

**A short drag leaves a pane chosen, so the next tap moves the wrong glass.**
- Input: fill the frame with every pane home but A4 ↔ A5 and C8 ↔ C9. Put a finger on the middle of socket A4, move it 13 px toward A5, whose middle is 22 px away, and lift it. Then tap socket C8, tap socket C9, and let the sun in.
- Right answer: the gesture is either a drag or a click. If it swaps A4 and A5, it chooses nothing, the two taps swap C8 and C9, and every pane is home. That's what a drag of 22 px does.
- What it did: it swapped A4 and A5, and also chose socket A4. The tap on C8 then swapped sockets A4 and C8. The sun said "27 of 30 found their way home", and the map said "Your widest open mix-up is between hues 150° apart, in sky.", of hues that the player never confused. It did so in six tries out of six, with "Slide panes along" on or off.

**An unsteady tap moves a pane that wasn't meant.** README.md says that "a press that wanders only a few pixels is still a click".
- Input: with every pane home, tap socket C4. Then touch socket A4, 7 px from its middle toward A5, and let the finger roll 6 px further before it lifts.
- Right answer: as a click, it swaps C4 and A4. Even as a drag, it would swap A4 and A5, and leave C4 alone.
- What it did: it swapped C4 and A5. Starting 6 px from the middle, it swapped A4 and A5, and left socket A4 chosen.
- The crate does it too. On a first visit, touch slot 1, 2 px inside its right edge, and roll 6 px to the right. Slots 1 and 2 trade panes, and slot 1 is chosen, so the pane that's chosen isn't the one that was touched.

### For the owner to decide

- **Steps of 2° are uneven on the screen.** Rounded to 8 bits, they run from 0.5° to 3.5°, though none is out of order. At lightness 69, the panes of 90° and 92° are `#b3994d` and `#b2994e`. A player who swaps those is told of a mix-up "2° apart", so the map's finest band partly shows the rounding, and not the eye. Should such steps be avoided, or the map say so?
- **A slide steps over B4 and B9,** where the ticket has every pane between its ends shift. B2 onto B6 leaves B3, B5, B4, B6 and B2, as README.md says. That seems the only reading that keeps the anchors still.
- **One stray slide counts as many mix-ups.** Sliding A2 onto A8 in a finished frame gives 23 of 30, and seven open mix-ups, though the other six panes are still in order. The ticket's cases ask for that count.
- **Going back to an earlier release can lose a session.** The page at cf066d0 can't read one whose current window came from "Try again". It says so, and begins a new one.

### What else was tried, with no bug found

- About 850 moves by mouse, finger and keyboard, at four screen sizes, mixed with Undo, the switch and reloads. Each was compared with a separately written model.
- Six sessions of 25 windows, with swaps, full shuffles and "Try again". A separate model checked the colors, the verdicts, the follow-ups, the list of mix-ups, the wheel's marks and the table.
- Two fingers at once, flipping the switch during a drag, Undo behind Help, the browser's Back, and double clicks on the sun and the next crate at nine sizes. Points 2 px apart, over all the glass, each fall in their own socket by the rule for drops.
- Saved sessions that were cut short, empty or against the rules, and full storage. The page told of each. Starting over was both refused and accepted.
- A session of 300 shuffled windows. Its map opens in 2.3 s, and the other screens in about 0.3 s or less.
- A first visit at 375×667. With touch, the guide's last line, "are already right.", ends 4 px below the screen. The sentence on how the glass is ordered is all in view.

### What README.md called proved

Each of these slips was put in a scratch copy, and `stet prove` still passed. The committed code has neither, and README.md now says what's proved.
- After a flawless window, the planner deals window 1's design again, with the reason "another try". README.md had called it proved that a flawless window leads to the next grade.
- `Session.move` panics for one pane when the switch is on. README.md had called it proved that a slide in the session never panics, but that claim is on the board's slide alone.

## 2027-01-08, second review, at e1a3c7f

Two bugs were found, both in telling a drag from other gestures. The code is as it was for the first review, so that review's bug is still open. The released page was tried in Chromium alone, and touch and the pen were emulated.

### Bug: a pinch to zoom moves glass

On a phone the inner sockets are 22 px apart, so a player has good reason to zoom in.
- Input: at 375×667 with touch, set every pane of window 1 at home. Put a finger on the middle of B6, and another on B2. Spread them, each by 45 px, and lift both. Then let the sun in.
- Right answer: no glass moves, whether or not the page zooms, and every pane is home. The same pinch on the sunlit window just zooms.
- What it did: it didn't zoom, and it swapped B6 and C6. The line under the crate still said "All set." The sun said "28 of 30 found their way home", and the map said "2 panes had the right hue in the wrong ring."
- It did so in six tries out of six, with the second finger up to 0.1 s late, and "Slide panes along" on or off. Of 40 random pinches near the middle of a full frame, 28 moved glass. Undo takes it back, but in a fine window the swap would be hard to notice.

### Bug: an unsteady click of a mouse or a pen moves the wrong pane, or is lost

The first review found the like with a finger. This one needs a press within a few pixels of a pane's edge, and leaves no extra pane chosen, so curing that bug may not cure this.
- Input: at 1280×800, set every pane of window 1 at home but A4 ↔ C4. Click socket C4. Press socket A4 at (493, 409), 1 px inside its top edge, move 6 px up, and let go. The pointer is then on the stone, and hasn't reached A3's glass.
- Right answer: README.md says that "a press that wanders only a few pixels is still a click", so it swaps C4 and A4, and every pane is home. That's what a steady click there does.
- What it did: it swapped sockets A4 and A3, and let go of C4. The sun said "27 of 30 found their way home", and the map said "Your widest open mix-up is between hues 30° apart, in amber and gold."
- With 4 px in place of 6, nothing moves, and C4 stays chosen.
- The crate does it too. On a first visit, press slot 1, 2 px inside its right edge, and move 6 px to the right. Slots 1 and 2 trade panes, and neither is chosen.

### For the owner to decide

- **The summary can sound better than the table.** After five flawless windows it says "You have put every hue in order so far, in steps as fine as 2°." Only jade and teal have been tried at 2°, and sky and blue only at 30°. Should it name the hues?
- **"Try again" discards a sorted crate.** Help suggests dragging panes about in the crate, but that isn't work on the bench. So the button deals over it without asking, and there's nothing to undo. The ticket protects only panes that are set.
- **A reload empties Undo,** though it keeps the arrangement. README.md doesn't say so.
- **A printed map has no key.** Printing is a way to keep a map that ends with its tab. With Chromium's default of no backgrounds, four of the key's five marks are blank. On Letter paper, "is not a diagnosis" fell on the page after the wheel and the summary.
- **A phone on its side hides the score.** At 844×390, letting the sun in scrolls half of "28 of 30 found their way home" off the top, and with 28 panes misplaced, all of it. At 667×375 the frame and the crate need 492 px, so they can't be seen whole together.

### What else was tried, with no bug found

- 110 uses of "Try again", for every distance in spokes at every grade, across 0°, and at the palest and darkest glass. Each dealt the window that its ticket asks for, in 36 colors, and a flawless finish cleared the mix-up.
- A flawless session of 71 windows. It left no cell of the wheel untried, and then stayed at 2°.
- Going Back to an older copy of the page, after a newer one in the same tab had finished two windows. It took up the newer session.
- Blocked storage and full storage, each followed by leaving the page and coming Back. The work was kept. After a Back that reloads, the switch both looked off and was off.
- Double clicks and double taps on seven buttons of the map, the sunlit screen and the dialogs, at five sizes. Each did what one press does.
- The right and middle buttons, a drag by pen, a release outside the browser or never heard, and a loss of focus during a drag. Taps by a broad finger on every loose socket, a tap just after a flick, and a drag while zoomed in.
- A held Enter in the crate, and Escape in Help and in the question about starting over.
- Sorting the table, the workshop in both high-contrast themes, and the map at widths from 320 to 844 px.
