#!/usr/bin/env python3
"""Draws touches of several fingers, and checks that they never move or choose glass, that a pinch
zooms, and that one finger works again afterward."""
import math
import random
import time

from support.bench import Bench, at_home, half_set
from support.chromium import open_site

TOUCHES = 24
CHOSEN = "socket-28"


def draw_point(rng, bench):
    """Usually the middle of a place, and otherwise anywhere on the screen."""
    if rng.random() < 0.8:
        return rng.choice(list(bench.middles.values()))
    return (rng.uniform(5, 370), rng.uniform(5, 660))


def drawn_steps(rng, bench):
    """Puts down, moves and lifts fingers until none is left. It pauses after each step from the
    second finger's on."""
    fingers = {0: draw_point(rng, bench)}
    bench.touch("touchStart", fingers)
    if rng.random() < 0.5:
        fingers[0] = draw_point(rng, bench)
        bench.touch("touchMove", fingers)

    steps = ["down", *rng.choices(["down", "move", "move", "lift"], k=rng.randrange(6))]
    for number, step in enumerate(steps + ["lift"] * 7, start=1):
        if not fingers:
            return
        finger = rng.choice(list(fingers))
        if step == "down":
            fingers[number] = draw_point(rng, bench)
            bench.touch("touchStart", fingers)
        elif step == "move":
            fingers[finger] = draw_point(rng, bench)
            bench.touch("touchMove", fingers)
        elif len(fingers) > 1:
            bench.touch("touchEnd", {finger: fingers.pop(finger)})
        else:
            time.sleep(0.2)  # A finger that has come to rest doesn't fling the page.
            bench.touch("touchEnd", {finger: fingers.pop(finger)})
        bench.settle()
        yield


def drawn_faults(tab):
    rng, bench = random.Random(1), Bench(tab, "finger", half_set())
    for number in range(TOUCHES):
        # Every other time a pane is chosen, so that a stray click would move it.
        chosen = [CHOSEN] * (number % 2)
        for place in chosen:
            bench.press_along([bench.middles[place]])
        before = (bench.colors(), chosen)
        if [step for step in drawn_steps(rng, bench) if (bench.colors(), bench.marked()) != before]:
            yield f"touch {number} moved, carried or chose glass"
        bench.start_afresh()


def pinch(bench, places, delay, lead):
    """Spreads each finger by 45 px. The second comes late, once the first has gone `lead` px."""
    first, second = (bench.middles[place] for place in places)
    apart = math.dist(first, second)

    def spread(start, other, pixels):
        return tuple(a + (a - b) * pixels / apart for a, b in zip(start, other))

    bench.touch("touchStart", {0: first})
    if lead:
        bench.touch("touchMove", {0: spread(first, second, lead)})
    time.sleep(delay)
    for pixels in range(0, 50, 5):
        fingers = {0: spread(first, second, lead + pixels), 1: spread(second, first, pixels)}
        bench.touch("touchMove" if pixels else "touchStart", fingers)
    time.sleep(0.2)
    bench.touch("touchEnd", {})
    bench.settle()


def on_screen(tab, place):
    """The middle of a place, scrolled into the zoomed view."""
    tab.each(f"#{place}", "it.scrollIntoView({block: 'center', inline: 'center'})")
    (x, y), (left, top) = tab.centers(f"#{place}")[0], tab.evaluate(
        "[visualViewport.offsetLeft, visualViewport.offsetTop]")
    return (x - left, y - top)


def zoom_faults(tab):
    frame, crate = ("socket-17", "socket-13"), ("slot-13", "slot-16")
    for saved, places in ((at_home(), frame), (None, crate), (at_home(), crate)):
        bench = Bench(tab, "finger", saved)
        for delay, lead in ((0, 0), (0.1, 0), (0.1, 30)):
            before = bench.colors()
            pinch(bench, places, delay, lead)
            if tab.evaluate("visualViewport.scale") < 1.2:
                yield f"a pinch on {places}, {delay} s and {lead} px late, didn't zoom"
            if bench.colors() != before or bench.marked():
                yield f"a pinch on {places}, {delay} s and {lead} px late, moved or chose glass"
            bench.start_afresh()

    # At twice the size, 5 px of the page are a click and 7 px aren't.
    bench = Bench(tab, "finger", at_home())
    tab.call("Emulation.setPageScaleFactor", pageScaleFactor=2)
    x, y = on_screen(tab, CHOSEN)
    bench.settle()
    for wander, chosen in ((7, []), (5, [CHOSEN])):
        bench.press_along([(x, y), (x + wander, y)])
        if bench.marked() != chosen:
            yield f"zoomed in, a wander of {wander} px left {bench.marked()} chosen"

    # One finger still drags a pane, here to the next socket of its ring.
    before, neighbor = bench.colors(), "socket-29"
    (from_x, from_y), (to_x, to_y) = bench.middles[CHOSEN], bench.middles[neighbor]
    bench.press_along([(x, y), (x + to_x - from_x, y + to_y - from_y)])
    if bench.colors() != {**before, CHOSEN: before[neighbor], neighbor: before[CHOSEN]}:
        yield "zoomed in, one finger didn't drag a pane"


with open_site() as tab:
    faults = [*drawn_faults(tab), *zoom_faults(tab)]

raise SystemExit("\n".join(faults) or None)
