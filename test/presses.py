#!/usr/bin/env python3
"""Draws presses all over the frame and the crate, by mouse, pen and finger, and checks that each is
just the click, the drag or the nothing that README.md says it is."""
import math
import random

from support.bench import ANCHORS, Bench, at_home, half_set
from support.chromium import open_site

LIMIT = 12
PRESSES = 60


def step(rng, start, distance):
    angle = rng.uniform(0, math.tau)
    return (start[0] + distance * math.cos(angle), start[1] + distance * math.sin(angle))


def draw_start(rng, bench):
    """A point of some place, which is as often as not at its very edge."""
    place = rng.choice(list(bench.middles))
    middle = bench.middles[place]
    while bench.owner(start := step(rng, middle, rng.uniform(0, 60))) != place:
        pass
    if rng.random() < 0.5:
        way = step(rng, (0, 0), 2)
        while bench.owner(further := (start[0] + way[0], start[1] + way[1])) == place:
            start = further
    return start


def draw_path(rng, bench):
    start = draw_start(rng, bench)
    wander = [step(rng, start, rng.choice([2, 6, 9, 11.8])) for _ in range(rng.randrange(3))]
    if rng.random() < 0.4:
        return [start, *wander]

    # It strays, by a little or a lot, and ends on some place, which may be back where it began.
    stray = step(rng, start, rng.choice([12.2, 14, 20]))
    ends = [stray, start, step(rng, start, 10), *rng.sample(list(bench.middles.values()), 4)]
    return [start, *wander, stray, rng.choice([end for end in ends if bench.owner(end)])]


def expected(bench, path):
    """Its kind, the colors afterward and the places that are then chosen."""
    colors, first, last = bench.colors(), bench.owner(path[0]), bench.owner(path[-1])
    if all(math.dist(path[0], point) <= LIMIT for point in path):
        return "click", colors, [] if first in ANCHORS else [first]
    if colors[first] is None or first == last or {first, last} & ANCHORS:
        return "nothing", colors, []
    return "drag", {**colors, first: colors[last], last: colors[first]}, []


def drawn_faults(tab, device):
    rng, bench, kinds = random.Random(device), Bench(tab, device, half_set()), []
    for _ in range(PRESSES):
        path = draw_path(rng, bench)
        kind, colors, chosen = expected(bench, path)
        kinds.append(kind)
        bench.press_along(path)
        wrong = [place for place, color in bench.colors().items() if color != colors[place]]
        if wrong or bench.marked() != chosen:
            yield f"{device}: {kind} along {path} left {wrong} wrong, and {bench.marked()} chosen"
        bench.start_afresh()
    assert all(kinds.count(kind) >= 5 for kind in ("click", "drag", "nothing")), kinds


def pen_faults(tab):
    """The cases that site/src/moves/presses.tests tries by mouse."""
    for slip in (4, 6, 11):
        for places, first in ((at_home(), "socket-27"), (None, "slot-0")):
            bench = Bench(tab, "pen", places)
            before = bench.colors()
            bench.press_along([bench.middles[first]])
            bench.press_along([(493, 409), (493, 409 - slip)])
            if bench.colors() != {**before, first: before["socket-3"], "socket-3": before[first]}:
                yield f"pen: a slip of {slip} px didn't move {first} to A4"

    bench = Bench(tab, "pen")
    before = bench.colors()
    x, y = tab.each("#slot-0", "it.getBoundingClientRect().right")[0] - 2, bench.middles["slot-0"][1]
    traded = {**before, "slot-0": before["slot-1"], "slot-1": before["slot-0"]}
    for slip, outcome in ((6, (before, ["slot-0"])), (20, (traded, []))):
        bench.press_along([(x, y), (x + slip, y)])
        if (bench.colors(), bench.marked()) != outcome:
            yield f"pen: a slip of {slip} px from slot 1 was misread"
        bench.start_afresh()


def interruption_faults(tab):
    bench = Bench(tab, "mouse", at_home())
    before, start, end = bench.colors(), bench.middles["socket-27"], bench.middles["socket-29"]
    interruptions = {
        "a loss of focus": lambda: tab.evaluate("dispatchEvent(new Event('blur'))"),
        "an unheard release": lambda: tab.mouse("mouseMoved", "#socket-30"),
    }
    for name, interrupt in interruptions.items():
        bench.point("mousePressed", start)
        bench.point("mouseMoved", end)
        interrupt()
        bench.settle()
        marked = bench.marked()
        bench.point("mouseReleased", end)
        bench.settle()
        if marked or bench.marked() or bench.colors() != before:
            yield f"mouse: a drag outlasted {name}"


with open_site() as tab:
    faults = [*pen_faults(tab), *interruption_faults(tab)]
    for device in ("mouse", "pen", "finger"):
        faults += drawn_faults(tab, device)

raise SystemExit("\n".join(faults) or None)
