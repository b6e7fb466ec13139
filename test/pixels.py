#!/usr/bin/env python3
"""Checks that glass reaches the screen in the color that the page gave it, wherever it's drawn flat
and however the browser is set. The page tests check that those are the right colors."""
from support.chromium import open_site

# The system's theme, whether it forces its colors, and whether the browser darkens pages.
SETTINGS = [
    ("light", "none", False),
    ("dark", "none", False),
    ("light", "active", False),
    ("dark", "active", False),
    ("light", "none", True),
    ("dark", "none", True),
]


def channels(color):
    if color.startswith("#"):
        return list(bytes.fromhex(color[1:7]))
    return [int(part) for part in color.removeprefix("rgb(").removesuffix(")").split(",")]


def recolored(tab, selector, given="it.getAttribute('fill') ?? it.style.backgroundColor"):
    pairs = zip(tab.each(selector, given), tab.pixels(tab.centers(selector)))
    wrong = [(color, seen) for color, seen in pairs if channels(color) != channels(seen)]
    if wrong:
        yield f"{len(wrong)} of `{selector}` recolored, as {wrong[0][0]} to {wrong[0][1]}"


def faults_on_bench(tab):
    # One pane is chosen, and another is under the pointer.
    tab.click("#slot-0")
    tab.mouse("mouseMoved", "#slot-1")
    yield from recolored(tab, ".slot", given="it.querySelector('rect').getAttribute('fill')")

    first, *rest = tab.each(".socket.vacant", "'#' + it.id")
    tab.mouse("mousePressed", "#slot-0")
    tab.mouse("mouseMoved", first)
    yield from recolored(tab, ".carried")
    tab.mouse("mouseReleased", first)

    for gap in rest:
        tab.click(".slot:has(rect)")
        tab.click(gap)
    tab.click(first)
    tab.mouse("mouseMoved", rest[0])
    tab.each(".rivet", "it.style.display = 'none'")  # A rivet covers the middle of its anchor.
    yield from recolored(tab, ".socket")


def faults_in_results(tab):
    tab.click(".actions .primary")
    yield from recolored(tab, ".mistakes li:nth-child(-n + 15) .wanted")

    tab.click("[role=tab][aria-selected=false]")
    tab.each(".mixed-hue, .mixed-lightness", "it.style.display = 'none'")
    yield from recolored(tab, "#band-bold .cell")
    yield from recolored(tab, ".legend li:first-child i", given="'#5abfad'")

    # The names of the hues have to stand out from the page, which shows at the map's corner.
    box = tab.each(".wheel", "it.getBoundingClientRect().toJSON()")[0]
    tab.each(".family", "it.textContent = '█'")
    ink, paper = tab.pixels([tab.centers(".family")[0], (box["x"] + 1, box["y"] + 1)])
    if abs(channels(ink)[1] - channels(paper)[1]) < 128:
        yield f"the map's names are {ink} on {paper}"

    tab.each(".mixups", "it.scrollIntoView()")
    yield from recolored(tab, ".mixups i")

    tab.each("table", "it.scrollIntoView()")
    yield from recolored(tab, ".swatch")


faults = []
for theme, forced, is_darkened in SETTINGS:
    with open_site() as tab:
        tab.call("Emulation.setAutoDarkModeOverride", enabled=is_darkened)
        tab.call("Emulation.setEmulatedMedia", features=[
            {"name": "prefers-color-scheme", "value": theme},
            {"name": "forced-colors", "value": forced},
        ])
        for fault in [*faults_on_bench(tab), *faults_in_results(tab)]:
            faults.append(f"{theme}, forced colors {forced}, darkened {is_darkened}: {fault}")

raise SystemExit("\n".join(faults) or None)
