#!/usr/bin/env python3
"""Checks that glass reaches the screen in the color that the page gave it."""
from support.chromium import open_site

with open_site() as tab:
    tab.call("Emulation.setAutoDarkModeOverride", enabled=True)
    fills = tab.each(".slot rect", "it.getAttribute('fill').slice(0, 7)")
    seen = [tab.pixel(*at) for at in tab.centers(".slot rect")]
    wrong = [(fill, color) for fill, color in zip(fills, seen) if fill != color]
    assert not wrong, f"{len(wrong)} panes are recolored: {wrong}"
