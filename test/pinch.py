#!/usr/bin/env python3
"""Play begins with the whole game in view, however the page has been zoomed by a pinch."""
from chromium import open_tab

PARTS = ["#daylight", ".advice", "[aria-label=Mute]", "[aria-label=Pause]", "[aria-label=Grip]",
         "[aria-label=Hop]"]


def expect_whole_game(tab):
    tab.wait_until("document.querySelector('#daylight') && !document.querySelector('dialog')")
    tab.wait_frames(3)
    for part in PARTS:
        left, top, right, bottom = tab.box_of(part)
        assert 0 <= left < right <= 390 and 0 <= top <= bottom <= 800, f"{part} is out of view"


def enlarge(tab, selector):
    before = tab.zoom()
    tab.spread(tab.middle_of(selector), 40, 130)
    assert tab.zoom() > before * 1.2, f"{selector} can't be enlarged"


with open_tab() as tab:
    tab.call("Emulation.setTouchEmulationEnabled", enabled=True, maxTouchPoints=5)
    tab.resize(390, 800, is_phone=True)
    tab.visit("/")
    tab.wait_for("h1")
    enlarge(tab, "h1")
    tab.click(".choices button")
    expect_whole_game(tab)
