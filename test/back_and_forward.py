#!/usr/bin/env python3
"""Going Back and then Forward pauses the day, and lets go of whatever was held."""
import itertools
import time

from chromium import open_tab

GRIPPING, SCRAMBLING = ".oxpecker.gripping", ".oxpecker.scrambling"
SKY = (200, 150)
DAYLIGHT = "document.querySelector('#daylight').textContent"


def come_from_another_page(tab):
    tab.visit("/licenses.txt")
    tab.begin_day()
    tab.ask(f"addEventListener('pagehide', () => window.daylightOnLeaving = {DAYLIGHT})")


def go_back(tab):
    tab.ask("history.back()")
    tab.wait_until("location.pathname == '/licenses.txt'")


def go_forward(tab):
    tab.ask("history.forward()")
    tab.wait_for(".scene")
    assert tab.ask("window.daylightOnLeaving"), "the page was loaded afresh, so this tests nothing"
    tab.wait_frames(3)
    assert tab.has("dialog[open]"), "the menu isn't open"


def expect_free_bird(tab):
    tab.click("dialog .primary")
    tab.wait_frames(5)
    assert not tab.has(f"dialog, {GRIPPING}, {SCRAMBLING}"), "something is stuck down"
    tab.key("ArrowRight", True)
    tab.wait_for(SCRAMBLING)
    tab.key("ArrowRight", False)


def leave_with(tab, hold, activity, is_from_menu):
    come_from_another_page(tab)
    hold(True)
    tab.wait_for(activity)
    if is_from_menu:
        tab.click("[aria-label=Pause]")
        tab.wait_for("dialog[open]")

    go_back(tab)
    hold(False)
    go_forward(tab)
    time.sleep(1.1)
    assert tab.ask(DAYLIGHT) == tab.ask("window.daylightOnLeaving"), "the clock ran on"
    expect_free_bird(tab)


with open_tab() as tab:
    tab.resize(1280, 720)
    come_from_another_page(tab)
    grip = tab.middle_of("[aria-label=Grip]")
    holds = [
        ("nothing", lambda is_down: None, ".oxpecker"),
        ("C", lambda is_down: tab.key("KeyC", is_down), GRIPPING),
        ("Shift", lambda is_down: tab.key("ShiftLeft", is_down), GRIPPING),
        ("an arrow", lambda is_down: tab.key("ArrowLeft", is_down), SCRAMBLING),
        ("the mouse on the picture", lambda is_down: tab.mouse(SKY, is_down), SCRAMBLING),
        ("the mouse on Grip", lambda is_down: tab.mouse(grip, is_down), GRIPPING),
        ("a finger on the picture", lambda is_down: tab.finger(SKY, is_down), SCRAMBLING),
        ("a finger on Grip", lambda is_down: tab.finger(grip, is_down), GRIPPING),
    ]
    for (name, hold, activity), is_from_menu in itertools.product(holds, [False, True]):
        print(f"Holding {name}, in {'the menu' if is_from_menu else 'play'}", flush=True)
        leave_with(tab, hold, activity, is_from_menu)
