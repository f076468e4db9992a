#!/usr/bin/env python3
"""Going Back and then Forward pauses the day, and lets go of whatever was held."""
import time

from chromium import open_tab

GRIPPING, SCRAMBLING = ".oxpecker.gripping", ".oxpecker.scrambling"


def begin_day(tab):
    tab.visit("/licenses.txt")
    tab.visit("/")
    tab.click(".choices button")
    tab.wait_for("#daylight")
    tab.ask("window.isKept = true")


def go_back(tab):
    tab.ask("history.back()")
    tab.wait_until("location.pathname == '/licenses.txt'")


def go_forward(tab):
    tab.ask("history.forward()")
    tab.wait_for(".scene")
    assert tab.ask("window.isKept"), "the page was loaded afresh, so this tests nothing"
    tab.wait_frames(3)
    assert tab.has("dialog[open]"), "the menu isn't open"


def daylight(tab):
    return int(tab.ask("document.querySelector('#daylight').textContent").split()[0])


def expect_free_bird(tab):
    tab.click("dialog .primary")
    tab.wait_frames(5)
    assert not tab.has(f"dialog, {GRIPPING}, {SCRAMBLING}"), "something is stuck down"
    tab.key("ArrowRight", True)
    tab.wait_for(SCRAMBLING)
    tab.key("ArrowRight", False)


def leave_with_key(tab, key, activity):
    begin_day(tab)
    tab.key(key, True)
    tab.wait_for(activity)
    go_back(tab)
    tab.key(key, False)
    go_forward(tab)
    left = daylight(tab)
    time.sleep(1.1)
    assert daylight(tab) == left
    expect_free_bird(tab)


with open_tab() as tab:
    tab.resize(1280, 720)
    leave_with_key(tab, "c", GRIPPING)
    leave_with_key(tab, "ArrowLeft", SCRAMBLING)
