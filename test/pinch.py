#!/usr/bin/env python3
"""Play has the whole game in view, however the page was zoomed by a pinch, and never zooms it."""
import math

from chromium import open_tab

PAUSE, MUTE, GRIP, HOP = (f"[aria-label={name}]" for name in ["Pause", "Mute", "Grip", "Hop"])
KEEP_GOING, START_OVER = "dialog .primary", "dialog footer button:nth-child(2)"


def expect_whole_game(tab, usual_boxes):
    tab.wait_until("document.querySelector('#daylight') && !document.querySelector('dialog')")
    tab.wait_frames(3)
    for part, usual in usual_boxes.items():
        assert math.dist(tab.box_of(part), usual) < 2, f"{part} is at {tab.box_of(part)}, not {usual}"
    for part in ["#daylight", ".advice"]:
        left, top, right, bottom = tab.box_of(part)
        assert 0 <= left < right <= 390 and 0 <= top <= bottom <= 800, f"{part} is out of view"


def expect_true_aim(tab):
    """On a fresh day, a finger below the bird and to its right steers it just that way."""
    tab.click(START_OVER)
    tab.wait_frames(40)
    bird = "document.querySelector('.oxpecker').transform.baseVal[0].matrix"
    x, y = tab.ask(f"[{bird}.e, {bird}.f]")
    left, _, right, bottom = tab.box_of(".oxpecker")
    tab.finger(((left + right) / 2 + 150, bottom + 150), True)
    tab.wait_until(f"{bird}.f > {y} + 30")
    assert tab.ask(f"{bird}.e") > x + 15, "the finger doesn't steer where it points"
    tab.finger(None, False)


def expect_no_zoom(tab):
    zoom = tab.zoom()
    tab.spread((195, 400), 40, 130)
    for first, second in [(MUTE, PAUSE), (GRIP, HOP)]:
        (x, y), (other_x, _) = tab.middle_of(first), tab.middle_of(second)
        tab.spread(((x + other_x) / 2, y), (other_x - x) / 2, 150)
    assert tab.zoom() == zoom, "two fingers zoomed during play"


def tap_pause(tab):
    tab.finger(tab.middle_of(PAUSE), True)
    tab.finger(None, False)
    tab.wait_for("dialog[open]")


def zoom_out(tab, point):
    for _ in range(5):
        if tab.zoom() < 1.01:
            return
        tab.spread(point, 130, 40)
    raise AssertionError("a pinch doesn't zoom back out")


def enlarge(tab, selector):
    zoom_out(tab, (195, 70))
    tab.spread(tab.middle_of(selector), 40, 130)
    assert tab.zoom() > 1.2, f"{selector} can't be enlarged"


def go_on_by(tab, button, usual_boxes):
    print(f"Going on by {button}", flush=True)
    tab.click(button)
    expect_whole_game(tab, usual_boxes)
    expect_no_zoom(tab)
    expect_whole_game(tab, usual_boxes)
    tap_pause(tab)


def pinch_title(tab, is_phone):
    """Plays a day that isn't zoomed and one that is. It returns where things are in the first."""
    tab.call("Emulation.setTouchEmulationEnabled", enabled=True, maxTouchPoints=5)
    tab.allow_hurry()
    tab.resize(390, 800, is_phone)
    tab.begin_day()
    usual_boxes = {part: tab.box_of(part) for part in [".scene", PAUSE, MUTE, GRIP, HOP]}
    expect_no_zoom(tab)
    tap_pause(tab)

    tab.click("dialog footer button")
    tab.wait_for("h1")
    enlarge(tab, "h1")
    go_on_by(tab, ".choices button", usual_boxes)
    expect_true_aim(tab)
    tap_pause(tab)
    return usual_boxes


# A laptop's browser ignores what a page says about zoom in its <meta>.
with open_tab() as tab:
    pinch_title(tab, is_phone=False)

with open_tab() as tab:
    usual_boxes = pinch_title(tab, is_phone=True)
    for button in [KEEP_GOING, START_OVER]:
        enlarge(tab, "dialog dl")
        go_on_by(tab, button, usual_boxes)

    tab.click(KEEP_GOING)
    tab.ask("window.hurry = true")
    tab.wait_until("document.querySelector('.sunset')", seconds=120)
    tab.ask("window.hurry = false")
    tab.wait_frames(40)

    # The map has a zoom of its own, which mustn't keep the page from zooming out.
    enlarge(tab, ".spots")
    _, top, _, bottom = tab.box_of(".chart")
    zoom_out(tab, (195, (max(top, 0) + bottom) / 2))
    enlarge(tab, ".spots")
    go_on_by(tab, ".sunset .primary", usual_boxes)
