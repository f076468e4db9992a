#!/usr/bin/env python3
"""Play has the whole game in view, however the page was zoomed by a pinch, and never zooms it."""
import math

from chromium import open_tab

PAUSE, MUTE, GRIP, HOP = (f"[aria-label={name}]" for name in ["Pause", "Mute", "Grip", "Hop"])
PARTS = [".scene", "#daylight", PAUSE, MUTE, GRIP, HOP]

# While `hurry` is set, each frame is a tenth of a second after the last.
HURRY = """{
    const request = requestAnimationFrame
    let ahead = 0
    window.requestAnimationFrame = f => request(now => f(now + (ahead += window.hurry ? 100 : 0)))
}"""


def expect_whole_game(tab, usual_boxes):
    tab.wait_until("document.querySelector('#daylight') && !document.querySelector('dialog')")
    tab.wait_frames(3)
    for part, usual in usual_boxes.items():
        assert math.dist(tab.box_of(part), usual) < 2, f"{part} isn't where it belongs"
    left, top, right, bottom = tab.box_of(".advice")
    assert 0 <= left < right <= 390 and 0 <= top <= bottom <= 800, "the advice is out of view"


def expect_true_aim(tab):
    """A finger below the bird and to its left steers it just that way."""
    tab.wait_frames(60)
    bird = "document.querySelector('.oxpecker').transform.baseVal[0].matrix"
    x, y = tab.ask(f"[{bird}.e, {bird}.f]")
    left, _, right, bottom = tab.box_of(".oxpecker")
    tab.finger(((left + right) / 2 - 150, bottom + 150), True)
    tab.wait_until(f"{bird}.f > {y} + 30")
    assert tab.ask(f"{bird}.e") < x - 15, "the finger doesn't steer where it points"
    tab.finger(None, False)


def expect_no_zoom(tab):
    zoom = tab.zoom()
    tab.spread((195, 400), 40, 130)
    for first, second in [(MUTE, PAUSE), (GRIP, HOP)]:
        (x, y), (other_x, _) = tab.middle_of(first), tab.middle_of(second)
        tab.spread(((x + other_x) / 2, y), (other_x - x) / 2, 150)
    assert tab.zoom() == zoom, "two fingers zoomed during play"


def tap_pause(tab):
    tab.finger(tab.middle_of(PAUSE), True)
    tab.finger(None, False)
    tab.wait_for("dialog[open]")


def enlarge(tab, selector):
    """Pinches all the way out, which has to work from anywhere, and then in on an element."""
    for _ in range(3):
        tab.spread((195, 70), 170, 40)
    assert tab.zoom() < 1.01, "a pinch doesn't zoom back out"
    tab.spread(tab.middle_of(selector), 40, 130)
    assert tab.zoom() > 1.2, f"{selector} can't be enlarged"


def play_after_each_pinch(tab, is_phone):
    tab.call("Emulation.setTouchEmulationEnabled", enabled=True, maxTouchPoints=5)
    tab.call("Page.enable")
    tab.call("Page.addScriptToEvaluateOnNewDocument", source=HURRY)
    tab.resize(390, 800, is_phone)
    tab.visit("/")
    tab.click(".choices button")
    tab.wait_for("#daylight")
    usual_boxes = {part: tab.box_of(part) for part in PARTS}
    expect_no_zoom(tab)

    def leave_by(button):
        print(f"Going on by {button}, on {'a phone' if is_phone else 'a laptop'}", flush=True)
        tab.click(button)
        expect_whole_game(tab, usual_boxes)
        expect_true_aim(tab)
        expect_no_zoom(tab)
        expect_whole_game(tab, usual_boxes)
        tap_pause(tab)

    tap_pause(tab)
    tab.click("dialog footer button")
    tab.wait_for("h1")
    enlarge(tab, "h1")
    leave_by(".choices button")
    for button in ["dialog .primary", "dialog footer button:nth-child(2)"]:
        enlarge(tab, "dialog dl")
        leave_by(button)

    tab.click("dialog .primary")
    tab.ask("window.hurry = true")
    tab.wait_until("document.querySelector('.sunset')", seconds=120)
    tab.ask("window.hurry = false")
    tab.wait_frames(40)
    enlarge(tab, ".spots")
    leave_by(".sunset .primary")


for is_phone in [True, False]:
    with open_tab() as tab:
        play_after_each_pinch(tab, is_phone)
