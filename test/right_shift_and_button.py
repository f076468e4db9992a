#!/usr/bin/env python3
"""The right Shift grips, even through a pause, and the mouse's right button doesn't steer. A page
test can hold neither."""
from chromium import open_tab

GRIPPING, SCRAMBLING = ".oxpecker.gripping", ".oxpecker.scrambling"
SKY = (1200, 150)
BIRD_X = "document.querySelector('.oxpecker').transform.baseVal[0].matrix.e"


def press_p(tab):
    tab.key("KeyP", True)
    tab.key("KeyP", False)


def expect_only_left_button_steers(tab):
    start = tab.ask(BIRD_X)
    tab.mouse(SKY, True, button="right")
    tab.wait_frames(30)
    assert tab.ask(BIRD_X) == start and not tab.has(SCRAMBLING), "the right button steers"
    tab.mouse(SKY, False, button="right")

    tab.mouse(SKY, True)
    tab.wait_until(f"{BIRD_X} > {start} + 10")
    tab.mouse(SKY, False)


def expect_right_shift_to_outlast_pause(tab):
    tab.key("ShiftRight", True)
    tab.key("KeyC", True)
    press_p(tab)
    tab.wait_for("dialog[open]")
    tab.key("KeyC", False)
    press_p(tab)
    tab.wait_frames(5)
    assert tab.has(GRIPPING) and not tab.has("dialog"), "the right Shift doesn't grip"

    tab.key("ShiftRight", False)
    tab.wait_frames(5)
    assert not tab.has(GRIPPING), "the right Shift is stuck down"


with open_tab() as tab:
    tab.resize(1280, 720)
    for expect in [expect_only_left_button_steers, expect_right_shift_to_outlast_pause]:
        tab.begin_day()
        expect(tab)
