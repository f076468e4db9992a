#!/usr/bin/env python3
"""The clock is red for the day's last ten seconds, and no sooner. A page test can't read a color."""
from chromium import open_tab

RED = "rgb(185, 40, 18)"

# Notes the clock's color beside each time that it shows.
WATCH = """{
    const time = document.querySelector('#daylight')
    window.colors = {}
    new MutationObserver(() => {
        colors[time.textContent] = getComputedStyle(time.parentElement).backgroundColor
    }).observe(time, {subtree: true, childList: true, characterData: true})
}"""

with open_tab() as tab:
    tab.allow_hurry()
    tab.resize(1280, 720)
    tab.begin_day()
    tab.key("KeyC", True)
    usual = tab.ask("getComputedStyle(document.querySelector('.pill')).backgroundColor")
    tab.ask(WATCH)
    tab.ask("window.hurry = true")
    tab.wait_until("colors['10 s']", seconds=120)
    colors = tab.ask("[colors['11 s'], colors['10 s']]")
    assert usual != RED and colors == [usual, RED], f"at 11 and 10 seconds it was {colors}"
