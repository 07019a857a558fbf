#!/usr/bin/env python3
"""Checks that the middle mouse button does nothing, in each place where the left one acts.

A page test has no middle button, so this drives Chromium itself.
"""
from chromium import open_tab
from playing import ACORN_GRID, UMBRELLA_GRID, play, spot, steps


def check_buttons(tab, click, selector, before, after):
    for button, wanted in [("middle", before), ("left", after)]:
        click(button)
        seen = tab.texts(selector)[0]
        assert seen == wanted, f"the {button} button should leave {wanted!r}, but left {seen!r}"


def on_panel(tab, grid, row, column):
    return lambda button: tab.click_at(spot(tab, grid, row, column), button)


with open_tab(1280, 800) as tab:
    tab.click("The Umbrella")
    check_buttons(
        tab,
        on_panel(tab, UMBRELLA_GRID, 1, 5),
        ".chosen span",
        "Row 3, column 9: Gutter, no baffle",
        "Row 1, column 5: Gutter, no baffle",
    )

    tab.click("Draw your own")
    check_buttons(
        tab,
        on_panel(tab, ACORN_GRID, 1, 5),
        ".terms",
        "3 laps of the roof · 0 sheets",
        "3 laps of the roof · 1 sheet",
    )

with open_tab(1280, 800) as tab:
    sheets = ".figures > :last-child dd"
    play(tab, steps(12), begins=True)
    check_buttons(tab, on_panel(tab, ACORN_GRID, 4, 4), sheets, "39", "38")

    tab.click("Start over")
    tab.click("Abandon")
    tab.wait_until("document.body.innerText.includes('This panel is due.')")
    check_buttons(tab, lambda button: tab.click("Replace panel", button), sheets, "39", "38")
