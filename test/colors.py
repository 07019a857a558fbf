#!/usr/bin/env python3
"""Checks that whatever shows a shade beside the roof has the color that the shade has on it.

It also checks that the almanac's marker for today is drawn over none of the almanac's digits.

A page test can read only a canvas's pixels, so this drives Chromium itself, and reads screenshots.
"""
from chromium import open_tab
from pictures import commonest_color, differ
from playing import ACORN_GRID, play, spot, steps

ACORN = "....#.... ..#####.. .#######. .#######. ..ooooo.. ..ooooo.. ...ooo... ....o...."
SHADES = {"o": "bright", "#": "brown", ".": "green"}

# On the roof a shade drifts as it ripens, so a swatch may be this far off in red, green or blue.
# Any two shades are over twice as far apart.
DRIFT = 32


def roof_colors(tab):
    """Reads a panel of each shade from the canvas, which is held on the finished acorn."""
    tab.click("Anniversary")
    panels = {"bright": (6, 5), "brown": (3, 7), "green": (8, 9)}
    return {
        shade: tab.canvas_color(spot(tab, ACORN_GRID, row, column, 0.88, 0.9))
        for shade, (row, column) in panels.items()
    }


def shade_of(picture, roof):
    """The one shade on the roof that the picture is like, or else the picture's color."""
    color = commonest_color(picture)
    matches = [shade for shade, on_roof in roof.items() if not differ(color, on_roof, DRIFT)]
    return matches[0] if len(matches) == 1 else color


def check_shades(tab, roof, parts):
    """`parts` has each selector's shades, in the page's order."""
    for selector, shades in parts.items():
        seen = [shade_of(picture, roof) for picture in tab.pictures(selector)]
        assert seen == shades, f"{selector} should be {shades}, but is {seen}"


def check_swatches(tab):
    roof = roof_colors(tab)
    acorn = [SHADES[mark] for mark in ACORN.replace(" ", "")]
    each_shade = ["bright", "brown", "green"]
    almanac = {
        ".almanac li:first-child .timeline div": ["brown", "bright"],
        ".almanac li:last-child .timeline div": ["green", "brown", "bright"],
    }

    print("Beside the letter:")
    check_shades(tab, roof, {"#design-acorn rect": acorn, ".primer b": each_shade, **almanac})

    print("At work:")
    play(tab, [], begins=True)
    check_shades(tab, roof, {"#wanted rect": acorn, "#forecast rect": ["green"] * 72, **almanac})

    print("In the studio:")
    tab.click("Draw your own")
    assert tab.texts(".brushes button") == each_shade
    check_shades(tab, roof, {".brushes span": each_shade})


def check_marker(tab):
    """On the heart, the marker is clear of the digits in year 0, and crosses "0–51" in year 21."""
    digits, marker = (f".almanac li:last-child .timeline {part}" for part in [".green span", "i"])
    tab.click("The Heart")
    play(tab, [], begins=True)
    before = tab.pictures(digits)
    play(tab, steps(51))
    [(left, _, right, _)], [(marker_left, _, _, _)] = tab.boxes(digits), tab.boxes(marker)
    assert left <= marker_left + 1 < right
    assert tab.pictures(digits) == before, "the marker for today is over the almanac's digits"
    assert tab.pictures(marker)[0][1][0] == (255, 255, 255), "the marker for today can't be seen"


with open_tab(1280, 800) as tab:
    check_swatches(tab)
    check_marker(tab)
