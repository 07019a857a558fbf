#!/usr/bin/env python3
"""Checks that whatever shows a shade beside the roof has the color that the shade has on it.

It also checks that the almanac's marker for today is drawn over none of the almanac's digits.

A page test can read only a canvas's pixels, so this takes screenshots and reads those.
"""
import json
import re
import subprocess
import sys

from pictures import read_png

ACORN = "....#.... ..#####.. .#######. .#######. ..ooooo.. ..ooooo.. ...ooo... ....o...."
SHADES = {"o": "bright", "#": "brown", ".": "green"}

# On the roof a shade drifts as it ripens, so a swatch may be this far off in red, green or blue.
# Any two shades are over twice as far apart.
DRIFT = 32


def evaluate(*steps):
    """Takes the steps in a new tab, and returns the last one's value, as it's printed."""
    line = "; ".join(["tab = open_page()", "tab.resize(1280, 800)", *steps])
    command = ["stet", "eval", "site/src/app.stet", "--json", "--for", "5m", line]
    report = subprocess.run(command, stdout=subprocess.PIPE, text=True).stdout
    ran = json.loads(report)["lines"][0]
    assert ran["outcome"] == "ran" and ran["cases"][0]["results"], report
    return ran["cases"][0]["results"][-1]


def records_in(text):
    """Returns the numbers of each record, such as a color or a box."""
    records = re.findall(r"\{.*?\}", text)
    return [[round(float(n)) for n in re.findall(r"-?[\d.]+", record)] for record in records]


def roof_colors():
    """Reads a panel of each shade from the canvas, which opens on the finished acorn."""
    colors = evaluate(
        "wait(400ms)",
        'canvas = css("canvas")',
        "[49, 24, 71].map(panel => helpers.spot(tab.bounding_box(canvas), acorn_grid, panel, 0.88, 0.9))"
        ".map(((x, y)) => tab.color_at(canvas, x, y))",
    )
    return dict(zip(["bright", "brown", "green"], records_in(colors), strict=True))


def check(screen, steps, parts):
    """`parts` has each selector's shades, in the page's order. Returns what's wrong with them."""
    boxes = evaluate(
        *steps,
        "wait(1s)",
        f'tab.screenshot("colors-{screen}")',
        f"{json.dumps(list(parts))}.map(part => tab.bounding_boxes(css(part)))",
    )
    picture = read_png(f"tmp/screenshots/colors-{screen}.png")
    faults = []
    for (selector, shades), found in zip(parts.items(), boxes.split("], ["), strict=True):
        seen = [shade_in(picture, *box) for box in records_in(found)]
        if seen != shades:
            faults.append(f"{screen}: {selector} should be {shades}, but is {seen}")
    return faults


def shade_in(picture, x, y, width, height):
    """The shade of the box's commonest color, which isn't that of any writing in it."""
    pixels = [pixel for row in picture[y : y + height] for pixel in row[x : x + width]]
    color = max(set(pixels), key=pixels.count)
    matches = [
        shade
        for shade, on_roof in ROOF.items()
        if all(abs(a - b) <= DRIFT for a, b in zip(color, on_roof))
    ]
    return matches[0] if len(matches) == 1 else color


def check_marker():
    """On the heart, the marker is clear of the digits in year 0, and crosses "0–51" in year 21."""
    boxes = evaluate(
        'tab.click("The Heart")',
        "begin_paused(tab)",
        "wait(1s)",
        'tab.screenshot("marker-0")',
        "take_steps(tab, 51)",
        "wait(1s)",
        'tab.screenshot("marker-21")',
        'tab.bounding_boxes(css(".almanac li:last-child .timeline :is(.green span, i)"))',
    )
    (x, y, width, height), (marker_x, marker_y, _, _) = records_in(boxes)
    assert x <= marker_x + 1 < x + width
    before, after = (read_png(f"tmp/screenshots/marker-{year}.png") for year in (0, 21))
    faults = []
    if any(before[row][x : x + width] != after[row][x : x + width] for row in range(y, y + height)):
        faults.append("the marker for today is drawn over the almanac's digits")
    if after[marker_y + 1][marker_x] != (255, 255, 255):
        faults.append("the marker for today can't be seen")
    return faults


ROOF = roof_colors()
acorn = [SHADES[mark] for mark in ACORN.replace(" ", "")]
almanac = {
    ".almanac li:first-child .timeline div": ["brown", "bright"],
    ".almanac li:last-child .timeline div": ["green", "brown", "bright"],
}
faults = [
    *check(
        "letter",
        [],
        {"#design-acorn rect": acorn, ".primer b": ["bright", "brown", "green"], **almanac},
    ),
    *check(
        "work",
        ["begin_paused(tab)"],
        {"#wanted rect": acorn, "#forecast rect": ["green"] * 72, **almanac},
    ),
    *check(
        "studio",
        [
            'tab.click("Draw your own")',
            'expect tab.texts(css(".brushes button")) == ["bright", "brown", "green"]',
        ],
        {".brushes span": ["bright", "brown", "green"]},
    ),
    *check_marker(),
]
sys.exit("\n".join(faults) or None)
