#!/usr/bin/env python3
"""Checks that the page tells the same story with forced colors, dark or light, as without.

A page test can't force colors, so this drives Chromium itself, and reads screenshots.
"""
import json

from chromium import open_tab
from pictures import commonest_color, differ
from playing import play, steps

SHADES = {(247, 162, 98): "bright", (116, 68, 44): "brown", (95, 169, 144): "green"}

# The steps at which the acorn's panels are due, as in site/src/helpers.tests.
ACORN_RUNS = [
    (12, 12), (21, 23), (27, 29), (41, 42), (99, 100), (110, 113), (116, 120),
    (206, 210), (215, 219), (225, 227), (235, 235),
]

# Colors that are this far apart stand out from each other.
PLAINLY = 100


def expect(what, seen, wanted):
    assert seen == wanted, f"{what} should be {wanted}, but is {seen}"


def perfect_acorn():
    is_due = [any(first <= step <= last for first, last in ACORN_RUNS) for step in range(240)]
    return [key for step in range(240) for key in [" "] * is_due[step] + steps(1)]


def shades(tab, selector):
    return [SHADES.get(commonest_color(picture)) for picture in tab.pictures(selector)]


def solid_stars(tab, selector):
    """Counts, in each group of three, the stars whose middles stand out from their corners."""
    stars = tab.pictures(f"{selector} .stars > :nth-child(-n + 3) svg")
    is_solid = [differ(star[len(star) // 2][len(star[0]) // 2], star[0][0], PLAINLY) for star in stars]
    return [sum(is_solid[first : first + 3]) for first in range(0, len(stars), 3)]


def rows_picked_out(tab):
    """A row is picked out if its left end is unlike the page beside it."""
    middles = [row[len(row) // 2] for row in tab.pictures(".almanac li", margin=4)]
    return [any(differ(pixel, line[0], by=30) for pixel in line[1:8]) for line in middles]


def check_marker(tab):
    """It has to stand out above each row and in it, wherever it isn't behind the digits."""
    for marker in tab.pictures(".timeline i", margin=3):
        for line in [marker[4], marker[len(marker) // 2]]:
            is_seen = any(differ(pixel, line[0], PLAINLY) for pixel in line)
            expect("the marker's being seen", is_seen, True)


def check_screen(tab, screen):
    """Whatever is marked with a shade has its color, and every icon stands out from its ground."""
    shaded = ":is(.bright, .brown, .green):not(rect)"
    names = tab.evaluate(f"[...document.querySelectorAll({shaded!r})].map(part => part.className)")
    if names:
        expect(f"the shades {screen}", shades(tab, shaded), names)

    icons = tab.pictures("svg:not(.miniature, .stars *, :disabled *)")
    faint = [not any(differ(pixel, icon[0][0], by=120) for pixel in sum(icon, [])) for icon in icons]
    expect(f"the count of faint icons {screen}", sum(faint), 0)


def check_every_verdict(tab):
    designs = ["acorn", "heart", "herring", "ship", "fox"]
    verdicts = dict(zip(designs, ["masterly", "perfect", "fine", "fair", "muddled"]))
    tab.evaluate(
        f"""localStorage["copper.verdicts"] = {json.dumps(verdicts)!r};
        dispatchEvent(
            new StorageEvent("storage", {{ key: "copper.verdicts", storageArea: localStorage }}))"""
    )
    tab.settle()
    expect("the stars for each verdict", solid_stars(tab, "nav"), [3, 3, 2, 1, 0, 0, 0, 0, 0])


def check_century(tab):
    check_screen(tab, "beside the letter")
    play(tab, [], begins=True)
    digits = tab.pictures(".timeline span")
    play(tab, steps(33))
    expect("the digits' being clear in year 14", tab.pictures(".timeline span") == digits, True)
    play(tab, steps(27))
    expect("the year", tab.texts(".figures dd")[0], "25")
    expect("the almanac", shades(tab, ".timeline div"), ["brown", "bright", "green", "brown", "bright"])
    expect("the row picked out", rows_picked_out(tab), [False, True])
    check_marker(tab)
    check_screen(tab, "at work")
    play(tab, steps(180))
    expect("the stars for no press", solid_stars(tab, ".letter"), [0])

    tab.click("Try this roof again")
    play(tab, perfect_acorn(), begins=True)
    expect("the stars for a perfect roof", solid_stars(tab, ".letter"), [3])
    expect("the header's stars", solid_stars(tab, "nav"), [3] + [0] * 8)
    check_screen(tab, "after a century")


def check_studio(tab):
    tab.click("Draw your own")
    for chosen in ["bright", "brown", "green"]:
        tab.click(chosen)
        expect("the brushes", shades(tab, ".brushes span"), ["bright", "brown", "green"])
        tops = [brush[1][len(brush[0]) // 2] for brush in tab.pictures(".brushes button", margin=3)]
        ringed = [shade for shade, top in zip(SHADES.values(), tops) if tops.count(top) == 1]
        expect("the brush with a ring", ringed, [chosen])
        expect("the ring's being plain", any(differ(top, tops[0], PLAINLY) for top in tops), True)
    check_screen(tab, "in the studio")


def check_theme(theme):
    with open_tab(1280, 800) as tab:
        if theme != "usual":
            media = {"forced-colors": "active", "prefers-color-scheme": theme}
            features = [{"name": name, "value": value} for name, value in media.items()]
            tab.call("Emulation.setEmulatedMedia", features=features)
        check_century(tab)
        check_studio(tab)
        check_every_verdict(tab)


for name in ["usual", "dark", "light"]:
    print(f"In the {name} theme:")
    check_theme(name)
