"""Plays the game in a tab from chromium.py, as site/src/helpers.tests does in a page test."""
import json

ACORN_GRID, UMBRELLA_GRID = (9, 8), (11, 8)


def play(tab, keys, begins=False):
    """Sends the keys all at once, so that a century can be paused before its first frame."""
    tab.evaluate(
        f"""if ({json.dumps(begins)}) document.querySelector("aside .primary").click();
        for (const key of {json.dumps(["p"] * begins + keys)})
            document.querySelector("main")
                .dispatchEvent(new KeyboardEvent("keydown", {{ key, bubbles: true }}))"""
    )
    tab.settle()


def steps(count):
    return ["ArrowRight"] * count


def spot(tab, grid, row, column, across=0.5, down=0.5):
    """Where a point of a panel is in the window. Rows and columns are counted from 1."""
    canvas = tab.evaluate("document.querySelector('canvas').getBoundingClientRect().toJSON()")
    columns, rows = grid
    scale = min(canvas["width"] / 760, canvas["height"] / 720)
    x = ((column - 1 + across) / columns - 0.5) * min(432 / rows * columns, 650)
    y = 190 + (row - 1 + down) / rows * 384
    middle = canvas["x"] + canvas["width"] / 2
    return {"x": middle + x * scale, "y": canvas["bottom"] - (720 - y) * scale}
