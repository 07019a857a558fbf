#!/usr/bin/env python3
"""Checks the notice that shows a link when the browser won't copy it.

A page test can't deny the page the clipboard, so this drives Chromium itself.
"""
from chromium import open_tab

# Says whether all of a box is in the window, with nothing over it and nothing cutting it off.
IS_IN_VIEW = """(box, owner) =>
    [box.left + 1, box.right - 1].every(x => [box.top + 1, box.bottom - 1].every(y =>
        owner.contains(document.elementFromPoint(x, y))))"""

LINK = """[...document.querySelectorAll("body *")]
    .findLast(part => part.textContent.includes("?design="))"""


def allow_clipboard(tab, setting):
    for is_raw in [False, True]:
        permission = {"name": "clipboard-write", "allowWithoutSanitization": is_raw}
        tab.call("Browser.setPermission", permission=permission, setting=setting)


def open_studio(tab, roof):
    allow_clipboard(tab, "denied")
    tab.click("Draw your own")
    tab.choose(roof)


def paint_next_panel(tab):
    tab.evaluate("document.querySelector('canvas').focus()")
    tab.press(" ", "ArrowRight")


def links_shown(tab):
    return [word for word in tab.evaluate("document.body.innerText").split() if "?design=" in word]


def check_link(tab, code):
    """There's just one link, and all of it is in view, with the button that closes it."""
    tab.wait_until(f"document.body.innerText.includes({code!r})")
    tab.settle()
    assert links_shown(tab) == [f"{tab.address}?design={code}"], links_shown(tab)
    assert tab.evaluate(
        f"""{{
            const link = {LINK}, text = new Range();
            text.selectNodeContents(link);
            [...text.getClientRects()].every(line => ({IS_IN_VIEW})(line, link.parentElement))
        }}"""
    ), "some of the link is out of view"
    assert tab.evaluate(
        f"""{{
            const button = document.querySelector("[aria-label=Dismiss]");
            ({IS_IN_VIEW})(button.getBoundingClientRect(), button.parentElement)
        }}"""
    ), "the button that closes the notice is out of view"


def check_nothing_is_covered(tab):
    covered = tab.evaluate(
        """[...document.querySelectorAll("button, select, canvas")].filter(control => {
            control.scrollIntoView({ block: "nearest" });
            const box = control.getBoundingClientRect();
            return !control.contains(
                document.elementFromPoint(box.x + box.width / 2, box.y + box.height / 2));
        }).map(control => control.ariaLabel ?? control.innerText)"""
    )
    assert covered == [], f"the notice covers {covered}"
    assert tab.evaluate("document.documentElement.scrollWidth <= document.documentElement.clientWidth")


def check_two_tries(*screen):
    with open_tab(*screen) as tab:
        open_studio(tab, "butterfly")
        for painted in [1, 2]:
            paint_next_panel(tab)
            tab.click("Copy a link")
            check_link(tab, "butterfly-" + "0" * painted + "2" * (104 - painted))
            check_nothing_is_covered(tab)
        tab.click("Dismiss")
        assert links_shown(tab) == [], "one press didn't close the notice"
        assert tab.evaluate("document.activeElement.innerText").strip() == "Copy a link"


def copy_for_real(tab):
    allow_clipboard(tab, "granted")
    tab.click("Copy a link")
    tab.wait_until("document.body.innerText.includes('Link copied.')")


def check_ways_on():
    """The link can be selected, and goes by the keyboard, or once it's no longer wanted."""
    with open_tab(390, 750) as tab:
        open_studio(tab, "owl")
        tab.click("brown")
        paint_next_panel(tab)
        for way, take in {
            "Escape": lambda: tab.press("Escape"),
            "Tab and Enter": lambda: tab.press("Tab", "Enter"),
            "leaving the studio": lambda: (tab.click("The Fox"), tab.click("Draw your own")),
            "a copy that works": lambda: copy_for_real(tab),
        }.items():
            tab.click("Copy a link")
            check_link(tab, "owl-1" + "2" * 103)
            tab.click_on(LINK)
            assert [tab.evaluate("getSelection().toString()")] == links_shown(tab)
            take()
            assert links_shown(tab) == [], f"the notice outlasts {way}"


# These have each of the page's layouts, at its narrowest.
for screen in [(320, 750, True), (568, 320, True), (667, 375, True), (1280, 800, False)]:
    print(screen)
    check_two_tries(*screen)
check_ways_on()
