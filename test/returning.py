#!/usr/bin/env python3
# Coming back to the tab starts no forecast, unless the pointer is on a wind.
import random

from chromium import Tab, button, css, open_browser


def leave_and_return():
    other.call("Page.bringToFront")
    tab.wait_for("!document.hasFocus()")
    tab.call("Page.bringToFront")
    tab.wait_for("document.hasFocus()")
    tab.settle()


def foreseen():
    winds = tab.texts(".aimed strong")
    assert len(tab.texts("#prediction")) == len(winds)
    return " ".join(winds)


def tap(element):
    box = tab.box(element)
    finger = {"x": box["x"] + 9, "y": box["y"] + 9}
    tab.call("Input.dispatchTouchEvent", type="touchStart", touchPoints=[finger])
    tab.call("Input.dispatchTouchEvent", type="touchEnd", touchPoints=[])
    tab.settle()


# The page never hears this button come up, as when that happens in another tab.
def press_on_desert():
    at = tab.hover(css("canvas"))
    tab.call("Input.dispatchMouseEvent", type="mousePressed", button="left", clickCount=1, **at)


steps = {
    "click north": lambda: tab.click(button("Blow north")),
    "click east": lambda: tab.click(button("Blow east")),
    "tap west": lambda: tap(button("Blow west")),
    "point at south": lambda: tab.hover(button("Blow south")),
    "point away": lambda: tab.hover(css("h1")),
    "click away": lambda: tab.click(css("h2")),
    "tab": lambda: tab.press("Tab", 9),
    "shift+tab": lambda: tab.press("Tab", 9, shift=True),
    "shift+left": lambda: tab.press("ArrowLeft", 37, shift=True),
    "hint": lambda: tab.press("h", 72),
    "escape": lambda: tab.press("Escape", 27),
    "press on the desert": press_on_desert,
}


def take_step(name):
    if tab.texts("#used") == ["2 · par 3"]:
        tab.press("r", 82)
    steps[name]()
    focused = " ".join(tab.texts(".winds :focus strong"))
    if name.endswith("tab") and focused:
        assert foreseen() == focused, f"Tab reached {focused}, which isn't foreseen"


def expect_none_started(done, pointed):
    before = foreseen()
    leave_and_return()
    assert foreseen() in ["", before, pointed], f"{foreseen()} is foreseen after {done}"
    if before == pointed:
        assert foreseen() == pointed, f"{pointed} is no longer foreseen after {done}"
    if done[-1] == "press on the desert":
        box = tab.box(css("canvas"))
        tab.call("Input.dispatchMouseEvent", type="mouseMoved", x=box["x"] + 9, y=box["y"] + 9)
        tab.settle()
        assert foreseen() == "", f"{foreseen()} is foreseen by a drag that's over"


with open_browser() as browser:
    other, tab = Tab(browser), Tab(browser)
    tab.resize(400, 700)
    tab.set_media({"prefers-reduced-motion": "reduce"})

    tab.click(button("Blow east"))
    tab.hover(css("h1"))
    leave_and_return()
    assert foreseen() == "", f"{foreseen()} is foreseen"
    assert tab.texts("#water, #stages, #used") == ["5 of 6", "0 of 3", "1 · par 3"]
    tab.press("Tab", 9)
    assert foreseen() == "south"

    # Tab foresees even the wind that last had the focus.
    for name in ["click north", "click away", "tab"]:
        take_step(name)
    assert foreseen() == "north"

    rng, pointed = random.Random(1), ""
    for _ in range(80):
        done = rng.choices(list(steps), k=rng.randint(1, 3))
        for name in done:
            take_step(name)
            if name.startswith(("click", "point", "press")):
                pointed = name.split()[-1] if name.endswith(("north", "east", "south")) else ""
        expect_none_started(done, pointed)
