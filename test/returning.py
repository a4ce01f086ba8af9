#!/usr/bin/env python3
# Coming back to the tab starts no forecast, unless the pointer is on a wind.
from chromium import Tab, button, css, open_browser


def leave_and_return():
    other.call("Page.bringToFront")
    tab.wait_for("!document.hasFocus()")
    tab.call("Page.bringToFront")
    tab.wait_for("document.hasFocus()")
    tab.settle()


def foreseen():
    winds = tab.texts(".aimed strong")
    assert len(tab.texts("#prediction")) == len(winds)
    return " ".join(winds)


with open_browser() as browser:
    other, tab = Tab(browser), Tab(browser)
    tab.resize(400, 700)
    tab.set_media({"prefers-reduced-motion": "reduce"})

    tab.click(button("Blow east"))
    tab.hover(css("h1"))
    leave_and_return()
    assert foreseen() == "", f"{foreseen()} is foreseen"
    assert tab.texts("#water, #stages, #used") == ["5 of 6", "0 of 3", "1 · par 3"]
    tab.press("Tab", 9)
    assert foreseen() == "south"
