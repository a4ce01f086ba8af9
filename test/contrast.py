#!/usr/bin/env python3
# Each of the workshop's numbers shows whole, with high contrast on or off.
from chromium import Tab, button, css, open_browser

# The width and height of what differs plainly between two pictures.
DIFFERENCE = """async (...pictures) => {
  const [a, b] = await Promise.all(pictures.map(async text => {
    const picture = await createImageBitmap(new Blob([Uint8Array.from(atob(text), it => it.charCodeAt(0))]))
    const pen = new OffscreenCanvas(picture.width, picture.height).getContext("2d")
    pen.drawImage(picture, 0, 0)
    return pen.getImageData(0, 0, picture.width, picture.height)
  }))
  const spots = [...Array(a.width * a.height).keys()].filter(i => Math.abs(a.data[4 * i + 1] - b.data[4 * i + 1]) > 100)
  return [new Set(spots.map(i => i % a.width)).size, new Set(spots.map(i => Math.floor(i / a.width))).size]
}"""


def picture_of(tab, field):
    tab.run(f"{field}.scrollIntoView({{block: 'nearest'}})")
    box, (left, top) = tab.box(field), tab.run("[scrollX, scrollY]")
    clip = {"x": box["x"] + left, "y": box["y"] + top, "width": box["width"], "height": box["height"]}
    return tab.call("Page.captureScreenshot", clip={**clip, "scale": 1})["data"]


# How much of its number a field shows, which is what goes when the number is blanked.
def ink(tab, field):
    option = f"{field}.selectedOptions[0]"
    shown = picture_of(tab, field)
    tab.run(f"{option}.label = '\\u00a0'")
    blank = picture_of(tab, field)
    tab.run(f"{option}.removeAttribute('label')")
    return tab.run(f"({DIFFERENCE})({shown!r}, {blank!r})")


# The field is compared with itself made wide, and starting at the same part of a pixel.
def expect_whole(tab, field, place):
    seen, box = ink(tab, field), tab.box(field)
    wide = f"position: fixed; z-index: 9; width: 8rem; left: {box['x'] % 1}px; top: {box['y'] % 1}px"
    tab.run(f"{field}.style.cssText = {wide!r}")
    whole = ink(tab, field)
    tab.run(f"{field}.style.cssText = ''")
    assert min(whole) > 0 and seen == whole, f"{place} shows {seen} of {whole} pixels"


def expect_all_whole(tab, place):
    for i in range(tab.run("document.querySelectorAll('select').length")):
        field = f"document.querySelectorAll('select')[{i}]"
        expect_whole(tab, field, (*place, tab.run(f"{field}.ariaLabel")))


with open_browser() as browser:
    tab = Tab(browser)
    tab.click(button("Crossings"))
    tab.click(button("Copy the open crossing"))
    numbers = tab.run("[...document.querySelectorAll('select')].map(it => it.value).join(' ')")
    assert numbers == "1 3 3 3 3 6", numbers

    # Each screenshot is quicker without the desert.
    tab.run(f"{css('canvas')}.style.visibility = 'hidden'")

    # A touch screen has larger controls. The sizes include the narrowest of each layout.
    for has_touch in [False, True]:
        tab.call("Emulation.setTouchEmulationEnabled", enabled=has_touch)
        for forced, scheme in [("none", "dark"), ("active", "light"), ("active", "dark")]:
            colors = {"forced-colors": forced, "prefers-color-scheme": scheme}
            tab.set_media({**colors, "prefers-reduced-motion": "reduce"})
            for size in [(1280, 800), (360, 560), (320, 320), (560, 320)]:
                tab.resize(*size)
                expect_all_whole(tab, (has_touch, forced, scheme, size))
