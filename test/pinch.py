#!/usr/bin/env -S python3 -B
"""No pinch leaves a button off a phone's screen."""
from chromium import open_tab


def spread(tab, x, y, start, end):
    tab.slide(*(((x + side * start / 2, y), (x + side * end / 2, y)) for side in (-1, 1)))


def buttons_on_screen(tab):
    left, top, width, height = tab.ask(
        "['offsetLeft', 'offsetTop', 'width', 'height'].map(name => visualViewport[name])")
    return [box for box in tab.boxes(".panel button")
            if left <= box["left"] and box["right"] <= left + width
            and top <= box["top"] and box["bottom"] <= top + height]


def village_width(tab):
    labels = tab.boxes(".label")
    return labels[6]["x"] - labels[0]["x"]


with open_tab(390, 800, is_phone=True) as tab:
    tab.wait_for(".toolbar")
    tab.click("Pause")
    buttons = buttons_on_screen(tab)
    assert len(buttons) == 13

    tab.click("Help")
    spread(tab, 195, 400, 140, 200)
    tab.slide(((195, 600), (195, 300)))
    assert tab.ask("document.querySelector('.help').scrollTop") > 0, "the help didn't scroll"
    tab.click("Back to the marsh")
    assert buttons_on_screen(tab) == buttons, "a pinch on the help lost a button"

    tab.click("New bay")
    spread(tab, 195, 400, 140, 308)
    tab.click("Cancel")
    assert buttons_on_screen(tab) == buttons, "a pinch on New bay's dialog lost a button"

    spread(tab, 195, 745, 140, 308)
    assert buttons_on_screen(tab) == buttons, "a pinch on the toolbar lost a button"

    before = village_width(tab)
    spread(tab, 195, 400, 140, 308)
    assert 2.1 < village_width(tab) / before < 2.3, "a pinch on the map didn't zoom it"
    assert buttons_on_screen(tab) == buttons and tab.bundles() == "2,500"
