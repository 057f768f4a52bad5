#!/usr/bin/env -S python3 -B
"""No pinch or double tap leaves a button off a phone's screen."""
from chromium import open_tab


def spread(tab, x, y, start, end):
    tab.slide(*(((x + side * start / 2, y), (x + side * end / 2, y)) for side in (-1, 1)))


def buttons_on_screen(tab):
    left, top, width, height = tab.ask(
        "['offsetLeft', 'offsetTop', 'width', 'height'].map(name => visualViewport[name])")
    return [box for box in tab.boxes(".panel button")
            if left <= box["left"] and box["right"] <= left + width
            and top <= box["top"] and box["bottom"] <= top + height]


def village_width(tab):
    labels = tab.boxes(".label")
    return labels[6]["x"] - labels[0]["x"]


def double_tap(tab, x, y):
    for _ in range(2):
        tab.touch("Start", (x, y))
        tab.touch("End")


def tap_and_slide(tab, x, y):
    tab.touch("Start", (x, y))
    tab.touch("End")
    tab.slide(((x, y), (x, y + 90)))


def scroll_and_spread(tab, x, y):
    tab.touch("Start", (x, y))
    tab.touch("Move", (x, y - 30))
    tab.slide(((x, y - 30), (x, y - 60)), ((x, y + 10), (x, y + 120)))


GESTURES = {
    "a pinch": lambda tab, x, y: spread(tab, x, y, 8, 200),
    "a pinch with one finger on the map":
        lambda tab, x, y: tab.slide(((x, y), (x, y)), ((195, 420), (195 + 150, 420))),
    "a scroll that becomes a pinch": scroll_and_spread,
    "a double tap": double_tap,
    "a double tap that slides": tap_and_slide,
    "a trackpad's pinch": lambda tab, x, y: tab.send(
        "Input.synthesizePinchGesture", x=x, y=y, scaleFactor=2, relativeSpeed=4000,
        gestureSourceType="mouse"),
}


def show_notice(tab):
    tab.click("Reeds")
    tab.slide(((180, 420), (200, 420)))
    tab.click("Undo")


# Each thing that a finger can land on, and how to bring it up.
SURFACES = {
    "canvas": None,
    ".toolbar .hint": None,
    ".toolbar .undo": None,
    ".time-controls button": None,
    ".pilot-controls button": None,
    "[role=menu]": lambda tab: tab.click("House: none"),
    ".help p": lambda tab: tab.click("Help"),
    ".confirm h2": lambda tab: tab.click("New bay"),
    ".toast": show_notice,
}


def try_gestures(tab, where, find_place):
    for name, gesture in GESTURES.items():
        gesture(tab, *find_place())

        # The page hears of its zoom a few frames late.
        for _ in range(3):
            tab.settle()
        assert tab.ask("visualViewport.scale") == 1, f"{name} on {where} enlarged the page"


def middle_of(tab, selector):
    if not tab.boxes(selector):
        tab.send("Input.dispatchKeyEvent", type="keyDown", key="Escape", windowsVirtualKeyCode=27)
        SURFACES[selector](tab)
    box = tab.boxes(selector)[0]
    return box["x"] + box["width"] / 2, box["y"] + box["height"] / 2


def outside_dialog(tab):
    middle_of(tab, ".confirm h2")
    return 195, 100


def check_that_buttons_stay_on_screen(tab):
    tab.click("Pause")
    buttons = buttons_on_screen(tab)
    assert len(buttons) == 13

    tab.click("Help")
    spread(tab, 195, 400, 140, 200)
    tab.slide(((195, 600), (195, 300)))
    assert tab.ask("document.querySelector('.help').scrollTop") > 0, "the help didn't scroll"
    tab.click("Back to the marsh")
    assert buttons_on_screen(tab) == buttons, "a pinch on the help lost a button"

    tab.click("New bay")
    spread(tab, 195, 400, 140, 308)
    tab.click("Cancel")
    assert buttons_on_screen(tab) == buttons, "a pinch on New bay's dialog lost a button"

    spread(tab, 195, 745, 140, 308)
    assert buttons_on_screen(tab) == buttons, "a pinch on the toolbar lost a button"

    before = village_width(tab)
    spread(tab, 195, 400, 140, 308)
    assert 2.1 < village_width(tab) / before < 2.3, "a pinch on the map didn't zoom it"
    assert buttons_on_screen(tab) == buttons and tab.bundles() == "2,500"


def check_that_nothing_enlarges_the_page(tab):
    for selector in SURFACES:
        try_gestures(tab, selector, lambda: middle_of(tab, selector))
    try_gestures(tab, "a dialog's backdrop", lambda: outside_dialog(tab))

    # Before its script has run, the page is empty, and nothing can stop a trackpad.
    del GESTURES["a trackpad's pinch"]
    tab.ask("document.body.replaceChildren()")
    try_gestures(tab, "the empty page", lambda: (195, 400))


for check in (check_that_buttons_stay_on_screen, check_that_nothing_enlarges_the_page):
    with open_tab(390, 800, is_phone=True) as phone:
        phone.wait_for(".toolbar")
        check(phone)
