#!/usr/bin/env -S python3 -B
"""The panels and notices fit every window that README.md says they do, with the most that they can say.

A touch screen has bigger buttons, so each size is tried with and without one.
"""
import itertools
import json
from concurrent.futures import ThreadPoolExecutor

from chromium import SKIP_DRAWING, open_tab

# The smallest windows, and those on each side of the sizes at which the style sheet changes.
SIDEWAYS = itertools.product([568, 600, 601, 715, 760, 761], [320, 480, 481])
UPRIGHT = [(width, 600) for width in (360, 500, 501, 567)]
SIZES = [*SIDEWAYS, *UPRIGHT, (600, 400), (568, 900), (390, 760), (960, 600)]

HOUSES = ["Heron", "Bittern", "Curlew", "Teal", "Avocet", "Snipe", "Egret"]

# It would take days of play to make everything this long, so their words are put in.
LONGEST = {
    ".house-card p:not(.muted)": "188 marks · tightest cell 10¾ h",
    ".house-card .muted": "Its way is 188 cells long, and 888¾ h short",
    ".house-card ul": "[x] Rake 188 shallow marks.\n[x] Cut 188 screened marks.\n"
    "It needs shelter, and had 10¾ h of waves.\n"
    "Abandoned. Its family waits for shelter and for three hours of radius.",
    ".readout p:nth-child(1)": "Water 0 h, screened",
    ".readout p:nth-child(2)": "Waves 10¾ h",
    ".readout p:nth-child(3)": "Mud 188 cm higher",
    ".readout p:nth-child(4)": "Flooded 10¾ h",
    ".readout p:nth-child(5)": "Reeds can't live here",
    ".toast > span": "A storm is coming. Reeds or screens to the south of a house will shelter it.",
}

# With no long timers, a notice stays.
KEEP_NOTICES = """
const set_timeout = setTimeout;
setTimeout = (run, delay, ...rest) => delay > 50 ? 0 : set_timeout(run, delay, ...rest);
"""


def put_words_in(tab, words):
    """Gives the elements of each selector other words, as soon as they're drawn."""
    tab.ask(f"""new MutationObserver(() => {{
      for (const [selector, text] of Object.entries({json.dumps(words)}))
        for (const it of document.querySelectorAll(selector + ':not([title])'))
          Object.assign(it, {{ title: text, innerText: text }})
    }}).observe(document, {{ subtree: true, childList: true }})""")


def overlap(a, b):
    return (a["left"] < b["right"] and b["left"] < a["right"]
            and a["top"] < b["bottom"] and b["top"] < a["bottom"])


def is_on_screen(box, width, height):
    return 0 <= box["left"] and box["right"] <= width and 0 <= box["top"] and box["bottom"] <= height


def house_box(tab, house):
    """Goes by the labels, since Heron's is 30 cells below Bittern's."""
    labels = tab.boxes(".label")
    cell = (labels[0]["y"] - labels[1]["y"]) / 30
    x, y = labels[house]["x"] + labels[house]["width"] / 2, labels[house]["y"] - 6.2 * cell
    radius = 3.3 * cell
    return {"left": x - radius, "right": x + radius, "top": y - radius, "bottom": y + radius}


def faults_of_card(tab, width, height, house):
    panels = tab.boxes(".panel")
    if not all(is_on_screen(panel, width, height) for panel in panels):
        yield "a panel is off the screen"
    if any(overlap(a, b) for a, b in itertools.combinations(panels, 2)):
        yield "two panels overlap"
    if overlap(tab.boxes(".house-card")[0], house_box(tab, house)):
        yield "the card covers its house"


def faults_of_notices(tab, width, height):
    notices = tab.boxes(".toast")
    assert len(notices) == 3, "that's as many as can show at once"
    if not all(is_on_screen(notice, width, height) for notice in notices):
        yield "a notice is off the screen"
    kept_clear = tab.boxes(".panel button, .outlook, .confirm-buttons button, [role=menuitemradio]")
    if any(overlap(*pair) for pair in itertools.product(notices, kept_clear)):
        yield "a notice covers a button or the outlook"


def faults_in_window(tab, width, height):
    tab.resize(width, height)
    for house, name in enumerate(HOUSES):
        tab.click("House:", name)
        tab.settle()
        assert len(tab.boxes(".readout p")) == 5
        yield from faults_of_card(tab, width, height, house)

    yield from faults_of_notices(tab, width, height)
    tab.click("House:", HOUSES[-1])
    assert not tab.boxes(".house-card")
    yield from faults_of_notices(tab, width, height)

    # An upright phone has room for them beside the list of houses and New bay's dialog too.
    if width < height and height >= 760:
        for opener, closer in [("House:", "House:"), ("New bay", "Cancel")]:
            tab.click(opener)
            yield from faults_of_notices(tab, width, height)
            tab.click(closer)


def find_faults(is_phone):
    with open_tab(960, 600, is_phone, KEEP_NOTICES + SKIP_DRAWING) as tab:
        tab.wait_for(".toolbar")
        put_words_in(tab, LONGEST)
        tab.click("Pause", "Chart:")
        for _ in range(3):
            tab.press_on_map("Enter")  # This also gives the readout a cell.
            tab.click("Undo")
        return {f"{width} by {height}{' by touch' * is_phone}: {fault}"
                for width, height in SIZES for fault in faults_in_window(tab, width, height)}


with ThreadPoolExecutor() as pool:
    faults = set().union(*pool.map(find_faults, [False, True]))
assert not faults, "\n".join(["", *sorted(faults)])
