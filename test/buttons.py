#!/usr/bin/env -S python3 -B
"""The mouse's right and middle buttons move the map, and use no tool. A page test has only the left."""
from chromium import open_tab


def drag(tab, start, end, button):
    for phase, place in (("Start", start), ("Move", end), ("End", end)):
        tab.mouse(phase, place, button)
    tab.settle()


with open_tab(960, 600, is_phone=False) as tab:
    tab.wait_for(".toolbar")
    tab.click("Pause", "Sickle")
    drag(tab, (312.5, 102.5), (392.5, 102.5), "left")
    assert tab.bundles() == "2,568"

    tab.send("Input.dispatchMouseEvent", type="mouseWheel", x=480, y=300, deltaX=0, deltaY=-400)
    tab.settle()
    for button in ("right", "middle"):
        before = tab.boxes(".label")[3]
        drag(tab, (400, 150), (450, 150), button)
        after = tab.boxes(".label")[3]
        moved = (round(after["x"] - before["x"]), round(after["y"] - before["y"]))
        assert moved == (50, 0), f"the {button} button moved the map by {moved}"
        assert tab.bundles() == "2,568", f"the {button} button used the tool"

    tab.click("Undo")
    assert tab.bundles() == "2,500"
