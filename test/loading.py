#!/usr/bin/env -S python3 -B
"""Nothing that begins before the map shows uses a tool, whichever part of the loading is slow."""
import time

from chromium import open_tab

# Holds up the page's calls of some methods, until the test calls go_on().
HOLD = """
const gate = new Promise(open => window.go_on = open);
const hold = (owner, name) => {
  const real = owner[name];
  owner[name] = function (...given) {
    window.is_held = true;
    return gate.then(() => real.apply(this, given));
  };
};
GPURenderPassEncoder.prototype.draw = () => window.has_drawn = true;
"""

# For each stage, what's held up, and how to tell that the page has come to it.
STAGES = {
    "the GPU was sought": ("hold(GPU.prototype, 'requestAdapter')", "window.is_held"),
    "the first frame was awaited": ("hold(window, 'requestAnimationFrame')", "window.is_held"),
    "the GPU drew the first frame": (
        "hold(GPUBuffer.prototype, 'mapAsync'); hold(GPUQueue.prototype, 'onSubmittedWorkDone')",
        "window.has_drawn"),
}


def expect_untouched(tab, when):
    """Ends the press that's under way, and then checks that a fresh one works."""
    for phase in ("Move", "End"):
        tab.pointer(phase, (420, 200))
    assert tab.bundles() == "2,500", f"a tool was used while {when}"
    for phase in ("Start", "End"):
        tab.pointer(phase, (400, 200))
    assert tab.bundles() != "2,500", "a fresh press did nothing"


for is_phone in (False, True):
    for stage, (holds, has_come) in STAGES.items():
        with open_tab(960, 600, is_phone, HOLD + holds) as tab:
            tab.wait_for("canvas")
            tab.wait_until(has_come)
            tab.press_on_map("Enter")
            for phase in ("Start", "End", "Start"):
                tab.pointer(phase, (400, 200))
            tab.ask("go_on()")
            tab.wait_for(".toolbar")
            tab.click("Pause")
            expect_untouched(tab, stage)

    # A page that's busy loading hears of a press only afterward.
    with open_tab(960, 600, is_phone, HOLD + "hold(GPU.prototype, 'requestAdapter')") as tab:
        tab.wait_until("window.is_held")
        early = time.time()
        tab.ask("go_on()")
        tab.wait_for(".toolbar")
        tab.click("Pause")
        tab.press_on_map("Enter", timestamp=early)
        tab.pointer("Start", (400, 200), timestamp=early)
        expect_untouched(tab, "the page was too busy to hear")
