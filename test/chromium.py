"""Drives the built site in Chromium, for what a page test can't see, such as the page's own zoom."""
import contextlib
import functools
import http.server
import json
import os
import subprocess
import tempfile
import threading
import time

FLAGS = """--headless --remote-debugging-pipe --enable-unsafe-webgpu
  --enable-unsafe-swiftshader --enable-features=Vulkan --use-vulkan=swiftshader
  --use-webgpu-adapter=swiftshader --use-angle=swiftshader --window-size=1000,1000""".split()

# Chromium can't have its sandbox as root.
if os.geteuid() == 0 or os.environ.get("STET_NO_BROWSER_SANDBOX"):
    FLAGS.append("--no-sandbox")

# Drawing in software is slow.
SKIP_DRAWING = "GPURenderPassEncoder.prototype.draw = () => {}"


class Files(http.server.SimpleHTTPRequestHandler):
    def log_message(self, *_):
        pass


@contextlib.contextmanager
def open_tab(width, height, is_phone, first_script=SKIP_DRAWING):
    """Gives a tab that has begun to load the site, and has run `first_script` ahead of it."""
    files = functools.partial(Files, directory=os.environ["SITE"])
    server = http.server.ThreadingHTTPServer(("127.0.0.1", 0), files)
    threading.Thread(target=server.serve_forever, daemon=True).start()
    program = os.environ.get("CHROME_PATH", "chromium")

    # Chromium reads its commands from descriptor 3, and answers on 4.
    shell = ["sh", "-c", 'exec "$@" 3<&0 4>&1 </dev/null >/dev/null 2>&1', "sh"]
    with tempfile.TemporaryDirectory(ignore_cleanup_errors=True) as profile:
        command = [*shell, program, *FLAGS, f"--user-data-dir={profile}"]
        with subprocess.Popen(command, stdin=subprocess.PIPE, stdout=subprocess.PIPE) as browser:
            try:
                tab = Tab(browser, is_phone)
                tab.resize(width, height)
                tab.send("Emulation.setTouchEmulationEnabled", enabled=is_phone, maxTouchPoints=5)
                tab.send("Page.enable")
                tab.send("Page.addScriptToEvaluateOnNewDocument", source=first_script)
                tab.send("Page.navigate", url=f"http://127.0.0.1:{server.server_port}/")
                yield tab
            finally:
                browser.terminate()


class Tab:
    def __init__(self, browser, is_phone):
        self.is_phone = is_phone
        self.browser, self.unread, self.last_id, self.session = browser, b"", 0, {}
        target = self.send("Target.createTarget", url="about:blank")
        self.session = self.send("Target.attachToTarget", flatten=True, **target)

    def send(self, method, **params):
        self.last_id += 1
        command = {"id": self.last_id, "method": method, "params": params, **self.session}
        self.browser.stdin.write(json.dumps(command).encode() + b"\0")
        self.browser.stdin.flush()
        while True:
            while b"\0" not in self.unread:
                more = self.browser.stdout.read1()
                assert more, "Chromium has gone"
                self.unread += more
            line, self.unread = self.unread.split(b"\0", 1)
            reply = json.loads(line)
            if reply.get("id") == self.last_id:
                assert "error" not in reply, reply
                return reply["result"]

    def ask(self, code):
        reply = self.send("Runtime.evaluate", expression=code, returnByValue=True, awaitPromise=True)
        assert "exceptionDetails" not in reply, reply
        return reply["result"].get("value")

    def resize(self, width, height):
        self.send("Emulation.setDeviceMetricsOverride",
                  width=width, height=height, deviceScaleFactor=1, mobile=self.is_phone)

    def wait_until(self, code):
        deadline = time.monotonic() + 240
        while not self.ask(f"Boolean({code})"):
            assert time.monotonic() < deadline, f"it never held that {code}"
            time.sleep(0.02)

    def wait_for(self, selector):
        self.wait_until(f"document.querySelector({json.dumps(selector)})")

    def settle(self):
        self.ask("new Promise(requestAnimationFrame).then(() => new Promise(requestAnimationFrame))")

    def boxes(self, selector):
        return self.ask(f"""[...document.querySelectorAll({json.dumps(selector)})]
          .filter(it => it.checkVisibility()).map(it => it.getBoundingClientRect().toJSON())""")

    def bundles(self):
        self.settle()
        return self.ask("document.querySelector('.bundles b').textContent")

    def click(self, *names):
        """Clicks the buttons or items whose names begin so."""
        for name in names:
            self.ask(f"""[...document.querySelectorAll('button, [role=menuitemradio]')]
              .find(it => (it.ariaLabel ?? it.textContent).startsWith({json.dumps(name)})).click()""")
        self.settle()

    def press_on_map(self, key, **when):
        self.ask("document.querySelector('canvas').focus()")
        for kind in ("keyDown", "keyUp"):
            self.send("Input.dispatchKeyEvent", type=kind, key=key, **when)

    def mouse(self, phase, place, button="left", **when):
        """Takes the same phases as `touch`: Start, Move and End."""
        kind = {"Start": "mousePressed", "Move": "mouseMoved", "End": "mouseReleased"}[phase]
        self.send("Input.dispatchMouseEvent", type=kind, x=place[0], y=place[1], button=button, **when)

    def touch(self, phase, *fingers, **when):
        points = [{"id": k, "x": x, "y": y} for k, (x, y) in enumerate(fingers)]
        self.send("Input.dispatchTouchEvent", type=f"touch{phase}", touchPoints=points, **when)

    def pointer(self, phase, place, **when):
        """Uses one finger on a phone, and otherwise the mouse."""
        if self.is_phone:
            self.touch(phase, *([] if phase == "End" else [place]), **when)
        else:
            self.mouse(phase, place, **when)

    def slide(self, *paths):
        """Slides a finger along each path, which is a start and an end."""
        self.touch("Start", *(start for start, _ in paths))
        for share in (0.25, 0.5, 0.75, 1):
            self.touch("Move", *([a + (b - a) * share for a, b in zip(*path)] for path in paths))
        self.touch("End")
        self.settle()
