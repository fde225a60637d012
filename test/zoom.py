#!/usr/bin/env python3
"""Zooms the built page in Chromium's emulation of a phone, and gets the whole game back.

A page test can't, since its tab undoes a zoom as soon as the fingers lift.
"""
import functools
import http.server
import json
import os
import subprocess
import tempfile
import threading
import time

WIDTH, HEIGHT = 390, 844

# Drawing in software is slow, and nothing here looks at the picture.
DRAW_NOTHING = "GPURenderPassEncoder.prototype.draw = () => {}"


class Site(http.server.SimpleHTTPRequestHandler):
    def log_message(self, *_):
        pass


class Phone:
    """Drives Chromium by its DevTools protocol. Points are in pixels of what's on the screen."""

    def __init__(self, chromium, address):
        self.chromium, self.unread, self.calls, self.session = chromium, b"", 0, {}
        target = self.call("Target.createTarget", url="about:blank")
        self.session = self.call("Target.attachToTarget", **target, flatten=True)
        self.call("Emulation.setDeviceMetricsOverride",
                  width=WIDTH, height=HEIGHT, deviceScaleFactor=1, mobile=True)
        self.call("Emulation.setTouchEmulationEnabled", enabled=True, maxTouchPoints=5)
        self.call("Page.enable")
        self.call("Page.addScriptToEvaluateOnNewDocument", source=DRAW_NOTHING)
        self.load("Page.navigate", url=address)

    def call(self, method, **params):
        self.calls += 1
        request = {"id": self.calls, "method": method, "params": params, **self.session}
        self.chromium.stdin.write(json.dumps(request).encode() + b"\0")
        self.chromium.stdin.flush()
        reply = self.receive(lambda message: message.get("id") == self.calls)
        assert "result" in reply, reply
        return reply["result"]

    def receive(self, is_wanted):
        while True:
            while b"\0" not in self.unread:
                more = self.chromium.stdout.read1()
                assert more, "Chromium has stopped"
                self.unread += more
            text, self.unread = self.unread.split(b"\0", 1)
            message = json.loads(text)
            if is_wanted(message):
                return message

    def ask(self, script):
        reply = self.call("Runtime.evaluate",
                          expression=script, returnByValue=True, awaitPromise=True)
        assert "exceptionDetails" not in reply, reply
        return reply["result"].get("value")

    def has(self, selector):
        return self.ask(f"document.querySelector({selector!r}) != null")

    def wait_for(self, selector):
        deadline = time.monotonic() + 60
        while not self.has(selector):
            assert time.monotonic() < deadline, f"{selector} never came"
            time.sleep(0.05)

    def settle(self):
        """Waits until the zoom and the scrolling have kept still for ten frames."""
        self.ask("""(async () => {
          const view = () => [visualViewport.scale, visualViewport.pageLeft, visualViewport.pageTop]
          for (let still = 0; still < 10;) {
            const before = view().join()
            await new Promise(requestAnimationFrame)
            still = view().join() == before ? still + 1 : 0
          }
        })()""")

    def touch(self, *paths):
        """Puts a finger at the start of each path, takes them through the rest, and lifts them."""
        for step, places in enumerate(zip(*paths)):
            points = [{"id": k, "x": x, "y": y} for k, (x, y) in enumerate(places)]
            self.call("Input.dispatchTouchEvent",
                      type="touchMove" if step else "touchStart", touchPoints=points)
        self.call("Input.dispatchTouchEvent", type="touchEnd", touchPoints=[])
        self.settle()

    def middle_of(self, selector):
        return self.ask(f"""{{
          const box = document.querySelector({selector!r}).getBoundingClientRect();
          [box.x + box.width / 2 - visualViewport.offsetLeft,
           box.y + box.height / 2 - visualViewport.offsetTop]
        }}""")

    def tap(self, selector):
        self.ask(f"document.querySelector({selector!r}).scrollIntoView({{ block: 'nearest' }})")
        self.settle()
        self.touch([self.middle_of(selector)])

    def pinch(self, middle, gap, to_gap):
        x, y = middle
        self.touch(*(line((x, y + way * gap / 2), (x, y + way * to_gap / 2)) for way in (-1, 1)))

    def escape(self):
        for kind in ["keyDown", "keyUp"]:
            self.call("Input.dispatchKeyEvent", type=kind, key="Escape", windowsVirtualKeyCode=27)
        self.settle()

    def reload(self):
        self.load("Page.reload")

    def load(self, method, **params):
        self.call(method, **params)
        self.receive(lambda message: message.get("method") == "Page.loadEventFired")
        self.wait_for(".scoreboard")
        self.settle()

    def scale(self):
        return self.ask("visualViewport.scale")

    def middle_of_screen(self):
        return WIDTH / self.scale() / 2, HEIGHT / self.scale() / 2

    def text(self, selector):
        return self.ask(f"document.querySelector({selector!r}).textContent")

    def count_on_screen(self, selector):
        return self.ask(f"""[...document.querySelectorAll({selector!r})].filter(element => {{
          const box = element.getBoundingClientRect(), view = visualViewport
          return box.left >= view.offsetLeft && box.right <= view.offsetLeft + view.width
            && box.top >= view.offsetTop && box.bottom <= view.offsetTop + view.height
        }}).length""")


def line(start, end):
    return [[a + (b - a) * k / 10 for a, b in zip(start, end)] for k in range(11)]


def tool(label):
    return f'.toolbar [aria-label="{label}"]'


def zoom_in(phone, selector):
    phone.pinch(phone.middle_of(selector), 80, 160)
    assert phone.scale() > 1.3, f"{selector} can't be enlarged"


def has_rolled(phone):
    # Take back is also enabled by a press that the spider hasn't carried out yet.
    return not phone.has(tool("Take back") + ":disabled")


def expect_a_pinch_to_bring_it_all_back(phone):
    phone.wait_for("main:not(:has(dialog))")
    phone.pinch(phone.middle_of_screen(), 300, 40)
    assert phone.count_on_screen(".scoreboard") == 1, f"still zoomed to {phone.scale()}"
    assert phone.count_on_screen(".toolbar button") == 7, f"still zoomed to {phone.scale()}"
    assert phone.text(".rolls").startswith("0 rolls") and not has_rolled(phone)


def choose_a_dune_while_zoomed(phone):
    phone.tap(tool("Choose a dune"))
    zoom_in(phone, "dialog")
    phone.tap(".dunes button:nth-child(4)")
    expect_a_pinch_to_bring_it_all_back(phone)
    assert phone.text(".scoreboard h2") == "4. One Blow"


def close_the_help_while_zoomed(phone):
    phone.tap(tool("How to play"))
    zoom_in(phone, "dialog")
    phone.tap("dialog footer button")
    expect_a_pinch_to_bring_it_all_back(phone)


# The buttons are read from the page, so a dialog that's added later is tried too.
def leave_any_dialog_while_zoomed_and_look_around(phone):
    labels = phone.ask("[...document.querySelectorAll('.toolbar :enabled')].map(b => b.ariaLabel)")
    for label in labels:
        for leave in [lambda: phone.tap("dialog footer button"), phone.escape, phone.reload]:
            phone.tap(tool(label))
            if not phone.has("dialog"):
                phone.tap(tool(label))  # This undoes it.
                break

            zoom_in(phone, "dialog")
            leave()
            x, y = phone.middle_of_screen()
            phone.touch(line((x, y), (x, y + 100)))
            assert not has_rolled(phone), f"a drag cost a roll, after zooming in on {label}"
            expect_a_pinch_to_bring_it_all_back(phone)


# Whether these zoom is up to the page, so long as there's a way back.
def spread_two_fingers_anywhere_else(phone):
    for selector in [".toolbar", ".scoreboard", "canvas"]:
        phone.pinch(phone.middle_of(selector), 60, 150)
        expect_a_pinch_to_bring_it_all_back(phone)


def slide_to_aim_once_zoomed_out(phone):
    phone.touch(line((250, 600), (150, 330)))
    phone.wait_for(".numbered")
    x, y = phone.middle_of(".numbered")
    assert abs(x - 150) < 4 and abs(y - 330) < 4, (x, y)


CHECKS = [
    choose_a_dune_while_zoomed,
    close_the_help_while_zoomed,
    leave_any_dialog_while_zoomed_and_look_around,
    spread_two_fingers_anywhere_else,
    slide_to_aim_once_zoomed_out,
]


def main():
    site = functools.partial(Site, directory=os.environ["SITE"])
    server = http.server.ThreadingHTTPServer(("127.0.0.1", 0), site)
    threading.Thread(target=server.serve_forever, daemon=True).start()
    with tempfile.TemporaryDirectory(ignore_cleanup_errors=True) as profile:
        # Chromium listens on descriptor 3 and answers on 4, and ends when they're closed.
        command = [
            "sh", "-c", 'exec "$@" 3<&0 4>&1 >/dev/null 2>&1', "sh",
            os.environ.get("CHROME_PATH", "chromium"), f"--user-data-dir={profile}",
            "--headless", "--remote-debugging-pipe",
            "--enable-unsafe-webgpu", "--use-webgpu-adapter=swiftshader",
            "--enable-features=Vulkan", "--use-vulkan=swiftshader", "--use-angle=swiftshader",
        ]
        if os.geteuid() == 0:
            command.append("--no-sandbox")  # Chromium has none for root.
        with subprocess.Popen(command, stdin=subprocess.PIPE, stdout=subprocess.PIPE) as chromium:
            phone = Phone(chromium, f"http://127.0.0.1:{server.server_port}/")
            for check in CHECKS:
                print(check.__name__, flush=True)
                check(phone)


main()
