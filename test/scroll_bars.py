#!/usr/bin/env python3
"""Drags on the built page with scroll bars that take up room, which Stet's page tests hide."""
import fcntl, functools, http.server, json, os, shutil, signal, subprocess, sys, tempfile, threading, time


class Page:
    """A tab of Chromium, which is driven through its debugging pipe."""

    def __init__(self, chromium, profile):
        (their_input, our_output), (our_input, their_output) = os.pipe(), os.pipe()

        def put_pipes_at_3_and_4():
            ends = [fcntl.fcntl(end, fcntl.F_DUPFD, 10) for end in (their_input, their_output)]
            os.dup2(ends[0], 3)
            os.dup2(ends[1], 4)

        self.process = subprocess.Popen(
            [chromium, "--headless", "--no-sandbox", "--remote-debugging-pipe", f"--user-data-dir={profile}"],
            preexec_fn=put_pipes_at_3_and_4, close_fds=False, stderr=subprocess.DEVNULL,
        )
        os.close(their_input)
        os.close(their_output)
        self.output, self.input, self.unread, self.session = our_output, our_input, b"", {}
        target = self.call("Target.createTarget", url="about:blank")["targetId"]
        self.session = self.call("Target.attachToTarget", targetId=target, flatten=True)

    def call(self, method, **params):
        request = {"id": 1, "method": method, "params": params, **self.session}
        os.write(self.output, json.dumps(request).encode() + b"\0")
        while True:
            while b"\0" not in self.unread:
                self.unread += os.read(self.input, 1 << 16) or sys.exit("Chromium has gone")
            message, self.unread = self.unread.split(b"\0", 1)
            reply = json.loads(message)
            if "id" in reply:
                return reply["result"]

    def run(self, code):
        reply = self.call("Runtime.evaluate", expression=code, returnByValue=True, awaitPromise=True)
        assert "exceptionDetails" not in reply, reply
        return reply["result"].get("value")

    def settle(self):
        self.run("new Promise(done => requestAnimationFrame(() => requestAnimationFrame(done)))")

    def open_wall(self, address, width, height):
        self.call("Page.navigate", url="about:blank")
        self.call("Storage.clearDataForOrigin", origin=address, storageTypes="all")
        self.call("Emulation.setDeviceMetricsOverride", width=width, height=height, deviceScaleFactor=1, mobile=False)
        self.call("Page.navigate", url=address)
        while not self.run("document.querySelector('#board') != null"):
            time.sleep(0.1)
        self.run("document.querySelector('[role=tab]').click()")
        self.settle()

    def pixel_of(self, x, y):
        return self.run(f"""(point => [point.x, point.y])(
            new DOMPoint({x}, {-y}).matrixTransform(document.querySelector('#board').getScreenCTM()))""")

    def drag(self, *pixels):
        steps = [("mousePressed", pixels[0])] + [("mouseMoved", pixel) for pixel in pixels[1:]]
        for kind, (x, y) in steps + [("mouseReleased", pixels[-1])]:
            self.call("Input.dispatchMouseEvent", type=kind, x=x, y=y, button="left", clickCount=1)
            self.settle()
        assert self.run("innerWidth > document.documentElement.clientWidth"), "no scroll bar came up"

    def fields(self):
        """The selected item's name, left and bottom."""
        return self.run("""[...document.querySelectorAll('[aria-label="The selected item"] input')]
            .slice(0, 3).map(field => field.value)""")

    def can_undo(self):
        return not self.run("document.querySelector('[aria-label=Undo]').disabled")


def expect(found, wanted):
    assert found == wanted, f"found {found}, and not {wanted}"


def check(page, address):
    for spot, fields in [((80, 260), ["Saint George", "0.20", "2.00"]), ((170, 415), ["George", "1.50", "3.90"])]:
        page.open_wall(address, 1366, 650)
        x, y = page.pixel_of(*spot)
        page.drag((x, y), (x, y + 30), (x, y))
        expect((page.fields(), page.can_undo()), (fields, False))

    # Here a scroll bar could make the drawing smaller, which would show most in a long drag.
    for to, fields in [((80, 240), ["Saint George", "0.20", "1.80"]), ((680, 260), ["Saint George", "6.20", "2.00"])]:
        page.open_wall(address, 1400, 900)
        pixels = [page.pixel_of(80, 260), page.pixel_of(*to)]
        page.drag(*pixels)
        expect(page.fields(), fields)
        expect(page.pixel_of(*to), pixels[1])


class QuietHandler(http.server.SimpleHTTPRequestHandler):
    def log_message(self, *_):
        pass


def main():
    chromium = os.environ.get("CHROME_PATH") or shutil.which("chromium")
    if not chromium:
        with open(os.environ["SKIP_FILE"], "w") as reason:
            return reason.write("There's no Chromium.")

    signal.signal(signal.SIGALRM, lambda *_: sys.exit("It took over two minutes."))
    signal.alarm(120)
    with tempfile.TemporaryDirectory(ignore_cleanup_errors=True) as profile:
        page = Page(chromium, profile)
        try:
            handler = functools.partial(QuietHandler, directory=os.environ["SITE"])
            server = http.server.ThreadingHTTPServer(("127.0.0.1", 0), handler)
            threading.Thread(target=server.serve_forever, daemon=True).start()
            check(page, f"http://127.0.0.1:{server.server_port}")
        finally:
            page.process.terminate()
            page.process.wait()


if __name__ == "__main__":
    main()
