"""Shows the built site in Chromium, for what Stet's page tests can't do: read the screen's pixels,
turn on the browser's own ways of recoloring a page, use a pen and see the page zoom."""
import contextlib
import functools
import http.server
import json
import os
import shutil
import subprocess
import tempfile
import threading
import time


class Tab:
    """Speaks the DevTools protocol over the browser's pipes."""

    def __init__(self, process):
        self.process, self.unread, self.last_id, self.session = process, b"", 0, {}
        self.is_pressing = False
        target = self.call("Target.createTarget", url="about:blank")
        self.session = self.call("Target.attachToTarget", flatten=True, **target)
        self.call("Emulation.setDeviceMetricsOverride",
                  width=1280, height=800, deviceScaleFactor=1, mobile=False)

    def call(self, method, **params):
        self.last_id += 1
        request = {"id": self.last_id, "method": method, "params": params, **self.session}
        self.process.stdin.write(json.dumps(request).encode() + b"\0")
        self.process.stdin.flush()
        while (reply := self.receive()).get("id") != self.last_id:
            pass
        assert "result" in reply, reply
        return reply["result"]

    def receive(self):
        while b"\0" not in self.unread:
            more = self.process.stdout.read1()
            assert more, "Chromium has quit"
            self.unread += more
        message, self.unread = self.unread.split(b"\0", 1)
        return json.loads(message)

    def evaluate(self, script):
        reply = self.call("Runtime.evaluate", expression=script, returnByValue=True, awaitPromise=True)
        assert "exceptionDetails" not in reply, reply
        return reply["result"].get("value")

    def each(self, selector, expression):
        """Waits for a match, and gives the expression's value with `it` as each match."""
        script = f"[...document.querySelectorAll({json.dumps(selector)})].map(it => {expression})"
        for _ in range(600):
            if found := self.evaluate(script):
                return found
            time.sleep(0.05)
        raise TimeoutError(f"nothing matches {selector}")

    def centers(self, selector):
        boxes = self.each(selector, "it.getBoundingClientRect().toJSON()")
        return [(box["x"] + box["width"] / 2, box["y"] + box["height"] / 2) for box in boxes]

    def mouse(self, event, selector):
        x, y = self.centers(selector)[0]
        button = "left" if self.is_pressing or event != "mouseMoved" else "none"
        self.is_pressing = button == "left" and event != "mouseReleased"
        self.call("Input.dispatchMouseEvent", type=event, x=x, y=y, button=button, clickCount=1)

    def click(self, selector):
        self.mouse("mousePressed", selector)
        self.mouse("mouseReleased", selector)

    def pixels(self, points):
        """The color on the screen at each point, as #rrggbb."""
        png = self.call("Page.captureScreenshot")["data"]
        colors = self.evaluate(f"""(async () => {{
            const bytes = Uint8Array.from(atob("{png}"), it => it.charCodeAt(0));
            const picture = await createImageBitmap(new Blob([bytes]));
            const canvas = new OffscreenCanvas(picture.width, picture.height).getContext("2d");
            canvas.drawImage(picture, 0, 0);
            return {json.dumps(points)}.map(([x, y]) => [...canvas.getImageData(x, y, 1, 1).data]);
        }})()""")
        return ["#" + bytes(color[:3]).hex() for color in colors]


class QuietHandler(http.server.SimpleHTTPRequestHandler):
    def log_message(self, *_):
        pass


def command(profile):
    names = [os.environ.get("CHROME"), os.environ.get("CHROME_PATH"),
             "chromium", "chromium-browser", "chrome-headless-shell", "google-chrome"]
    found = [name for name in names if name and shutil.which(name)]
    assert found, "Chromium wasn't found, so set CHROME_PATH"
    flags = ["--headless", "--remote-debugging-pipe", "--force-color-profile=srgb",
             "--disable-background-networking", f"--user-data-dir={profile}"]
    if os.geteuid() == 0:
        flags.append("--no-sandbox")  # Chromium can't start its own sandbox as root.

    # Chromium reads requests from descriptor 3, and replies on 4.
    return ["sh", "-c", 'exec "$@" 3<&0 4>&1 >/dev/null 2>&1', "sh", found[0], *flags]


@contextlib.contextmanager
def open_site():
    handler = functools.partial(QuietHandler, directory=os.environ["SITE"])
    with (
        http.server.ThreadingHTTPServer(("127.0.0.1", 0), handler) as server,
        tempfile.TemporaryDirectory(ignore_cleanup_errors=True) as profile,
        subprocess.Popen(command(profile), stdin=subprocess.PIPE, stdout=subprocess.PIPE) as process,
    ):
        threading.Thread(target=server.serve_forever, daemon=True).start()
        try:
            tab = Tab(process)
            tab.call("Page.navigate", url=f"http://127.0.0.1:{server.server_port}/")
            yield tab
        finally:
            process.terminate()
            server.shutdown()
