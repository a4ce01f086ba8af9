# Drives the built site in Chromium, for what a Stet page test can't do.
import contextlib, functools, http.server, json, os, shutil, subprocess, tempfile, threading, time


class Files(http.server.SimpleHTTPRequestHandler):
    def log_message(self, *_):
        pass


class Browser:
    def __init__(self, commands, replies, url):
        self.commands, self.replies, self.url = commands, replies, url
        self.sent, self.unread = 0, b""

    def call(self, method, **message):
        self.sent += 1
        command = json.dumps({"id": self.sent, "method": method, **message})
        self.commands.write(command.encode() + b"\0")
        self.commands.flush()
        while True:
            while b"\0" not in self.unread:
                more = self.replies.read1()
                assert more, "Chromium has gone"
                self.unread += more
            text, self.unread = self.unread.split(b"\0", 1)
            reply = json.loads(text)
            if reply.get("id") == self.sent:
                assert "error" not in reply, (method, reply)
                return reply["result"]


class Tab:
    def __init__(self, browser):
        self.browser = browser
        target = browser.call("Target.createTarget", params={"url": browser.url})
        attached = browser.call("Target.attachToTarget", params={**target, "flatten": True})
        self.session = attached["sessionId"]
        self.wait_for(css("canvas"))

    def call(self, method, **params):
        return self.browser.call(method, params=params, sessionId=self.session)

    def run(self, script):
        reply = self.call("Runtime.evaluate", expression=script, awaitPromise=True, returnByValue=True)
        assert "exceptionDetails" not in reply, reply
        return reply["result"].get("value")

    def wait_for(self, condition):
        deadline = time.monotonic() + 30
        while not self.run(f"Boolean({condition})"):
            assert time.monotonic() < deadline, f"never true: {condition}"
            time.sleep(0.05)

    def settle(self):
        self.run("new Promise(done => requestAnimationFrame(() => requestAnimationFrame(done)))")

    def resize(self, width, height):
        size = {"width": width, "height": height, "deviceScaleFactor": 1, "mobile": False}
        self.call("Emulation.setDeviceMetricsOverride", **size)
        self.settle()

    def set_media(self, features):
        pairs = [{"name": name, "value": value} for name, value in features.items()]
        self.call("Emulation.setEmulatedMedia", features=pairs)

    def box(self, element):
        return self.run(f"{element}.getBoundingClientRect().toJSON()")

    def hover(self, element):
        self.wait_for(element)
        self.run(f"{element}.scrollIntoView({{block: 'nearest'}})")
        box = self.box(element)
        at = {"x": box["x"] + box["width"] / 2, "y": box["y"] + box["height"] / 2}
        self.call("Input.dispatchMouseEvent", type="mouseMoved", **at)
        self.settle()
        return at

    def click(self, element):
        at = self.hover(element)
        for kind in ["mousePressed", "mouseReleased"]:
            self.call("Input.dispatchMouseEvent", type=kind, button="left", clickCount=1, **at)
        self.settle()

    def press(self, key, code, shift=False):
        for kind in ["rawKeyDown", "keyUp"]:
            keys = {"key": key, "windowsVirtualKeyCode": code, "modifiers": 8 if shift else 0}
            self.call("Input.dispatchKeyEvent", type=kind, **keys)
        self.settle()

    def texts(self, selector):
        return self.run(f"[...document.querySelectorAll({selector!r})].map(it => it.textContent)")


# These two give the script for an element.
def css(selector):
    return f"document.querySelector({selector!r})"


def button(name):
    buttons = "[...document.querySelectorAll('button')]"
    return f"{buttons}.find(it => (it.ariaLabel ?? it.textContent) == {name!r})"


@contextlib.contextmanager
def open_browser():
    program = os.environ.get("CHROME") or os.environ.get("CHROME_PATH") or shutil.which("chromium")
    files = functools.partial(Files, directory=os.environ["SITE"])
    with (
        http.server.ThreadingHTTPServer(("127.0.0.1", 0), files) as server,
        tempfile.TemporaryDirectory(ignore_cleanup_errors=True) as profile,
    ):
        threading.Thread(target=server.serve_forever, daemon=True).start()

        # It only opens this site, and its sandbox won't start in a container.
        flags = ["--headless", "--no-sandbox", "--remote-debugging-pipe", f"--user-data-dir={profile}"]

        # Chromium reads commands from descriptor 3, replies on 4, and quits when they're closed.
        command = ["sh", "-c", 'exec "$@" 3<&0 4>&1 >/dev/null 2>&1', "sh", program, *flags]
        with subprocess.Popen(command, stdin=subprocess.PIPE, stdout=subprocess.PIPE) as process:
            yield Browser(process.stdin, process.stdout, f"http://127.0.0.1:{server.server_port}/")
