"""Opens the built page in Chromium, with settings that a test's tab doesn't have."""
import contextlib
import functools
import http.server
import json
import os
import shutil
import subprocess
import tempfile
import threading

# The page gets a frame only when it's given one, and draws nothing, since the GPU is software.
HOLD_FRAMES = """
  let waiting = [], now = 0;
  window.requestAnimationFrame = callback => waiting.push(callback);
  window.nextFrame = async () => {
    now += 250;
    for (const callback of waiting.splice(0)) callback(now);
    await new Promise(done => setTimeout(done));
  };
  window.passFramesUntil = async isDone => {
    for (let tries = 0; !isDone(); tries++) {
      if (tries == 1000) throw Error(`gave up waiting for ${isDone}`);
      await new Promise(done => setTimeout(done, 50));
      await nextFrame();
    }
  };
  addEventListener("click", () => window.hasClicked = true, true);
  GPURenderPassEncoder.prototype.draw = () => {};
"""


def middle_of(box):
    return {"x": box["x"] + box["width"] / 2, "y": box["y"] + box["height"] / 2}


class Files(http.server.SimpleHTTPRequestHandler):
    def log_message(self, *_):
        pass


class Tab:
    def __init__(self, commands, replies, origin):
        self.commands, self.replies, self.origin = commands, replies, origin
        self.unread, self.count, self.session = b"", 0, {}
        target = self.send("Target.createTarget", url="about:blank")
        self.session = self.send("Target.attachToTarget", flatten=True, **target)
        self.send("Page.enable")
        self.send("Page.addScriptToEvaluateOnNewDocument", source=HOLD_FRAMES)

    def send(self, method, **params):
        self.count += 1
        command = {"id": self.count, "method": method, "params": params, **self.session}
        os.write(self.commands, json.dumps(command).encode() + b"\0")
        while True:
            while b"\0" not in self.unread:
                more = os.read(self.replies, 1 << 16)
                assert more, "Chromium has stopped"
                self.unread += more
            message, self.unread = self.unread.split(b"\0", 1)
            reply = json.loads(message)
            if reply.get("id") == self.count:
                assert "error" not in reply, reply
                return reply["result"]

    def run(self, script):
        reply = self.send(
            "Runtime.evaluate", expression=script, awaitPromise=True, returnByValue=True
        )
        assert "exceptionDetails" not in reply, reply
        return reply["result"].get("value")

    def set_screen(self, width, height, font_size=16, has_touch=False):
        self.has_touch = has_touch
        self.send("Page.setFontSizes", fontSizes={"standard": font_size})
        self.send("Emulation.setTouchEmulationEnabled", enabled=has_touch)
        self.send(
            "Emulation.setDeviceMetricsOverride",
            width=width, height=height, deviceScaleFactor=1, mobile=False,
        )

    def open(self, link):
        """Loads the page afresh, and waits for the link's card."""
        self.send("Page.navigate", url="about:blank")
        self.send("Page.navigate", url=f"{self.origin}/{link}")
        self.run('passFramesUntil(() => document.querySelector("article"))')

    def pass_frames(self, count):
        self.run(f"(async () => {{ for (let k = 0; k < {count}; k++) await nextFrame() }})()")

    def button(self, label):
        """JavaScript for the button that has this label."""
        return f"""[...document.querySelectorAll("button")]
          .find(button => (button.ariaLabel ?? button.textContent) == {json.dumps(label)})"""

    def press(self, label):
        """Taps or clicks where a button's middle is, whatever may lie over it."""
        at = middle_of(self.run(f"{self.button(label)}.getBoundingClientRect().toJSON()"))
        self.run("hasClicked = false")
        if self.has_touch:
            self.send("Input.dispatchTouchEvent", type="touchStart", touchPoints=[at])
            self.send("Input.dispatchTouchEvent", type="touchEnd", touchPoints=[])
        else:
            for kind in ["mousePressed", "mouseReleased"]:
                self.send("Input.dispatchMouseEvent", type=kind, button="left", clickCount=1, **at)
        self.run("passFramesUntil(() => hasClicked)")
        self.pass_frames(2)


@contextlib.contextmanager
def open_tab():
    files = functools.partial(Files, directory=os.environ["SITE"])
    server = http.server.ThreadingHTTPServer(("127.0.0.1", 0), files)
    threading.Thread(target=server.serve_forever, daemon=True).start()
    program = os.environ.get("CHROME_PATH") or os.environ.get("CHROME") or shutil.which("chromium")

    # Chromium reads commands from descriptor 3, and replies on 4.
    with tempfile.TemporaryDirectory(ignore_cleanup_errors=True) as profile:
        browser = subprocess.Popen(
            ["sh", "-c", 'exec "$@" 3<&0 4>&1 </dev/null >/dev/null 2>&1', "sh", program,
             "--headless", "--no-sandbox", "--remote-debugging-pipe", f"--user-data-dir={profile}",
             "--enable-unsafe-webgpu", "--use-webgpu-adapter=swiftshader",
             "--enable-features=Vulkan", "--use-vulkan=swiftshader", "--use-angle=swiftshader"],
            stdin=subprocess.PIPE, stdout=subprocess.PIPE,
        )
        try:
            origin = f"http://127.0.0.1:{server.server_port}"
            yield Tab(browser.stdin.fileno(), browser.stdout.fileno(), origin)
        finally:
            browser.terminate()
            browser.wait()
