"""Drives the built site in Chromium, with a GPU whose answers can be held back.

A page test can't do that, since each of its steps waits for the GPU.
"""
import functools
import http.server
import json
import os
import shutil
import subprocess
import tempfile
import threading
import time

# Frames come only when they're asked for, and nothing is drawn, since that's slow in software.
# Everything that a page reads from a GPU comes through mapAsync.
HARNESS = """
window.harness = { now: 0, frames: new Map(), ids: 0, reads: 0, gate: null, draws: false, errors: [] }
window.requestAnimationFrame = run => (harness.frames.set(++harness.ids, run), harness.ids)
window.cancelAnimationFrame = id => harness.frames.delete(id)
console.error = (...words) => harness.errors.push(words.join(" "))
addEventListener("error", event => harness.errors.push(event.message))
harness.rest = () => new Promise(done => setTimeout(done, 10))
harness.frame = async () => {
  const due = [...harness.frames.values()]
  harness.frames.clear()
  harness.now += 250
  for (const run of due) run(harness.now)
}
for (const name of ["draw", "drawIndexed"]) {
  const draw = GPURenderPassEncoder.prototype[name]
  GPURenderPassEncoder.prototype[name] = function (...given) {
    if (harness.draws) draw.apply(this, given)
  }
}
for (const [type, name] of [[GPUBuffer, "mapAsync"], [GPUDevice, "createComputePipelineAsync"]]) {
  const call = type.prototype[name]
  type.prototype[name] = async function (...given) {
    harness.reads += 1
    try {
      const answer = await call.apply(this, given)
      if (name == "mapAsync") await harness.gate?.promise
      return answer
    } finally {
      harness.reads -= 1
    }
  }
}
"""


class Files(http.server.SimpleHTTPRequestHandler):
    def log_message(self, *_):
        pass


class Page:
    def __enter__(self):
        files = functools.partial(Files, directory=os.environ["SITE"])
        self.server = http.server.ThreadingHTTPServer(("127.0.0.1", 0), files)
        threading.Thread(target=self.server.serve_forever, daemon=True).start()
        self.origin = f"http://127.0.0.1:{self.server.server_port}"

        # Chromium's sandbox doesn't work for root.
        has_no_sandbox = os.geteuid() == 0 or os.environ.get("STET_NO_BROWSER_SANDBOX")
        sandbox = ["--no-sandbox"] if has_no_sandbox else []

        # Chromium takes commands on descriptor 3 and answers on 4, and ends when they're closed.
        self.profile = tempfile.mkdtemp()
        self.chromium = subprocess.Popen(
            [
                "sh", "-c", 'exec "$@" 3<&0 4>&1 >/dev/null 2>&1', "sh",
                os.environ.get("CHROME_PATH", "chromium"), "--headless", *sandbox,
                "--remote-debugging-pipe", f"--user-data-dir={self.profile}",
                "--disable-background-networking", "--disable-dev-shm-usage",
                "--enable-unsafe-webgpu", "--enable-features=Vulkan", "--use-vulkan=swiftshader",
                "--use-webgpu-adapter=swiftshader", "--use-angle=swiftshader",
            ],
            stdin=subprocess.PIPE,
            stdout=subprocess.PIPE,
        )
        self.unread, self.calls, self.session, self.context = b"", 0, {}, None
        return self

    def __exit__(self, *_):
        self.chromium.stdin.close()
        self.chromium.terminate()
        self.chromium.wait()
        self.server.shutdown()
        shutil.rmtree(self.profile, ignore_errors=True)

    def call(self, method, **params):
        self.calls += 1
        command = {"id": self.calls, "method": method, "params": params, **self.session}
        self.chromium.stdin.write(json.dumps(command).encode() + b"\0")
        self.chromium.stdin.flush()
        while True:
            while b"\0" not in self.unread:
                more = self.chromium.stdout.read1()
                assert more, "Chromium has ended"
                self.unread += more
            text, self.unread = self.unread.split(b"\0", 1)
            reply = json.loads(text)
            if reply.get("id") == self.calls:
                assert "error" not in reply, reply
                return reply["result"]

    def run(self, script):
        reply = self.call("Runtime.evaluate", expression=script, awaitPromise=True,
                          returnByValue=True)
        assert "exceptionDetails" not in reply, reply
        return reply["result"].get("value")

    def until(self, condition):
        deadline = time.monotonic() + 300
        while not self.run(condition):
            assert time.monotonic() < deadline, f"never true: {condition}"
            time.sleep(0.02)

    def open(self, cards=10_000):
        """Starts from a new page with an empty album."""
        # Clearing the storage instead can leave IndexedDB unable to open.
        self.session = {}
        if self.context:
            self.call("Target.disposeBrowserContext", **self.context)
        self.context = self.call("Target.createBrowserContext")
        tab = self.call("Target.createTarget", url="about:blank", **self.context)
        self.session = self.call("Target.attachToTarget", flatten=True, **tab)
        self.call("Page.enable")
        self.call("Page.addScriptToEvaluateOnNewDocument", source=HARNESS)
        self.call("Emulation.setDeviceMetricsOverride", width=1100, height=720,
                  deviceScaleFactor=1, mobile=False)
        self.call("Page.navigate", url=f"{self.origin}/?cards={cards}")
        self.until("window.harness?.frame().then(() => /\\d/.test(document.querySelector('.counts')?.innerText))")

    def frames(self, count=1):
        for _ in range(count):
            self.run("harness.frame().then(harness.rest)")

    def hold_answers(self):
        self.run("harness.gate = Promise.withResolvers(); null")

    def answer(self):
        """Lets the GPU answer all that it has been asked, and whatever that leads to."""
        self.run("harness.gate?.resolve(); harness.gate = null")
        self.until("(async () => !harness.reads && (await harness.rest(), !harness.reads))()")
        assert self.run("harness.errors") == [], self.run("harness.errors")

    def settle(self):
        """Brings the whole page up to date."""
        for _ in range(2):
            self.answer()
            self.frames()
        self.answer()

    def click(self, selector, across=0.5, down=0.5):
        box = self.run(f"document.querySelector({json.dumps(selector)}).getBoundingClientRect().toJSON()")
        x, y = box["x"] + box["width"] * across, box["y"] + box["height"] * down
        for kind in ["mousePressed", "mouseReleased"]:
            self.call("Input.dispatchMouseEvent", type=kind, x=x, y=y, button="left", clickCount=1)

    def press(self, key):
        code = {"Escape": 27}.get(key, 0)
        for kind in ["keyDown", "keyUp"]:
            self.call("Input.dispatchKeyEvent", type=kind, key=key, windowsVirtualKeyCode=code)

    def texts(self, selector):
        found = self.run(f"[...document.querySelectorAll({json.dumps(selector)})].map(it => it.textContent)")
        return [" ".join(text.split()) for text in found]

    def white_pixels(self):
        """Draws a frame, and counts the chart's white pixels."""
        return self.run("""(async () => {
          harness.draws = true
          await harness.frame()
          for (let turn = 0; turn < 100; turn += 1) await null
          harness.draws = false
          const chart = document.querySelector("#chart")
          const pen = new OffscreenCanvas(chart.width, chart.height).getContext("2d")
          pen.drawImage(chart, 0, 0)
          const pixels = new Uint32Array(pen.getImageData(0, 0, chart.width, chart.height).data.buffer)
          return pixels.filter(pixel => pixel == 0xffffffff).length
        })()""")
