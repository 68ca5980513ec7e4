#!/usr/bin/env python3
"""Drags on the built page that a page test can't make: those that leave the window, those that are
so quick that the browser merges their moves into one event, and those with the right button."""
import functools, http.server, json, os, shutil, signal, subprocess, sys, tempfile, threading, time

# What every visit opens on, at Day 1.20.
FIRST_ICE, FIRST_CRACKS = 21_220, 3

# Nothing is drawn, and frames come only when they're asked for, so every run is the same.
PRELUDE = """
for (const name of ['draw', 'drawIndexed']) GPURenderPassEncoder.prototype[name] = () => {};
let waiting = new Map(), lastId = 0, now = 0;
window.requestAnimationFrame = callback => (waiting.set(++lastId, callback), lastId);
window.cancelAnimationFrame = id => waiting.delete(id);
window.runFrames = async (count, gap) => {
  for (let frame = 0; frame < count; frame++) {
    const due = waiting;
    waiting = new Map();
    now += gap;
    for (const callback of due.values()) callback(now);
    await new Promise(resolve => setTimeout(resolve));
  }
};
"""


class Page:
    """The page in Chromium at 1280 by 800, which is driven through its debugging pipe."""

    def __init__(self, url, profile):
        program = shutil.which("chromium") or sys.exit("there is no chromium on the PATH")
        self.browser = subprocess.Popen(
            ["sh", "-c", 'exec "$@" 3<&0 4>&1 </dev/null >/dev/null 2>&1', "sh", program,
             "--headless", "--no-sandbox", "--remote-debugging-pipe", f"--user-data-dir={profile}",
             "--enable-unsafe-webgpu", "--use-webgpu-adapter=swiftshader", "--use-angle=swiftshader",
             "--enable-features=Vulkan", "--use-vulkan=swiftshader"],
            stdin=subprocess.PIPE, stdout=subprocess.PIPE)
        self.unread, self.session = b"", {}
        tab = self.call("Target.createTarget", url="about:blank")
        self.session = self.call("Target.attachToTarget", flatten=True, **tab)
        self.call("Emulation.setDeviceMetricsOverride",
                  width=1280, height=800, deviceScaleFactor=1, mobile=False)
        self.call("Page.enable")
        self.call("Page.addScriptToEvaluateOnNewDocument", source=PRELUDE)
        self.call("Page.navigate", url=url)
        while not self.run("!!window.runFrames") or not self.text(".ice"):
            self.run("window.runFrames?.(1, 0)")
            time.sleep(0.05)

    def call(self, method, **params):
        message = {"id": 1, "method": method, "params": params, **self.session}
        self.browser.stdin.write(json.dumps(message).encode() + b"\0")
        self.browser.stdin.flush()
        while True:
            while b"\0" not in self.unread:
                self.unread += self.browser.stdout.read1() or sys.exit("Chromium has gone")
            text, self.unread = self.unread.split(b"\0", 1)
            reply = json.loads(text)
            if "id" in reply:
                return reply["result"]

    def run(self, code):
        reply = self.call("Runtime.evaluate", expression=code, awaitPromise=True)
        assert "exceptionDetails" not in reply, reply
        return reply["result"].get("value")

    def text(self, selector):
        """An element's text after a frame in which no time passes."""
        self.run("runFrames(1, 0)")
        return self.run(f"document.querySelector('{selector}')?.textContent")

    def press(self, key):
        code = 36 if key == "Home" else ord(key.upper())
        for kind in ("keyDown", "keyUp"):
            self.call("Input.dispatchKeyEvent", type=kind, key=key, windowsVirtualKeyCode=code)

    def mouse(self, kind, pixel, is_down, button="left"):
        self.call("Input.dispatchMouseEvent", type=kind, x=pixel[0], y=pixel[1],
                  button=button if is_down or kind == "mouseReleased" else "none",
                  buttons={"left": 1, "right": 2}[button] if is_down else 0,
                  clickCount=int(kind != "mouseMoved"))

    def drag(self, path, lets_go=True):
        self.mouse("mouseMoved", path[0], False)
        self.mouse("mousePressed", path[0], True)
        for pixel in path[1:]:
            self.mouse("mouseMoved", pixel, True)
        if lets_go:
            self.mouse("mouseReleased", path[-1], False)

    def drag_merging_moves(self, path):
        """All the moves after the first come in one event."""
        self.drag(path[:2], lets_go=False)
        moves = [dict(clientX=x, clientY=y, pointerId=1, pointerType="mouse", buttons=1, bubbles=True)
                 for x, y in path[2:]]
        self.run(f"""{{
          const moves = {json.dumps(moves)};
          const coalescedEvents = moves.map(move => new PointerEvent('pointermove', move));
          const merged = new PointerEvent('pointermove', {{ ...moves.at(-1), coalescedEvents }});
          document.querySelector('canvas').dispatchEvent(merged);
        }}""")
        self.mouse("mouseReleased", path[-1], False)

    def start_over(self):
        """Goes on from Day 1.20, which has to be in the past for that to drop anything."""
        self.run("runFrames(1, 100)")
        self.press("r")
        self.press("Home")
        self.run("document.querySelector('.past .primary').click()")

    def melted_by(self, *drags):
        self.start_over()
        for path in drags:
            self.drag(path)
        return self.melted()

    def melted(self):
        return FIRST_ICE - int(self.text(".ice").split()[0].replace(",", ""))

    def has_new_ridge_at(self, pixel):
        """Every old scar is more than two days old."""
        self.mouse("mouseMoved", pixel, False)
        return any(f"froze here {days}." in self.text(".hint") for days in (0, 1))


failures = []


def expect(is_right, what):
    print("ok    " if is_right else "FAILED", what)
    if not is_right:
        failures.append(what)


def slowly(start, end, moves):
    return [tuple(a + (b - a) * k / moves for a, b in zip(start, end)) for k in range(moves + 1)]


def roll_with_right_button(page):
    """It has to come first, while the page is still at Day 1.20. It rolls the globe back again."""
    scar, aside = (674, 321), (874, 521)
    page.press("p")
    for start, end in [(scar, aside), (aside, scar)]:
        page.mouse("mouseMoved", start, False)
        page.mouse("mousePressed", start, True, "right")
        for pixel in slowly(start, end, 4)[1:]:
            page.mouse("mouseMoved", pixel, True, "right")
            expect("froze" not in page.text(".hint"), f"nothing is lit during a roll, at {pixel}")

        page.mouse("mouseReleased", end, False, "right")
        expect(page.text(".hint") == "This ridge froze here 18.5 days ago.", "then the scar is lit")
        is_paused = page.run("""[...document.querySelectorAll('[aria-pressed=true]')]
          .some(button => button.textContent.trim() == 'Pause')""")
        expect(is_paused and page.text(".report").endswith(f" {FIRST_CRACKS} cracks running")
               and page.melted() == 0, "and the pause and the ice are as they were")

    page.press("p")


def thaw_out_of_window(page):
    left_half = [(1 + k * 40, 300 if k % 2 else 640) for k in range(16)]
    top_half = [(260 + k * 40, 240 if k % 2 else 390) for k in range(20)]
    for start, end, specks, far_side in [((1150, 480), (1900, 480), 26, left_half),
                                         ((640, 600), (640, 1080), 78, top_half)]:
        spared = page.melted_by(far_side)
        for moves in (1, 30):
            path = slowly(start, end, moves)
            melted = page.melted_by(path)
            expect(abs(melted - specks) <= 5, f"a thaw to {end} in {moves} moves melts {melted}")
            expect(page.melted_by(path, far_side) == melted + spared, "and none on the far side")


def thaw_in_merged_moves(page):
    for path in [[(300, 270), (300, 100), (1000, 100), (1000, 400)],
                 [(1000, 400), (1500, 300), (1500, 900), (200, 900), (400, 500), (700, 600)]]:
        apart = page.melted_by(path)
        page.start_over()
        page.drag_merging_moves(path)
        merged = page.melted()
        expect(merged == apart, f"a thaw melts {apart}, and {merged} if its moves are merged")


def scratch_out_of_window(page):
    page.run("document.querySelector('.tide input').focus()")
    page.press("m")
    page.press("h")
    page.press("Home")
    page.run("runFrames(1, 100)")  # With no tide, the ice relaxes.
    page.drag([(1150, 480), (1900, 480)], lets_go=False)
    page.run("runFrames(85, 100)")
    expect("No open cracks" in page.text(".report"), "a scratch heals while it's held outside")

    page.mouse("mouseReleased", (1900, 480), False)
    for pixel in [(1160, 480), (1279, 480)]:
        expect(page.has_new_ridge_at(pixel), f"it's cut at {pixel}")
    for pixel in [(1, 480), (175, 380), (340, 480)]:
        expect(not page.has_new_ridge_at(pixel), f"it isn't cut at {pixel}")


class Files(http.server.SimpleHTTPRequestHandler):
    def log_message(self, *_):
        pass


def main():
    signal.signal(signal.SIGALRM, lambda *_: sys.exit("the page took too long"))
    signal.alarm(600)
    files = functools.partial(Files, directory=os.environ["SITE"])
    server = http.server.ThreadingHTTPServer(("127.0.0.1", 0), files)
    threading.Thread(target=server.serve_forever, daemon=True).start()
    with tempfile.TemporaryDirectory(ignore_cleanup_errors=True) as profile:
        page = Page(f"http://127.0.0.1:{server.server_port}/", profile)
        try:
            roll_with_right_button(page)
            page.press("t")
            thaw_out_of_window(page)
            thaw_in_merged_moves(page)
            page.press("t")
            page.start_over()
            scratch_out_of_window(page)
        finally:
            page.browser.terminate()
            page.browser.wait()

    sys.exit(1 if failures else 0)


if __name__ == "__main__":
    main()
