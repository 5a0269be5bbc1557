#!/usr/bin/env python3
"""Checks that what's printed can be read on white paper. A page test can't see a text's color."""
import functools, http.server, json, os, shutil, signal, subprocess, sys, tempfile, threading, time

# Lists the texts whose contrast with white is under 4.5, as WCAG works it out.
FAINT_TEXTS = """(() => {
  for (const it of document.getAnimations()) if (it instanceof CSSTransition) it.finish();
  const paper = new OffscreenCanvas(1, 1).getContext("2d");
  const linear = c => c <= 0.04045 ? c / 12.92 : ((c + 0.055) / 1.055) ** 2.4;
  const contrast = color => {
    for (const ink of ["white", color]) { paper.fillStyle = ink; paper.fillRect(0, 0, 1, 1); }
    const [r, g, b] = [...paper.getImageData(0, 0, 1, 1).data].map(c => linear(c / 255));
    return 1.05 / (0.2126 * r + 0.7152 * g + 0.0722 * b + 0.05);
  };
  const hasText = it => [...it.childNodes].some(node => node instanceof Text && node.data.trim());
  return [...document.querySelectorAll("body *")]
    .filter(it => hasText(it) && it.checkVisibility() && contrast(getComputedStyle(it).color) < 4.5)
    .map(it => it.textContent.trim());
})()"""


class Tab:
    """A tab of a new Chromium, driven over its debugging pipe."""

    def __init__(self, chromium, profile, url):
        flags = ["--headless", "--no-sandbox", "--remote-debugging-pipe", f"--user-data-dir={profile}"]
        self.browser = subprocess.Popen(
            ["sh", "-c", 'exec "$@" 3<&0 4>&1 >/dev/null 2>&1', "sh", chromium, *flags],
            stdin=subprocess.PIPE, stdout=subprocess.PIPE)
        self.session = {}
        target = self.call("Target.createTarget", url=url)
        self.session = self.call("Target.attachToTarget", flatten=True, **target)

    def call(self, method, **params):
        request = {"id": 1, "method": method, "params": params, **self.session}
        self.browser.stdin.write(json.dumps(request).encode() + b"\0")
        self.browser.stdin.flush()
        while True:
            reply = json.loads(b"".join(iter(self.next_byte, b"\0")))
            if "id" in reply:
                return reply["result"]

    def next_byte(self):
        return self.browser.stdout.read(1) or sys.exit("Chromium stopped.")

    def run(self, code):
        return self.call("Runtime.evaluate", expression=code, returnByValue=True)["result"]["value"]

    def wait_for(self, selector):
        while not self.run(f"document.querySelector({selector!r}) != null"):
            time.sleep(0.05)

    def click(self, selector):
        self.wait_for(selector)
        self.run(f"document.querySelector({selector!r}).click(), true")

    def close(self):
        self.browser.stdin.close()
        self.browser.wait()


class QuietFiles(http.server.SimpleHTTPRequestHandler):
    def log_message(self, *_):
        pass


def faint_texts(tab):
    # The first plan has six sounds, and two more bring out the last two colors.
    for sound in [6, 7]:
        tab.click("[aria-label='Add a sound to the Gaming PC']")
        tab.click("[role=menuitem]")
        tab.wait_for(f".matrix .sound-{sound}")

    tab.click(".verdict button")
    tab.wait_for(".changes")
    tab.call("Emulation.setEmulatedMedia", media="print")
    faint = tab.run(FAINT_TEXTS)
    tab.click("aside [role=tab]:last-of-type")
    tab.wait_for("aside section label")
    return faint + tab.run(FAINT_TEXTS)


def main():
    signal.alarm(120)
    chromium = os.environ.get("CHROME_PATH") or shutil.which("chromium")
    if not chromium:
        sys.exit("This needs chromium on the PATH, or CHROME_PATH.")

    files = functools.partial(QuietFiles, directory=os.environ["SITE"])
    server = http.server.ThreadingHTTPServer(("127.0.0.1", 0), files)
    threading.Thread(target=server.serve_forever, daemon=True).start()
    with tempfile.TemporaryDirectory(ignore_cleanup_errors=True) as profile:
        tab = Tab(chromium, profile, f"http://127.0.0.1:{server.server_port}/")
        try:
            faint = faint_texts(tab)
        finally:
            tab.close()

    if faint:
        sys.exit(f"These are too faint on paper: {', '.join(sorted(set(faint)))}")


main()
