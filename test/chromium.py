"""Opens the built site in Chromium, for the scripts beside this."""
import contextlib, functools, http.server, json, os, shutil, signal, subprocess, sys, tempfile
import threading, time


class Tab:
    """A tab of a new Chromium, driven over its debugging pipe."""

    def __init__(self, chromium, profile, url):
        flags = ["--headless", "--no-sandbox", "--remote-debugging-pipe", f"--user-data-dir={profile}"]
        self.browser = subprocess.Popen(
            ["sh", "-c", 'exec "$@" 3<&0 4>&1 >/dev/null 2>&1', "sh", chromium, *flags],
            stdin=subprocess.PIPE, stdout=subprocess.PIPE)
        self.session = {}
        target = self.call("Target.createTarget", url=url)
        self.session = self.call("Target.attachToTarget", flatten=True, **target)

    def call(self, method, **params):
        request = {"id": 1, "method": method, "params": params, **self.session}
        self.browser.stdin.write(json.dumps(request).encode() + b"\0")
        self.browser.stdin.flush()
        while True:
            reply = json.loads(b"".join(iter(self.next_byte, b"\0")))
            if "id" in reply:
                return reply["result"]

    def next_byte(self):
        return self.browser.stdout.read(1) or sys.exit("Chromium stopped.")

    def run(self, code):
        return self.call("Runtime.evaluate", expression=code, returnByValue=True)["result"]["value"]

    def wait_for(self, selector):
        while not self.run(f"document.querySelector({selector!r}) != null"):
            time.sleep(0.05)

    def click(self, selector):
        self.wait_for(selector)
        self.run(f"document.querySelector({selector!r}).click(), true")

    def close(self):
        self.browser.stdin.close()
        self.browser.wait()


class QuietFiles(http.server.SimpleHTTPRequestHandler):
    def log_message(self, *_):
        pass


@contextlib.contextmanager
def open_site():
    signal.alarm(120)
    chromium = os.environ.get("CHROME_PATH") or shutil.which("chromium")
    if not chromium:
        sys.exit("This needs chromium on the PATH, or CHROME_PATH.")

    files = functools.partial(QuietFiles, directory=os.environ["SITE"])
    server = http.server.ThreadingHTTPServer(("127.0.0.1", 0), files)
    threading.Thread(target=server.serve_forever, daemon=True).start()
    with tempfile.TemporaryDirectory(ignore_cleanup_errors=True) as profile:
        tab = Tab(chromium, profile, f"http://127.0.0.1:{server.server_port}/")
        try:
            yield tab
        finally:
            tab.close()
