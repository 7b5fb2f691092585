#!/usr/bin/env python3
# Saved tariffs outlast a browser that's killed. A page test can't kill its browser, so this drives
# a Chromium of its own.
import contextlib, functools, http.server, json, os, shutil, signal, subprocess, sys, tempfile
import threading, time

chromium = shutil.which(os.environ.get("CHROME_PATH", "chromium"))
if not chromium:
    with open(os.environ["SKIP_FILE"], "w") as reason:
        reason.write("Chromium wasn't found.")
    sys.exit()


class Site(http.server.SimpleHTTPRequestHandler):
    def log_message(self, *_):
        pass


class Tab:
    def __init__(self, browser, address):
        self.browser, self.calls, self.session = browser, 0, {}
        target = self.call("Target.createTarget", url="about:blank")
        self.session = self.call("Target.attachToTarget", flatten=True, **target)
        self.call("Page.navigate", url=address)

    # Chromium ends each message with a zero byte, and sends events among its replies.
    def call(self, method, **params):
        self.calls += 1
        request = {"id": self.calls, "method": method, "params": params, **self.session}
        self.browser.stdin.write(json.dumps(request).encode() + b"\0")
        self.browser.stdin.flush()
        while True:
            reply = json.loads(b"".join(iter(lambda: self.browser.stdout.read(1) or b"\0", b"\0")))
            if reply.get("id") == self.calls:
                return reply["result"]

    def run(self, script):
        reply = self.call("Runtime.evaluate", expression=script, returnByValue=True)
        return reply["result"].get("value")

    def wait_for(self, script, expected):
        deadline = time.monotonic() + 20
        while (found := self.run(script)) != expected:
            assert time.monotonic() < deadline, f"expected {expected}, but found {found}"
            time.sleep(0.1)

    def expect_first_choices(self, names):
        choices = "[...document.querySelectorAll('.masthead option')].map(choice => choice.text)"
        self.wait_for(f"{choices}.slice(0, {len(names)})", names)

    def save_as(self, name):
        self.run("document.querySelector('.masthead .primary').click()")
        self.wait_for("document.activeElement.matches('dialog input')", True)
        self.call("Input.insertText", text=name)
        self.wait_for("document.querySelector('dialog .primary').disabled", False)
        self.run("document.querySelector('dialog .primary').click()")
        self.expect_first_choices([name])


@contextlib.contextmanager
def tab_until_killed(profile, address):
    flags = ["--headless", "--no-sandbox", "--disable-background-networking"]
    flags += ["--remote-debugging-pipe", f"--user-data-dir={profile}"]
    browser = subprocess.Popen(
        ["sh", "-c", 'exec "$@" 3<&0 4>&1 >/dev/null 2>&1', "sh", chromium, *flags],
        stdin=subprocess.PIPE,
        stdout=subprocess.PIPE,
        start_new_session=True,
    )
    try:
        yield Tab(browser, address)
    finally:
        os.killpg(browser.pid, signal.SIGKILL)
        browser.wait()


handler = functools.partial(Site, directory=os.environ["SITE"])
server = http.server.ThreadingHTTPServer(("127.0.0.1", 0), handler)
threading.Thread(target=server.serve_forever, daemon=True).start()
address = f"http://127.0.0.1:{server.server_port}/"

with tempfile.TemporaryDirectory(ignore_cleanup_errors=True) as profile:
    with tab_until_killed(profile, address) as tab:
        tab.expect_first_choices(["Cheap nights"])

        # Chromium writes out its local storage soon after the first change, and then waits longer.
        for name in ["One", "Two"]:
            tab.save_as(name)
            time.sleep(8)

    with tab_until_killed(profile, address) as tab:
        tab.expect_first_choices(["Two", "One", "Cheap nights"])
