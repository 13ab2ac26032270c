"""Opens the built site in Chromium, for what Stet's page tests can't arrange or see."""
import contextlib
import functools
import http.server
import json
import os
import shutil
import signal
import subprocess
import tempfile
import threading
import time

SECONDS_FOR_A_BROWSER = 240
SECONDS_FOR_A_WAIT = 30

# The steps and readings that a tab's JavaScript can use.
HELPERS = """
  window.all = selector => [...document.querySelectorAll(selector)]
  window.texts = selector => all(selector).map(it => it.textContent.trim())
  window.labeled = (selector, label) =>
    all(selector).find(it => (it.ariaLabel ?? it.textContent.trim()) === label)
"""


class Files(http.server.SimpleHTTPRequestHandler):
    def log_message(self, *_):
        pass


def find_chromium():
    names = [os.environ.get("CHROME"), os.environ.get("CHROME_PATH")]
    names += ["chrome-headless-shell", "chromium", "chromium-browser", "google-chrome"]
    for name in names:
        if name and shutil.which(name):
            return name
    raise SystemExit("This needs Chromium, on PATH or in CHROME_PATH.")


def give_up(*_):
    raise TimeoutError("Chromium has stopped answering.")


@contextlib.contextmanager
def open_browser():
    """Starts a browser that has nothing saved, and serves it the folder in SITE."""
    files = functools.partial(Files, directory=os.environ["SITE"])
    server = http.server.ThreadingHTTPServer(("127.0.0.1", 0), files)
    threading.Thread(target=server.serve_forever, daemon=True).start()
    signal.signal(signal.SIGALRM, give_up)
    signal.alarm(SECONDS_FOR_A_BROWSER)
    with server, tempfile.TemporaryDirectory(ignore_cleanup_errors=True) as profile:
        flags = ["--headless", "--remote-debugging-pipe", f"--user-data-dir={profile}"]
        flags += ["--disable-background-networking", "--disable-background-timer-throttling"]
        if os.environ.get("STET_NO_BROWSER_SANDBOX"):
            flags.append("--no-sandbox")

        # Chromium reads its commands from descriptor 3, and answers on 4.
        shell = ["sh", "-c", 'exec "$@" 3<&0 4>&1 </dev/null >/dev/null 2>&1', "sh"]
        process = subprocess.Popen(
            shell + [find_chromium()] + flags, stdin=subprocess.PIPE, stdout=subprocess.PIPE
        )
        try:
            yield Browser(process, f"http://127.0.0.1:{server.server_port}/")
        finally:
            process.terminate()
            process.wait()
            server.shutdown()
            signal.alarm(0)


class Browser:
    def __init__(self, process, address):
        self.process, self.address, self.calls = process, address, 0

    def call(self, method, session=None, **params):
        """Sends a command of the DevTools protocol, and returns its result."""
        self.calls += 1
        command = {"id": self.calls, "method": method, "params": params}
        if session:
            command["sessionId"] = session
        self.process.stdin.write(json.dumps(command).encode() + b"\0")
        self.process.stdin.flush()
        while (reply := self.read_message()).get("id") != self.calls:
            pass
        assert "result" in reply, reply
        return reply["result"]

    def read_message(self):
        message = bytearray()
        while (byte := self.process.stdout.read(1)) != b"\0":
            assert byte, "Chromium has exited."
            message += byte
        return json.loads(message)


class Tab:
    def __init__(self, browser, before_page=""):
        """Opens the page. The JavaScript in `before_page` runs first, at each load."""
        target = browser.call("Target.createTarget", url="about:blank", newWindow=True)
        session = browser.call("Target.attachToTarget", flatten=True, **target)["sessionId"]
        self.call = functools.partial(browser.call, session=session)
        self.address = browser.address
        self.call("Page.enable")
        self.call("Page.addScriptToEvaluateOnNewDocument", source=f"{HELPERS};{before_page}")
        self.load()

    def load(self):
        self.run("window.isLeaving = true")
        self.call("Page.navigate", url=self.address)
        self.wait_for("!window.isLeaving && document.querySelector('.chooser')")

    def run(self, script):
        reply = self.call("Runtime.evaluate", expression=script, awaitPromise=True, returnByValue=True)
        assert "exceptionDetails" not in reply, reply["result"]
        return reply["result"].get("value")

    def wait_for(self, condition):
        deadline = time.monotonic() + SECONDS_FOR_A_WAIT
        while not self.run(f"Boolean({condition})"):
            assert time.monotonic() < deadline, f"This never came true: {condition}"
            time.sleep(0.02)

    def texts(self, selector):
        return self.run(f"texts({json.dumps(selector)})")

    def find(self, selector, label):
        element = f"labeled({json.dumps(selector)}, {json.dumps(label)})"
        self.wait_for(element)
        return element

    def click(self, label):
        self.run(self.find("button, [role^=menuitem]", label) + ".click()")

    def type(self, label, text):
        self.run(f"{{ const field = {self.find('label', label)}.control; field.focus(); field.select() }}")
        self.call("Input.insertText", text=text)

    def wait_until_saved(self):
        """The page objects to being closed for as long as it has work that isn't on disk."""
        self.wait_for("dispatchEvent(new Event('beforeunload', { cancelable: true }))")

    @contextlib.contextmanager
    def failing_saves(self):
        """Makes this tab's saves fail while other tabs' work, which is how two versions come about.

        Every use of the browser's database begins with a call of `transaction`, so this takes that
        method away. It's put back once the page has warned that a save failed.
        """
        self.run("window.real = IDBDatabase.prototype.transaction; IDBDatabase.prototype.transaction = null")
        yield
        self.wait_for("all('.unsaved').length")
        self.run("IDBDatabase.prototype.transaction = real")

    def wait_for_title(self, title):
        self.wait_for(f"texts('.chooser')[0] === {json.dumps(title)}")

    def rename(self, title):
        self.click("Settings")
        self.type("Name", title)
        self.click("Save")

    def open_backup(self, text):
        self.run(f"""{{
          const chosen = new DataTransfer(), [field] = all('input[type=file]')
          chosen.items.add(new File([{json.dumps(text)}], 'backup.json'))
          field.files = chosen.files
          field.dispatchEvent(new Event('change', {{ bubbles: true }}))
        }}""")
        self.wait_for_title(json.loads(text)["settings"]["title"])
        self.wait_until_saved()

    def create_experiment(self, name):
        self.click("Set up my own experiment")
        for label, text in [("Name", name), ("Last frame", "100"), ("Minutes per frame", "10")]:
            self.type(label, text)
        self.click("Create")
        self.wait_for_title(name)
        self.wait_until_saved()
