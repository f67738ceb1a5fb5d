# Just enough of Chromium's DevTools protocol to open a page and ask how it's drawn.
import contextlib, json, os, shutil, signal, subprocess, time

PATH = os.environ.get("CHROME_PATH") or shutil.which("chromium") or shutil.which("google-chrome")


class Browser:
    def __init__(self, process):
        self.process, self.count, self.session = process, 0, {}

    def send(self, method, **params):
        self.count += 1
        request = {"id": self.count, "method": method, "params": params, **self.session}
        self.process.stdin.write(json.dumps(request).encode() + b"\0")
        self.process.stdin.flush()
        while True:
            message = json.loads(b"".join(iter(self.read_byte, b"\0")))
            if message.get("id") == self.count:
                assert "result" in message, message
                return message["result"]

    def read_byte(self):
        return self.process.stdout.read(1) or exit("Chromium has stopped")

    # Returns the script's value, as soon as that's not null.
    def wait_for(self, script):
        for _ in range(600):
            result = self.send("Runtime.evaluate", expression=script, returnByValue=True)["result"]
            if result.get("value") is not None:
                return result["value"]
            time.sleep(0.1)
        exit(f"the page never answered {script}")

    # Each page gets a new tab, so that nothing of the last one can answer for it.
    def open(self, person, url):
        if self.session:
            self.send("Page.close")
        self.session = {}
        target = self.send("Target.createTarget", url="about:blank")
        self.session = self.send("Target.attachToTarget", **target, flatten=True)
        for cookie in person.cookies.cookiejar:
            self.send("Network.setCookie", name=cookie.name, value=cookie.value, url=url, path="/")
        self.send("Page.navigate", url=url)


# Chromium reads from descriptor 3 and writes to 4. Its sandbox can't start as root, as in CI, and
# it only opens this app.
@contextlib.contextmanager
def running():
    flags = ["--headless", "--no-sandbox", "--remote-debugging-pipe", "--user-data-dir=profile", "--window-size=1280,800"]
    command = ["sh", "-c", 'exec "$@" 3<&0 4>&1 >chromium.log 2>&1', "sh", PATH, *flags]
    signal.signal(signal.SIGALRM, lambda *_: exit("Chromium took too long"))
    signal.alarm(240)
    with subprocess.Popen(command, stdin=subprocess.PIPE, stdout=subprocess.PIPE) as process:
        try:
            yield Browser(process)
        finally:
            process.terminate()
