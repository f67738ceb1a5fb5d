# What the scripts share: running the built server, and calling it as the page would.
import contextlib, json, os, re, subprocess, time, urllib.request

URL = os.environ["URL"]
PASSWORD = "a long password"


class Person:
    def __init__(self):
        self.cookies = urllib.request.HTTPCookieProcessor()
        self.browser = urllib.request.build_opener(self.cookies)

    def fetch(self, path, body=None, content_type="application/json"):
        headers = {"Content-Type": content_type, "Origin": URL}
        return self.browser.open(urllib.request.Request(URL + path, body, headers), timeout=60).read()

    def call(self, export, **arguments):
        return json.loads(self.fetch("/_calls/" + export, json.dumps(arguments).encode()) or "null")

    def reply(self, line_id, text, files):
        arguments = {"line_id": line_id, "number": 1, "answer": {"text": text}, "files": len(files)}
        parts = [(b'name="arguments"', json.dumps(arguments).encode())]
        parts += [(b'name="files"; filename="letter.pdf"', file) for file in files]
        body = b"".join(b"--cut\r\nContent-Disposition: form-data; %s\r\n\r\n%s\r\n" % it for it in parts)
        self.fetch("/_calls/replies/send", body + b"--cut--\r\n", "multipart/form-data; boundary=cut")


def wait_for_log(pattern):
    for _ in range(300):
        with open("server.log") as log:
            if found := re.search(pattern, log.read()):
                return found
        time.sleep(0.1)
    raise SystemExit(f"the server never logged {pattern}")


# Returns someone who has used the password link that was mailed to this address.
def chose_password(address):
    person, code = Person(), wait_for_log(rf"(?s){re.escape(address)}.*?/reset#([\w-]+)")[1]
    person.call("reset/set_password", code=code, password=PASSWORD)
    person.call("account/sign_in", email=address, password=PASSWORD)
    return person


@contextlib.contextmanager
def serving():
    settings = {"ADMIN_EMAIL": "admin@example.com", "ADMIN_PASSWORD": PASSWORD, "SMTP": "log"}
    with open("server.log", "w") as log:
        server = subprocess.Popen([os.environ["PROGRAM"]], env=os.environ | settings, stdout=log, stderr=log)
    try:
        wait_for_log("listening")
        yield
    finally:
        server.kill()
        server.wait()
