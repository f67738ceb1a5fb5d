#!/usr/bin/env python3
# Sends the largest reply that's allowed to the built server, reads it back, and checks that a larger
# file is refused.
import json, os, re, subprocess, time, urllib.error, urllib.request

URL = os.environ["URL"]
PASSWORD = "a long password"
LARGEST_FILE = 10_000_000


class Person:
    def __init__(self):
        self.browser = urllib.request.build_opener(urllib.request.HTTPCookieProcessor())

    def fetch(self, path, body=None, content_type="application/json"):
        headers = {"Content-Type": content_type, "Origin": URL}
        return self.browser.open(urllib.request.Request(URL + path, body, headers), timeout=60).read()

    def call(self, export, **arguments):
        return json.loads(self.fetch("/_calls/" + export, json.dumps(arguments).encode()) or "null")

    def reply(self, line_id, text, files):
        arguments = {"line_id": line_id, "number": 1, "answer": {"text": text}, "files": len(files)}
        parts = [(b'name="arguments"', json.dumps(arguments).encode())]
        parts += [(b'name="files"; filename="letter.pdf"', file) for file in files]
        body = b"".join(b"--cut\r\nContent-Disposition: form-data; %s\r\n\r\n%s\r\n" % it for it in parts)
        self.fetch("/_calls/replies/send", body + b"--cut--\r\n", "multipart/form-data; boundary=cut")


def wait_for_log(pattern):
    for _ in range(300):
        with open("server.log") as log:
            if found := re.search(pattern, log.read()):
                return found
        time.sleep(0.1)
    raise SystemExit(f"the server never logged {pattern}")


def check():
    wait_for_log("listening")
    staff, ann = Person(), Person()
    staff.call("account/sign_in", email="admin@example.com", password=PASSWORD)
    staff.call("teams/choose", team="Payments")
    details = {"name": "Ann Lee", "reference": "A1", "email": "ann@example.com"}
    line_id = staff.call("claimants/add", details=details)
    staff.call("asking/ask", line_id=line_id, wording={"text": "é" * 300, "why": "é" * 600})
    ann.call("reset/set_password", code=wait_for_log(r"/reset#([\w-]+)")[1], password=PASSWORD)
    ann.call("account/sign_in", email="ann@example.com", password=PASSWORD)
    ann.call("preferences/set_limit", limit=1)

    files = [b"%PDF-1.7".ljust(LARGEST_FILE, filler) for filler in (b"a", b"b", b"c")]
    try:
        ann.reply(line_id, "", [files[0] + b"!"])
        raise SystemExit("a file over the limit was taken")
    except urllib.error.HTTPError as refusal:
        assert (refusal.code, json.load(refusal)["message"]) == (400, "That file is too large.")

    ann.reply(line_id, "é" * 5_000, files)
    for place, file in enumerate(files):
        assert staff.fetch(f"/files/{line_id}/1/{place}") == file


settings = {"ADMIN_EMAIL": "admin@example.com", "ADMIN_PASSWORD": PASSWORD, "SMTP": "log"}
with open("server.log", "w") as log:
    server = subprocess.Popen([os.environ["PROGRAM"]], env=os.environ | settings, stdout=log, stderr=log)
try:
    check()
finally:
    server.kill()
    server.wait()
