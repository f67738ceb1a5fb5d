#!/usr/bin/env python3
# Sends the largest reply that's allowed to the built server, reads it back, and checks that a larger
# file is refused.
import json, urllib.error
from built_server import PASSWORD, Person, chose_password, serving

LARGEST_FILE = 10_000_000

with serving():
    staff = Person()
    staff.call("account/sign_in", email="admin@example.com", password=PASSWORD)
    staff.call("teams/choose", team="Payments")
    details = {"name": "Ann Lee", "reference": "A1", "email": "ann@example.com"}
    line_id = staff.call("onboarding/add", details=details)
    staff.call("asking/ask", line_id=line_id, wording={"text": "é" * 300, "why": "é" * 600})
    ann = chose_password("ann@example.com")
    ann.call("preferences/set_limit", limit=1)

    files = [b"%PDF-1.7".ljust(LARGEST_FILE, filler) for filler in (b"a", b"b", b"c")]
    try:
        ann.reply(line_id, "", [files[0] + b"!"])
        raise SystemExit("a file over the limit was taken")
    except urllib.error.HTTPError as refusal:
        assert (refusal.code, json.load(refusal)["message"]) == (400, "That file is too large.")

    ann.reply(line_id, "é" * 5_000, files)
    for place, file in enumerate(files):
        assert staff.fetch(f"/files/{line_id}/1/{place}") == file
