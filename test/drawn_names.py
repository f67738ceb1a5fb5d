#!/usr/bin/env python3
# Reads a helper's signature from left to right, by where Chromium draws each of its characters.
import json, os, re
import chromium
from built_server import PASSWORD, URL, Person, chose_password, serving

# Each name, and its letters as they should be drawn from left to right.
NAMES = {
    "Ann Lee\u202e": "Ann Lee",
    "Ann Lee\u2067": "Ann Lee",
    "Ann Lee\u2069\u202e": "Ann Lee",
    "Ann Lee\u2029\u202e": "Ann Lee",
    "ليلى": "ليلى"[::-1],
    "דוד כהן 2": "דוד כהן 2"[::-1],
}

READ_AS_DRAWN = """(selector => {
  const element = document.querySelector(selector), drawn = []
  if (!element) return null
  const texts = document.createTreeWalker(element, NodeFilter.SHOW_TEXT), range = new Range()
  while (texts.nextNode()) {
    for (let i = 0; i < texts.currentNode.length; i++) {
      range.setStart(texts.currentNode, i)
      range.setEnd(texts.currentNode, i + 1)
      const box = range.getBoundingClientRect()
      if (box.width > 0) drawn.push([box.left + box.right, texts.currentNode.data[i]])
    }
  }
  return drawn.sort((a, b) => a[0] - b[0]).map(it => it[1]).join("")
})"""


def check_drawn(browser, person, path, selector, pattern):
    browser.open(person, URL + path)
    drawn = " ".join(browser.wait_for(f"{READ_AS_DRAWN}({json.dumps(selector)})").split())
    assert re.fullmatch(pattern, drawn), f"{path} reads {drawn!r}, and not {pattern!r}"


if not chromium.PATH:
    with open(os.environ["SKIP_FILE"], "w") as reason:
        reason.write("Chromium isn't installed")
    exit()

with serving(), chromium.running() as browser:
    sam = Person()
    sam.call("account/sign_in", email="admin@example.com", password=PASSWORD)
    sam.call("teams/choose", team="Payments")
    sam.call("people/create_account", name="Bo", email="bo@example.com", role="member")
    bo = chose_password("bo@example.com")

    for i, (name, letters) in enumerate(NAMES.items()):
        details = {"name": "Ann Lee", "reference": f"A{i}", "email": f"ann{i}@example.com"}
        line_id = sam.call("onboarding/add", details=details)
        sam.call("asking/ask", line_id=line_id, wording={"text": "Please send your tenancy agreement."})
        ann = chose_password(details["email"])
        ann.call("preferences/set_limit", limit=1)
        ann.call("helpers/invite", email="bo@example.com")
        bo.call("helpers/accept", line_id=line_id, name=name)
        bo.reply(line_id, "I will.", [])
        offer = bo.call("breaks/offer", line_id=line_id)
        bo.call("breaks/start", line_id=line_id, back_on=offer["latest"], seen=offer["from"])

        board, signed = f"/claimants/{line_id}", rf"{letters} \(helper\)"
        for person, path in [(sam, "/"), (sam, board), (ann, "/answers"), (bo, f"/helping/{line_id}/answers")]:
            check_drawn(browser, person, path, ".signature", rf"Sent by {signed} on \d+ \w+ 2\d\d\d")
        check_drawn(browser, ann, "/", "#started-by", rf"{signed} started it\.")
        check_drawn(browser, sam, board, "#on-break > p", rf"On a break, back on [\w ]+\. {signed} started it\.")
        sam.call("following/mark_done", line_id=line_id, number=1)
