// A question is drawn on the lines that it was typed on. These need Chromium, for its layout.
import test_tabs { BrowserTab, css }
import server/scenarios { wait }
import ../share/wording { Wording }
import ./asking
import ./clarifying
import ./main { play }
import ./office { Office }

with scenarios, test_tabs

const list = "Which of these do you pay, and how much?\nRent\nService charge\nCouncil tax"

// How many lines the list takes, where it's drawn as `selector`. `one_line` is in the same type.
fn lines_of_list(tab: BrowserTab, selector: Str, one_line: F64) -> F64 {
  (tab.bounding_box(css(selector, showing: "Council tax")).height / one_line).round()
}

fn height(tab: BrowserTab, selector: Str, text: Str) -> F64 {
  tab.bounding_box(css(selector, showing: text)).height
}

test "a list in a question keeps its lines, and is still the same question without them" {
  set_time_limit(5m)
  play(() => {
    office = Office(limit: 1)
    office.ask(["Tenancy?", list])
    ann = office.ann.open_tab("/")
    on_card = height(ann, "h2", "Tenancy?")
    office.ann.send(office.reply(1))
    wait(5s)
    expect lines_of_list(ann, "h2", on_card) == 4.0
    sam = office.sam.open_tab("/claimants/{office.line_id}")
    expect lines_of_list(sam, "h3", height(sam, "h3", "Tenancy?")) == 4.0
    on_one_line = Server.asking.ask(office.line_id, Wording { text: list.replace("\n", " ") })
    expect office.sam.send(on_one_line) fails e and e.message.contains("already asked")

    ann.click("I don't understand this")
    ann.click("Send it back")
    ann.click("Past answers")
    expect lines_of_list(ann, "h2", height(ann, "h2", "Tenancy?")) == 4.0
    sam.click("Inbox")
    expect lines_of_list(sam, "h3", height(sam, "h3", "Tenancy?")) == 4.0

    _ = office.sam.send(Server.clarifying.ask_again(office.line_id, 2, Wording { text: "Bills?" }))
    ann.click("Questions")
    expect lines_of_list(ann, ".earlier", height(ann, "p", "From sam")) == 4.0
  })
}
