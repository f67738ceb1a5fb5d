// A question is drawn on the lines that it was typed on. These need Chromium, for its layout.
import test_tabs { BrowserTab, css }
import server/scenarios { wait }
import ../share/wording { Wording }
import ./asking
import ./clarifying
import ./main { play }
import ./office { Office }

with scenarios, test_tabs

const list = "Which of these do you pay, and how much?\nRent\nService charge\nCouncil tax"

// How many lines the list takes, where it's drawn as `selector`. `one_line` is in the same type.
fn lines_of_list(tab: BrowserTab, selector: Str, one_line: F64) -> F64 {
  (tab.bounding_box(css(selector, showing: "Council tax")).height / one_line).round()
}

fn height(tab: BrowserTab, selector: Str, text: Str) -> F64 {
  tab.bounding_box(css(selector, showing: text)).height
}

test "a list in a question keeps its lines, and is still the same question without them" {
  set_time_limit(5m)
  play(() => {
    office = Office(limit: 1)
    office.ask(["Tenancy?", list])
    ann = office.ann.open_tab("/")
    on_card = height(ann, "h2", "Tenancy?")
    office.ann.send(office.reply(1))
    wait(5s)
    expect lines_of_list(ann, "h2", on_card) == 4.0
    sam = office.sam.open_tab("/claimants/{office.line_id}")
    expect lines_of_list(sam, "h3", height(sam, "h3", "Tenancy?")) == 4.0
    on_one_line = Server.asking.ask(office.line_id, Wording { text: list.replace("\n", " ") })
    expect office.sam.send(on_one_line) fails e and e.message.contains("already asked")

    ann.click("I don't understand this")
    ann.click("Send it back")
    ann.click("Past answers")
    expect lines_of_list(ann, "h2", height(ann, "h2", "Tenancy?")) == 4.0
    sam.click("Inbox")
    expect lines_of_list(sam, "h3", height(sam, "h3", "Tenancy?")) == 4.0

    _ = office.sam.send(Server.clarifying.ask_again(office.line_id, 2, Wording { text: "Bills?" }))
    ann.click("Questions")
    expect lines_of_list(ann, ".earlier > span", height(ann, "p", "From sam")) == 4.0
  })
}

// On one line these would take far less height than the smallest type does on nine.
const tall = "Rent\n2\n3\n4\n\n6\n7\n8\n9"
const least_line_height = 14.0

// Finds the words wherever they are, so it needn't be told of a new place. A menu's option can only
// have one line.
fn expect_tall(tab: BrowserTab, places: Int) {
  boxes = tab.bounding_boxes(css("main :not(option, textarea, :has(*))", showing: "Rent"))
  expect boxes.size == places and boxes.all(it => it.height >= 9.0 * least_line_height)
}

test "wherever a question's words are shown, they're on the lines that they were typed on" {
  set_time_limit(5m)
  play(() => {
    office = Office(limit: 1)
    office.ask([tall, "{tall} waiting"])
    wait(24h * 15)
    (ann, sam) = (office.ann.open_tab("/"), office.sam.open_tab("/"))
    expect_tall(ann, 1)
    expect_tall(sam, 1)  // It's overdue.
    ann.click("Take a break")
    ann.type("Day back", "2027-03-20")
    expect_tall(ann, 2)
    ann.click("Not now")

    sam.click("Ann Lee")
    sam.type("Question", "Rent?")
    expect_tall(sam, 4)  // Each is also offered as a possible repeat.
    sam.type("Question", "")
    sam.click("Withdraw question 2")
    expect_tall(sam, 3)
    sam.click("Withdraw it")

    ann.click("I don't understand this")
    ann.click("Send it back")
    sam.click("Inbox")
    expect_tall(sam, 1)
    _ = office.sam.send(Server.clarifying.ask_again(office.line_id, 1, Wording { text: "Bills?" }))
    for path in ["/answers", "/"] {
      ann.visit(path)
      expect_tall(ann, 1)
    }
  })
}
