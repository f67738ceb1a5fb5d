// What the pages show when a question is asked again.
import calls { Seen }
import test_tabs { css }
import server/scenarios { TestClient, kill, start, wait }
import ../share/wording { Wording }
import ./asking
import ./breaks
import ./clarifying { Unclear, housing, rent, to_deal_with }
import ./days { march }
import ./following
import ./main { play }
import ./office { Office }
import ./onboarding
import ./pages { texts_at }
import ./preferences
import ./samples { details }
import ./users { joined }

with scenarios, test_tabs

const lead_in = "This is a clearer way of asking an earlier question, which was:"

test "a clearer question's card gives the earlier words, and the board links the two" {
  play(() => {
    case = Unclear(is_needed_by_health: true)
    office = case.office
    _ = office.sam.send(case.asking_again())
    for tab in [office.ann.open_tab("/"), case.bo.open_tab("/helping/{office.line_id}")] {
      expect tab.texts(css(".question h2")) == ["How much rent do you pay each month?"]
      expect tab.texts(css(".earlier")) == ["{lead_in} “What are your eligible housing costs?”"]
    }

    board = office.tia.open_tab("/claimants/{office.line_id}")
    expect board.texts(css("#open .asked-again")) == ["A clearer way of asking question 1"]
    expect board.texts(css("#closed .asked-again")) == ["Asked again as question 2"]
    expect board.texts(css("#open .badge")) == ["Payments", "Health"]
  })
}

test "a question that's asked a third time gives the second's words, and a new one gives none" {
  play(() => {
    case = Unclear()
    office = case.office
    _ = case.uma.send(case.asking_again(wording: Wording { text: "Do you pay rent?" }))
    case.bo.send(case.not_understanding(2))
    _ = office.sam.send(case.asking_again(2))
    office.ask(["Who is your doctor?"])
    ann = office.ann.open_tab("/")
    expect ann.texts(css(".earlier")) == ["{lead_in} “Do you pay rent?”"]
    expect office.sam.open_tab("/claimants/{office.line_id}").texts(css("#closed .asked-again"))
      == [
        "A clearer way of asking question 1",
        "Asked again as question 3",
        "Asked again as question 2",
      ]

    ann.type("Your answer", "£540")
    ann.click("Send reply")
    expect ann.texts(css(".question h2")) == ["Who is your doctor?"]
    expect ann.count(css(".earlier")) == 0
  })
}

const in_inbox = "Ask again about question 1 for Ann Lee"
const on_board = "Ask again about question 1"
const words_field = "dialog textarea[required]"
const days_field = "dialog input[inputmode]"
const send = "Send the clearer question"

// How many "Ask again" buttons someone has in their inbox, and on Ann's board.
fn buttons(case: Unclear, staff: TestClient) -> List<Int> {
  ["/", "/claimants/{case.office.line_id}"].map(path => {
    texts_at(staff, path, "button").count(text => text == "Ask again")
  })
}

test "the form in the inbox shows the reply and the old question, and says what's wrong with a new one" {
  play(() => {
    case = Unclear()
    tab = case.office.sam.open_tab("/")
    tab.click(in_inbox)
    expect tab.value(css(words_field)) == housing.text and tab.value(css(days_field)) == "14"
    expect tab.has_text(css("dialog .reply"), "Which costs?")
    expect tab.has_text(css("dialog .forecast"), "it will reach them straight away")
    tab.click(send)
    expect tab.has_text(css("dialog"), "Put it another way.")
    for (text, count, why) in [
      ("what are your  ELIGIBLE housing costs?", "14", "Put it another way."),
      (" ", "14", "Ask one thing"),
      ("Rent?", "6", "Give them from 7 to 28 days."),
    ] {
      tab.type(css(words_field), text)
      tab.type(css(days_field), count)
      tab.click(send)
      expect tab.has_text(css("dialog"), why) and to_deal_with(case.uma) == [1]
    }

    tab.type(css(words_field), rent.text)
    tab.type(css(days_field), "14")
    tab.click(send)
    expect tab.count(css("dialog")) == 0 and tab.is_visible("It's asked again, as question 2.")
    expect tab.texts(css(".stats dd")) == ["0", "1", "0", "0"]
    expect case.office.board().open[0].wording == rent and case.office.reply_dates() == [march(22)]
  })
}

test "the board offers it after Done, and each form starts with all of its own question" {
  play(() => {
    case = Unclear()
    Office { sam, line_id, .. } = case.office
    sam.send(Server.following.mark_done(line_id, 1))
    tab = case.uma.open_tab("/claimants/{line_id}")
    tab.click(on_board)
    tab.type(css(words_field), "Do you pay rent?")
    tab.type(css("dialog textarea:not([required])"), "To pay it.")
    tab.type(css("dialog select"), "Yes or no")
    tab.type(css(days_field), "7")
    tab.click(send)
    clearer = Wording { text: "Do you pay rent?", why: "To pay it.", kind: :yes_or_no, days: 7 }
    expect case.office.board().open.map(it => (it.wording, it.asker)) == [(clearer, "uma")]
    expect not tab.is_visible(on_board) and tab.count(css("dialog")) == 0

    case.bo.send(case.not_understanding(2))
    inbox = sam.open_tab("/")
    inbox.click("Ask again about question 2 for Ann Lee")
    expect inbox.value(css(words_field)) == "Do you pay rent?"
    inbox.type(css(words_field), "Is your home rented?")
    inbox.click(send)
    expect case.office.board().open[0].wording
      == Wording { ..clearer, text: "Is your home rented?" }
  })
}

test "only the team that asked has the button, only by an unclear reply, and only until it's used" {
  play(() => {
    case = Unclear(is_needed_by_health: true)
    office = case.office
    office.ask(["Answered?", "Withdrawn?"])
    office.ann.send(office.reply(2))
    office.tia.send(office.withdrawal(3))
    expect to_deal_with(office.sam) == [1, 2, 3] and to_deal_with(office.tia) == [1]
    expect buttons(case, office.sam) == [1, 1] and buttons(case, office.tia) == [0, 0]
    _ = office.sam.send(case.asking_again())
    kill()
    start([])
    expect buttons(case, office.sam) == [0, 0] and buttons(case, office.tia) == [0, 0]
  })
}

test "someone whose form is open as a colleague asks again keeps their words, and is told" {
  play(() => {
    (case, is_inbox) = (Unclear(), each(true, false))
    tab = case.uma.open_tab(if is_inbox { "/" } else { "/claimants/{case.office.line_id}" })
    tab.click(if is_inbox { in_inbox } else { on_board })
    tab.type(css(words_field), "Do you pay rent?")
    _ = case.office.sam.send(case.asking_again())
    wait(10s)
    tab.click(send)
    expect tab.has_text(css("dialog"), "That has already been asked again, as question 2.")
    expect tab.value(css(words_field)) == "Do you pay rent?" and case.office.numbers() == ([2], [])
  })
}

test "a clearer question whose confirmation is lost is sent once, and isn't called a second try" {
  play(() => {
    case = Unclear()
    tab = case.office.sam.open_tab("/")
    tab.click(in_inbox)
    tab.type(css(words_field), rent.text)
    tab.set_network(:lost_reply(1))
    tab.click(send)
    wait(30s)
    expect tab.count(css("dialog")) == 0 and case.office.numbers() == ([2], [])
  })
}

test "the form says when a clearer question will have to wait" {
  play(() => {
    case = Unclear(waiting: ["2?", "3?", "4?"])
    tab = case.office.sam.open_tab("/")
    tab.click(in_inbox)
    expect tab.texts(css("dialog .forecast")) == [
      "It goes ahead of anything in line. It will reach them after 1 more reply. Their time starts then.",
    ]
    case.bo.send(Server.breaks.start(case.office.line_id, march(12), Seen.of(march(8))))
    wait(10s)
    expect tab.has_text(css("dialog .forecast"), "It will wait while they're on a break.")
  })
}

test "words that were typed for one claimant aren't in the form for another" {
  play(() => {
    (case, cy) = (Unclear(), joined("cy"))
    sam = case.office.sam
    line_id = sam.send(Server.onboarding.add(details("Cy", "C1", "cy")))
    cy.send(Server.preferences.set_limit(1))
    _ = sam.send(Server.asking.ask(line_id, Wording { text: "Domicile?" }))
    cy.send(Unclear { ..case, office: Office { ..case.office, line_id } }.not_understanding(1))

    tab = sam.open_tab("/")
    tab.click(in_inbox)
    tab.type(css(words_field), "Do you pay rent, Ann?")
    tab.press("escape")
    tab.click("Ask again about question 1 for Cy")
    expect tab.value(css(words_field)) == "Domicile?" and tab.is_visible("Ask Cy again")
  })
}
