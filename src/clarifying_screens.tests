// What the pages show when a question is asked again.
import test_tabs { css }
import server/scenarios
import ../share/wording { Wording }
import ./clarifying { Unclear }
import ./main { play }

with scenarios, test_tabs

const lead_in = "This is a clearer way of asking an earlier question, which was:"

test "a clearer question's card gives the earlier words, and the board links the two" {
  play(() => {
    case = Unclear(is_needed_by_health: true)
    office = case.office
    _ = office.sam.send(case.asking_again())
    for tab in [office.ann.open_tab("/"), case.bo.open_tab("/helping/{office.line_id}")] {
      expect tab.texts(css(".question h2")) == ["How much rent do you pay each month?"]
      expect tab.texts(css(".earlier")) == ["{lead_in} “What are your eligible housing costs?”"]
    }

    board = office.tia.open_tab("/claimants/{office.line_id}")
    expect board.texts(css("#open .asked-again")) == ["A clearer way of asking question 1"]
    expect board.texts(css("#closed .asked-again")) == ["Asked again as question 2"]
    expect board.texts(css("#open .badge")) == ["Payments", "Health"]
  })
}

test "a question that's asked a third time gives the second's words, and a new one gives none" {
  play(() => {
    case = Unclear()
    office = case.office
    _ = case.uma.send(case.asking_again(wording: Wording { text: "Do you pay rent?" }))
    case.bo.send(case.not_understanding(2))
    _ = office.sam.send(case.asking_again(2))
    office.ask(["Who is your doctor?"])
    ann = office.ann.open_tab("/")
    expect ann.texts(css(".earlier")) == ["{lead_in} “Do you pay rent?”"]
    expect office.sam.open_tab("/claimants/{office.line_id}").texts(css("#closed .asked-again"))
      == [
        "A clearer way of asking question 1",
        "Asked again as question 3",
        "Asked again as question 2",
      ]

    ann.type("Your answer", "£540")
    ann.click("Send reply")
    expect ann.texts(css(".question h2")) == ["Who is your doctor?"]
    expect ann.count(css(".earlier")) == 0
  })
}
