import calls { Edit, ExportCall }
import tasks
import test_tabs { css }
import server/scenarios { wait }
import ../share/wording { Wording }
import ./asking
import ./following
import ./main { play }
import ./office { Office }
import ./users { colleague }

with scenarios, test_tabs

const rent = Wording { text: "How much is your rent?" }
const doctor = Wording { text: "Who is your doctor?" }

// Question 1 is open. Sam's 2 and Tia's 3 are waiting, and both are about the rent.
fn office_with_repeat() -> Office {
  office = Office(limit: 1)
  office.ask(["Do you live alone?", rent.text])
  _ = office.tia.send(Server.asking.ask(office.line_id, Wording { text: "What rent do you pay?" }))
  office
}

fn rewording(office: Office, to: Wording) -> ExportCall<Wording> {
  Server.asking.reword(office.line_id, 2, Edit.of(rent, to))
}

test "a question that another team needs keeps its words and kind, but not its reason or days" {
  play(() => {
    office = office_with_repeat()
    office.tia.send(office.withdrawal(3, repeat_of: 2))
    for changed in [doctor, Wording { ..rent, kind: :yes_or_no }] {
      expect office.sam.send(rewording(office, changed)) fails e and e.message.contains("Health")
    }

    tab = office.sam.open_tab("/claimants/{office.line_id}")
    tab.click("Reword question 2")
    tab.type(css("dialog textarea[required]"), doctor.text)
    tab.click("Save wording")
    expect tab.has_text(css("dialog"), "also needed by Health")

    _ = office.sam.send(rewording(office, Wording { ..rent, why: "To pay it.", days: 21 }))
    office.ann.send(office.reply(1))
    office.ann.send(office.reply(2, "£540"))
    inbox = office.tia.open_tab("/")
    expect inbox.texts(css("#to-read h3")) == ["How much is your rent?"]
    expect inbox.has_text(css("#to-read .reply"), "£540")
  })
}

test "a rewording that's refused names each team that needs the question, in order" {
  play(() => {
    (office, uma, asked) = (Office(limit: 1), colleague("uma", "Debt"), Wording { text: "Rent?" })
    office.ask(["Do you live alone?", asked.text])
    for staff in [office.tia, uma] {
      staff.send(Server.following.need_too(office.line_id, Seen.of(office.gist(2))))
    }

    change = Edit.of(asked, Wording { text: "Your rent?" })
    expect office.sam.send(Server.asking.reword(office.line_id, 2, change)) fails e
      and e.message
        == "This question is also needed by Debt and Health, so its words and kind of answer can't change. You can still change its reason and days."
  })
}

// With `is_late`, the page hasn't heard of the change. Otherwise it has, but she may not have seen.
test "a question isn't withdrawn as a repeat of one that's been reworded since it was shown" {
  play(() => {
    (office, is_late) = (office_with_repeat(), each(false, true))
    tab = office.tia.open_tab("/claimants/{office.line_id}")
    tab.click("Withdraw question 3")
    tab.type("Reason", "It repeats 2: How much is your rent?")
    if is_late {
      tab.set_network(:late_request(5s))
      tab.click("Withdraw it")
    }

    _ = office.sam.send(rewording(office, each(doctor, Wording { ..rent, kind: :yes_or_no })))
    wait(10s)
    if not is_late { tab.click("Withdraw it") }
    expect office.numbers() == ([1], [2, 3])

    // Now that she's been told, she can decide again.
    tab.click("Withdraw it")
    expect office.board().waiting.map(it => it.also_for) == [["Health"]]
  })
}

test "a team doesn't come to need a question that's been reworded since it was shown" {
  play(() => {
    (office, is_late) = (office_with_repeat(), each(false, true))
    tab = office.tia.open_tab("/claimants/{office.line_id}")
    if is_late {
      tab.set_network(:late_request(5s))
      tab.click("We need question 2 too")
    }

    _ = office.sam.send(rewording(office, each(doctor, Wording { ..rent, kind: :yes_or_no })))
    wait(10s)
    if not is_late { tab.click("We need question 2 too") }
    expect office.board().waiting[0].also_for.is_empty()
  })
}

test "a dialog's reason can be changed, and new days don't stop a withdrawal as a repeat" {
  play(() => {
    office = office_with_repeat()
    tab = office.tia.open_tab("/claimants/{office.line_id}")
    tab.click("Withdraw question 3")
    tab.type("Reason", "It repeats 1: Do you live alone?")
    tab.type("Reason", "It repeats 2: How much is your rent?")
    _ = office.sam.send(rewording(office, Wording { ..rent, why: "To pay it.", days: 21 }))
    wait(10s)
    tab.click("Withdraw it")
    expect office.board().waiting.map(it => it.also_for) == [["Health"]]
  })
}

test "a repeat isn't quietly dropped when its original is withdrawn under the dialog" {
  play(() => {
    office = office_with_repeat()
    tab = office.tia.open_tab("/claimants/{office.line_id}")
    tab.click("Withdraw question 3")
    tab.type("Reason", "It repeats 2: How much is your rent?")
    office.sam.send(office.withdrawal(2))
    wait(10s)
    tab.click("Withdraw it")
    expect office.numbers() == ([1], [3]) and tab.has_text(css("dialog"), "still needed")
  })
}

test "of a rewording and another team's need for the old words, just one is saved" {
  play(() => {
    office = office_with_repeat()
    needing = each(
      Server.following.need_too(office.line_id, Seen.of(office.gist(2))),
      office.withdrawal(3, repeat_of: 2),
    )
    simulate(only: [], () => {
      is_saved = tasks.map_index(2, i => {
        reply = if i == 0 {
          office.sam.post_call(rewording(office, doctor))
        } else {
          office.tia.post_call(needing)
        }

        reply.status() == 200
      })

      entry = copy office.board().waiting[0]
      expect is_saved[0] != is_saved[1]
      expect entry.wording == if is_saved[0] { doctor } else { rent }
      expect entry.also_for.has("Health") == is_saved[1]
    })
  })
}
