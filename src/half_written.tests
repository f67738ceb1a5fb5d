// A half-written reply is kept on the device, and its files aren't.
import calls { Seen }
import test_tabs { BrowserTab, css }
import server/scenarios { wait }
import ./breaks
import ./line { march }
import ./main { play }
import ./office { Office }
import ./preferences

with scenarios, test_tabs

const question = "Please send your tenancy agreement."
const card = "article[aria-label='Please send your tenancy agreement.']"

fn office_with_question() -> Office {
  office = Office(limit: 1)
  office.ask([question])
  office
}

fn choose_file(tab: BrowserTab) {
  tab.add_file("tenancy.pdf", "application/pdf", "%PDF-1.7 Rent is 540".bytes)
  if not tab.is_visible(css("{card} [type=file]")) { tab.click(css("{card} .attach summary")) }
  tab.type(css("{card} [type=file]"), "tenancy.pdf")
}

// Whether a warning shows above the button that sends the reply.
fn is_warned(tab: BrowserTab) -> Bool {
  tab.count(css("{card} .alert:has(~ .row > .primary)", showing: " again under ")) == 1
}

// Sends the reply, and returns its words and the names of its files, as they were saved.
fn send_reply(office: Office, tab: BrowserTab) -> (Text, List<Text>) {
  tab.click(css("{card} .primary"))
  :closed(:replied(reply)) = office.board().closed[0].stage else panic("it was sent")
  (reply.answer.text, reply.files.map(it => it.name))
}

// Each of these takes the card away, and brings it back.
type Interruption = past_answers | back | reload | break_starts | more_time

fn interrupt(office: Office, tab: BrowserTab, how: Interruption) {
  wait(1s)
  match how {
    :past_answers if tab.address() == "/" => {
      tab.click("Past answers")
      tab.click("Questions")
    }
    :past_answers => {
      tab.click("People you help")
      tab.click("Past answers for Ann Lee")
      tab.click("People you help")
      tab.click("Questions for Ann Lee")
    }
    :back => {
      tab.click("Your account")
      tab.back()
    }
    :reload => tab.reload()
    :break_starts =>
      office.sam.send(Server.breaks.start(office.line_id, march(8), Seen.of(march(1))))
    :more_time => tab.click(css("{card} button", text: "I need more time"))
  }

  unfold(tab)
}

fn unfold(tab: BrowserTab) {
  wait(5s)
  if not tab.is_visible(css(card)) { tab.click(css(".folded > summary")) }
}

// Gives Ann a second open question, which "I need more time" can put in front of the first.
fn fold_one_away(office: Office) {
  office.ann.send(Server.preferences.set_limit(2))
  office.ask(["Second?"])
  office.ann.send(Server.preferences.set_limit(1))
}

fn open_questions(office: Office, is_helper: Bool) -> BrowserTab {
  if is_helper {
    office.helper("bo").open_tab("/helping/{office.line_id}")
  } else {
    office.ann.open_tab("/")
  }
}

test "a reply that comes back without its file says so, until that's chosen again" {
  set_time_limit(5m)
  play(() => {
    (office, how) = (office_with_question(), Interruption.all[each(0..Interruption.all.size)])
    if how is :more_time { fold_one_away(office) }
    tab = open_questions(office, is_helper: each(false, true))
    tab.type(css("{card} textarea"), "See attached")
    choose_file(tab)
    expect not is_warned(tab)

    interrupt(office, tab, how)
    expect is_warned(tab)
    choose_file(tab)
    expect not is_warned(tab)
    expect send_reply(office, tab) == ("See attached", ["tenancy.pdf"])
  })
}

test "only someone who chose a file is warned, and they can send their words alone" {
  play(() => {
    (office, has_file) = (office_with_question(), each(false, true))
    tab = office.ann.open_tab("/")
    tab.type("Your answer", "I have no agreement")
    if has_file { choose_file(tab) }
    interrupt(office, tab, :past_answers)
    expect is_warned(tab) == has_file
    expect send_reply(office, tab) == ("I have no agreement", [])

    // The same words give the next card the same label.
    office.ask([question])
    wait(5s)
    expect tab.value("Your answer") == "" and not is_warned(tab)
  })
}
