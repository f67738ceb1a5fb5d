// A half-written reply is kept on the device, and its files aren't.
import calls { Seen }
import random { Rng }
import test_tabs { BrowserTab, css }
import server/scenarios { wait }
import ./breaks
import ./days { march }
import ./main { play }
import ./office { Office }
import ./preferences

with scenarios, test_tabs

const question = "Please send your tenancy agreement."
const card = "article[aria-label='Please send your tenancy agreement.']"

fn office_with_question() -> Office {
  office = Office(limit: 1)
  office.ask([question])
  office
}

fn choose_file(tab: BrowserTab) {
  tab.add_file("tenancy.pdf", "application/pdf", "%PDF-1.7 Rent is 540".bytes)
  if not tab.is_visible(css("{card} [type=file]")) { tab.click(css("{card} .attach summary")) }
  tab.type(css("{card} [type=file]"), "tenancy.pdf")
}

// Whether a warning shows above the button that sends the reply.
fn is_warned(tab: BrowserTab) -> Bool {
  tab.count(css("{card} .alert:has(~ .row > .primary)", showing: " again under ")) == 1
}

// Sends the reply, and returns its words and the names of its files, as they were saved.
fn send_reply(office: Office, tab: BrowserTab) -> (Text, List<Text>) {
  tab.click(css("{card} .primary"))
  :closed(:replied(reply)) = office.board().closed[0].stage else panic("it was sent")
  (reply.answer.text, reply.files.map(it => it.name))
}

// Each of these takes the card away, and brings it back.
type Interruption = past_answers | back | reload | break_starts | more_time

fn interrupt(office: Office, tab: BrowserTab, how: Interruption) {
  wait(1s)
  match how {
    :past_answers if tab.address() == "/" => {
      tab.click("Past answers")
      tab.click("Questions")
    }
    :past_answers => {
      tab.click("People you help")
      tab.click("Past answers for Ann Lee")
      tab.click("People you help")
      tab.click("Questions for Ann Lee")
    }
    :back => {
      tab.click("Your account")
      tab.back()
    }
    :reload => tab.reload()
    :break_starts => start_or_end_break(office)
    :more_time => tab.click(css("{card} button", text: "I need more time"))
  }

  unfold(tab)
}

fn unfold(tab: BrowserTab) {
  wait(5s)
  if not tab.is_visible(css(card)) { tab.click(css(".folded > summary")) }
}

// Gives Ann a second open question, which "I need more time" can put in front of the first.
fn fold_one_away(office: Office) {
  office.ann.send(Server.preferences.set_limit(2))
  office.ask(["Second?"])
  office.ann.send(Server.preferences.set_limit(1))
}

fn open_questions(office: Office, is_helper: Bool) -> BrowserTab {
  if is_helper {
    office.helper("bo").open_tab("/helping/{office.line_id}")
  } else {
    office.ann.open_tab("/")
  }
}

test "a reply that comes back without its file says so, until that's chosen again" {
  set_time_limit(5m)
  play(() => {
    (office, how) = (office_with_question(), Interruption.all[each(0..Interruption.all.size)])
    if how is :more_time { fold_one_away(office) }
    tab = open_questions(office, is_helper: each(false, true))
    tab.type(css("{card} textarea"), "See attached")
    choose_file(tab)
    expect not is_warned(tab)

    interrupt(office, tab, how)
    expect is_warned(tab)
    choose_file(tab)
    expect not is_warned(tab)
    expect send_reply(office, tab) == ("See attached", ["tenancy.pdf"])
  })
}

test "only someone who chose a file is warned, and they can send their words alone" {
  play(() => {
    (office, has_file) = (office_with_question(), each(false, true))
    tab = office.ann.open_tab("/")
    tab.type("Your answer", "I have no agreement")
    if has_file { choose_file(tab) }
    interrupt(office, tab, :past_answers)
    expect is_warned(tab) == has_file
    expect send_reply(office, tab) == ("I have no agreement", [])

    // The same words give the next card the same label.
    office.ask([question])
    wait(5s)
    expect tab.value("Your answer") == "" and not is_warned(tab)
  })
}

test "a reply that was only a file isn't sent without it, and keeps its warning" {
  play(() => {
    office = office_with_question()
    tab = open_questions(office, is_helper: true)
    choose_file(tab)
    interrupt(office, tab, :reload)
    expect tab.has_text(css(card), "Your file is no longer attached.")
    tab.click("Send reply")
    expect tab.is_visible("Write your answer first.") and is_warned(tab)
    expect tab.is_visible(question) and office.numbers() == ([1], [])
  })
}

test "a reply that's discarded doesn't leave its file for the next one" {
  play(() => {
    office = office_with_question()
    tab = office.ann.open_tab("/")
    choose_file(tab)
    interrupt(office, tab, :reload)
    choose_file(tab)
    tab.click("Discard")
    tab.click("Discard them all")
    tab.type("Your answer", "I have no agreement")
    expect not is_warned(tab) and send_reply(office, tab) == ("I have no agreement", [])
  })
}

test "whatever happens to a reply, she's warned just if a file that she chose won't go with it" (
  seed: u64,
) {
  set_time_limit(5m)
  play(() => {
    office = Office(limit: 1)
    var dice = random.new(seed)
    var writer = Writer { tab: office.ann.open_tab("/"), other_tab: office.ann.open_tab("/") }
    for _ in 0..2 {
      if office.board().on_break is not none { start_or_end_break(office) }
      office.ask([question])
      writer.has_chosen = false
      for _ in 0..2 + dice.below(8) {
        writer.find_reply()
        writer.take_step(office, edit dice)
      }

      writer.find_reply()
      writer.tab.type(css("{card} textarea"), "See attached")
      was_warned = is_warned(writer.tab)
      (_, files) = send_reply(office, writer.tab)
      expect was_warned == (writer.has_chosen and files.is_empty())
      expect writer.has_chosen or files.is_empty()
    }
  })
}

// `has_chosen` says whether she has chosen a file for the reply, and not discarded it.
data Writer { tab: BrowserTab, other_tab: BrowserTab, has_chosen: Bool = false }

// A reply that has been in another tab may wait to be asked for.
fn Writer.find_reply(self) {
  unfold(@tab)
  if @tab.is_visible("Continue here") { @tab.click("Continue here") }
}

fn Writer.take_step(edit self, office: Office, edit dice: Rng) {
  match dice.below(10) {
    0 | 1 => {
      choose_file(@tab)
      @has_chosen = true
    }
    2 => @tab.type(css("{card} textarea"), ["", "See"][dice.below(2)])
    3 => @tab.click(css("{card} .primary + button"))  // "I don't understand this", or back again
    4 => start_or_end_break(office)
    5 | 6 => {
      (@tab, @other_tab) = (@other_tab, @tab)
      if dice.below(2) == 0 {
        @other_tab.close()
        @other_tab = office.ann.open_tab("/answers")
      }

      if @tab.address() != "/" { @tab.click("Questions") }
    }
    7 if @tab.is_visible("Discard") => {
      @tab.click("Discard")
      if @tab.is_visible("Discard them all") { @tab.click("Discard them all") }
      @has_chosen = false
    }
    else => interrupt(office, @tab, [Interruption.past_answers, :back, :reload][dice.below(3)])
  }
}

fn start_or_end_break(office: Office) {
  office.sam.send(
    if office.board().on_break is none {
      Server.breaks.start(office.line_id, march(8), Seen.of(march(1)))
    } else {
      Server.breaks.end(office.line_id, Seen.of(march(8)))
    }
  )
}
