// Gives everyone an awkward name, and looks at each screen that shows one.
import calls { Seen }
import random { Rng }
import test_tabs { BrowserTab, css }
import server/scenarios { TestClient, checkpoint }
import ../share/wording { Wording }
import ./asking
import ./breaks
import ./clarifying
import ./days { march }
import ./helpers
import ./main { play }
import ./office { Office }
import ./onboarding
import ./people
import ./samples { address, details }
import ./state { UserName }
import ./teams
import ./users { chose_password, joined, signed_in }

with scenarios, test_tabs

const controls =
  "\u{202a}\u{202b}\u{202c}\u{202d}\u{202e}\u{2066}\u{2067}\u{2068}\u{2069}\u{1c}\u{85}"

const right_to_left = "\u{5d0}\u{644}\u{661}\u{7ca}\u{fb4f}\u{fefb}\u{1e900}\u{200f}\u{61c}"
const accent = '\u{301}'

// Each name runs from N to Z, which is how it's told from the page's own words.
fn awkward_name(edit dice: Rng, tag: Str) -> UserName {
  choices = "{controls}{right_to_left}\u{2029}(".chars.list()
  var name = "N{tag}"
  for _ in 0..=dice.below(4) { name.push_char(choices[dice.below(choices.size)]) }
  UserName("{name}{"{accent}".repeat(dice.below(12))} Z")
}

// Whether a browser would draw the page's own words as they're written. Outside a name there may be
// nothing that turns text round. Only an isolate keeps a name's direction in, and it has to hold
// just that name, with nothing that could end it early. Nor may accents pile up into other lines.
fn is_undisturbed(text: Str) -> Bool {
  var isolated: Text? = none
  for char in text.chars {
    if edit isolated is some(name) {
      if char == '\u{2069}' {
        if not name.starts_with("N") or not name.ends_with(" Z") { return false }
        isolated = none
      } else if controls.contains("{char}") or char == '\u{2029}' {
        return false
      } else {
        name.push_char(char)
      }
    } else if char == '\u{2068}' {
      isolated = ""
    } else if "{controls}{right_to_left}".contains("{char}") {
      return false
    }
  }

  isolated is none and not text.contains("{accent}".repeat(5))
}

// `tags` say whose names have to be there.
fn look(tab: BrowserTab, tags: [Str]) {
  text = tab.texts(css("body"))[0]
  expect is_undisturbed(text) and is_undisturbed(tab.title())
  for tag in tags { expect text.contains("N{tag}") }
}

fn awkward_colleague(edit dice: Rng, mailbox: Str, team: Str) -> TestClient {
  (since, name) = (checkpoint(), awkward_name(edit dice, mailbox))
  signed_in("admin").send(Server.people.create_account(name, "{mailbox}@example.com", :staff))
  colleague = chose_password(mailbox, since)
  colleague.send(Server.teams.choose(awkward_name(edit dice, team)))
  colleague
}

test "no name disturbs the words around it, on any screen" (seed: u64) {
  set_time_limit(5m)
  play(() => {
    var dice = random.new(seed)
    (sam, tia) =
      (awkward_colleague(edit dice, "sam", "pay"), awkward_colleague(edit dice, "tia", "care"))
    since = checkpoint()
    line_id = sam.send(Server.onboarding.add(details(awkward_name(edit dice, "ann"), "A1", "ann")))
    (office, bo) = (Office { sam, tia, ann: chose_password("ann", since), line_id }, joined("bo"))
    office.ask(["1?", "2?", "3?", "4?", "5?", "6?"])

    look_at_claimants_side(office, bo, awkward_name(edit dice, "bo"))
    look_at_office(office)
    look_at_refusals(office)
    look_at_break(office, [bo, office.ann, office.sam][dice.below(3)])

    tab = office.ann.open_tab("/settings")
    for button in ["Remove helper", "Remove"] {
      tab.click(button)
      look(tab, ["bo"])
    }
  })
}

// Ann doesn't understand question 1, and Bo answers 2.
fn look_at_claimants_side(office: Office, bo: TestClient, bos_name: UserName) {
  tab = office.ann.open_tab("/")
  look(tab, ["ann"])
  tab.click("Start")
  for button in ["I don't understand this", "Send it back"] {
    tab.click(button)
    look(tab, ["sam", "pay"])
  }

  office.ann.send(Server.helpers.invite(address("bo")))
  bos_tab = bo.open_tab("/")
  look(bos_tab, ["ann"])
  bo.send(Server.helpers.accept(office.line_id, bos_name))
  bo.send(office.reply(2))
  for path in ["/helping/{office.line_id}", "/helping/{office.line_id}/answers", "/helping"] {
    bos_tab.visit(path)
    look(bos_tab, ["ann", "bo"])
  }

  bos_tab.click(css(".helped button"))
  look(bos_tab, ["ann"])
  for it in [tab, bos_tab] { it.close() }
}

fn look_at_office(office: Office) {
  office.tia.send(office.withdrawal(4))
  office.tia.send(Server.asking.move_to_front(office.line_id, 6))
  tias_tab = office.tia.open_tab("/claimants/{office.line_id}")
  tias_tab.click("We need question 5 too")
  look(tias_tab, ["ann", "bo", "sam", "tia", "pay", "care"])

  tab = office.sam.open_tab("/")
  tab.click(css("button", text: "Ask again"))
  look(tab, ["ann", "bo", "tia", "pay", "care"])
  for path in ["/claimants", "/people"] {
    tab.visit(path)
    look(tab, ["ann", "bo"])
  }

  tab.visit("/account")
  tab.type("Your team", "N")
  look(tab, ["pay", "care"])
  for it in [tab, tias_tab] { it.close() }
}

// Each of these names a team.
fn look_at_refusals(office: Office) {
  (id, other) = (office.line_id, Wording { text: "Other?" })
  change = calls.Edit.of(Wording { text: "5?" }, other)
  expect office.tia.send(Server.asking.ask(id, Wording { text: "5?" })) fails e and names_team(e)
  expect office.tia.send(Server.clarifying.ask_again(id, 1, other)) fails e and names_team(e)
  for staff in [office.sam, office.tia] {
    expect staff.send(Server.asking.reword(id, 5, change)) fails e and names_team(e)
  }
}

fn names_team(refusal: calls.CallError) -> Bool {
  refusal.message.contains(" Z") and is_undisturbed(refusal.message)
}

fn look_at_break(office: Office, starter: TestClient) {
  starter.send(Server.breaks.start(office.line_id, march(8), Seen.of(march(1))))
  for tab in [
    office.ann.open_tab("/"),
    office.sam.open_tab("/claimants/{office.line_id}"),
    office.sam.open_tab("/"),
  ] {
    look(tab, ["ann"])
    tab.close()
  }
}
