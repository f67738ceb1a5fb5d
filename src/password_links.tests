// The link with which a new claimant chooses their password.
import calls { Edit }
import random { Rng }
import tasks
import test_tabs { css }
import server/saved_state
import server/scenarios { Checkpoint, TestClient, anonymous, checkpoint, kill, start, wait }
import ./board
import ./days { march }
import ./mailbox { link_codes }
import ./main { play }
import ./office { Office }
import ./onboarding
import ./people
import ./preferences
import ./reset
import ./samples { details }
import ./users { id_of, signed_in, used_link }

with scenarios, test_tabs

const offer = "Send another invitation"

// Dee is a claimant whom Sam has just added.
data Dee { office: Office, line_id: Text, since: Checkpoint, mailbox: Text = "dee" }

fn Dee.new() -> Dee {
  (office, since) = (Office(limit: 1), checkpoint())
  line_id = office.sam.send(Server.onboarding.add(details("Dee", "D1", "dee")))
  wait(1m)
  Dee { office, line_id, since }
}

fn Dee.codes(self) -> List<Text> {
  wait(1m)
  link_codes(@mailbox, @since)
}

fn Dee.choose_password(self) -> TestClient {
  used_link(@mailbox, @codes().last() else panic("she has been sent a link"))
}

// Her status in the table, whether her board says that her invitation has expired, and whether it
// offers another.
fn Dee.shown(self) -> (Text, Bool, Bool) {
  tab = @office.sam.open_tab("/claimants")
  [_, status] = tab.texts(css("tbody .badge")) else panic("Ann and Dee have one each")
  tab.click("Dee")
  on_board = (tab.has_text(css("main"), "Invitation expired"), tab.is_visible(offer))
  tab.close()
  (status, on_board.0, on_board.1)
}

test "enabling a claimant who hasn't used their invitation mails them a new one" {
  play(() => {
    dee = Dee()
    dee.office.sam.send(dee.office.disabling("dee"))
    wait(each(0h, 24h * 8))
    expect dee.shown() == ("Can't sign in", false, false)

    since = checkpoint()
    for name in ["dee", "ann"] {
      dee.office.sam.send(dee.office.disabling(name))
      dee.office.sam.send(dee.office.disabling(name, false))
    }

    wait(15m)
    expect since.outgoing_calls("MAIL").size == 1 and link_codes("dee", since).size == 1
    expect dee.shown() == ("Not started", false, false)
    signed_in_dee = dee.choose_password()
    expect dee.shown() == ("Not started", false, false)
    signed_in_dee.send(Server.preferences.set_limit(1))
    expect dee.shown() == ("Has room", false, false)
  })
}

test "staff are shown that an invitation has run out, and can send another with a new week" {
  play(() => {
    dee = Dee()
    wait(24h * 6)
    expect dee.shown() == ("Not started", false, false)
    wait(24h * 2)
    if each(false, true) {
      kill()
      start([])
    }

    expect dee.shown() == ("Invitation expired", true, true)
    (since, tab) = (checkpoint(), dee.office.sam.open_tab("/claimants/{dee.line_id}"))
    tab.click(offer)
    expect not tab.is_visible(offer)
    tab.close()
    wait(15m)
    expect since.outgoing_calls("MAIL").size == 1
    expect dee.shown() == ("Not started", false, false)

    wait(24h * 6)
    _ = dee.choose_password()
    wait(24h * 8)
    expect dee.shown() == ("Not started", false, false)
  })
}

test "two people who send another at once send one, and none goes to someone who can't use it" {
  play(() => {
    dee = Dee()
    wait(24h * 8)
    (staff, inviting) =
      ([dee.office.sam, dee.office.tia], Server.onboarding.send_new_link(dee.line_id))
    simulate(only: [], () => {
      expect tasks.map_index(2, i => staff[i].post_call(inviting).status()) == [200, 200]
      wait(1m)
      staff[1].send(inviting)
      expect dee.codes().size == 2 and dee.has_working_link()
    })

    staff[0].send(dee.office.disabling("dee"))
    expect staff[0].send(inviting) fails e and e.message == "Their account is disabled."
    expect staff[0].send(Server.onboarding.send_new_link(dee.office.line_id)) fails e
      and e.message == "They can already sign in."
  })
}

test "an invitation counts as expired after just a week, or if an earlier release sent it" {
  sent_at = march(1).start_of_day()
  var db = State {}, tx = saved_state.fake_tx("sam", sent_at)
  id = password_reset.invite(edit tx, "dee@example.com", members.allowed_by_app(), database).id
  expect has_expired(db, tx.members, id, sent_at)
  db.password_links.put(id, sent_at)
  expect not has_expired(db, tx.members, id, march(8).start_of_day() - 1ms)
  expect has_expired(db, tx.members, id, march(8).start_of_day())
}

test "whatever is done to an account, staff are told just when its newest link doesn't work" (
  seed: u64,
) {
  set_time_limit(5m)
  play(() => {
    var dee = Dee(), dice = random.new(seed), is_disabled = false
    for _ in 0..8 {
      dee.take_step(edit dice, edit is_disabled)
      works = dee.has_working_link()
      expect dee.shown() == match (is_disabled, works) {
        (true, _) => ("Can't sign in", false, false)
        (false, true) => ("Not started", false, false)
        (false, false) => ("Invitation expired", true, true)
      }
    }
  })
}

// This asks the link itself. A password that's too short is refused without using it up.
fn Dee.has_working_link(self) -> Bool {
  code = @codes().last() else return false
  anonymous().post_call(Server.reset.set_password(code, "x")).contains("too short")
}

// Each way in which a link may be sent or ended. Some are refused while she's disabled.
fn Dee.take_step(edit self, edit dice: Rng, edit is_disabled: Bool) {
  (sam, email) = (@office.sam, "{@mailbox}@example.com")
  saved = sam.send(Server.board.get(@line_id)).details
  match dice.below(12) {
    0..=2 => {
      is_disabled = not is_disabled and dice.below(4) > 0
      sam.send(@office.disabling(@mailbox, is_disabled))
    }
    3 => _ = sam.post_call(Server.onboarding.correct(@line_id, Edit.of(saved, saved)))
    4 => {
      @mailbox = if @mailbox == "dee" { "di" } else { "dee" }
      _ = sam.send(
        Server.onboarding.correct(@line_id, Edit.of(saved, details("Dee", "D1", @mailbox)))
      )
      is_disabled = false  // It's a new account.
    }
    5 => _ = sam.post_call(Server.people.create_account("Dee", email, :member))
    6 => anonymous().send(Server.reset.send_link(email))
    7 => signed_in("admin").send(Server.people.set_role(id_of(sam, @mailbox), :member))
    8 => {
      tab = sam.open_tab("/claimants/{@line_id}")
      if tab.is_visible(offer) { tab.click(offer) }
      tab.close()
    }
    else => {
      kill()
      wait(24h * [1, 3, 4, 7][dice.below(4)])
      start([])
      @office.sam = signed_in("sam")  // A session lasts only 30 days.
    }
  }
}
