// The mail to someone who could already sign in when a claim was put on their account.
import calls { Edit }
import random
import server/scenarios { checkpoint, set_peer, wait }
import ./mailbox { mail_to, wait_for_mail }
import ./main { play }
import ./office { Office }
import ./onboarding
import ./samples { details }
import ./users { joined }

with scenarios

test "someone who already has an account is mailed once to choose a limit" {
  play(() => {
    (office, _) = (Office(), joined("bo"))
    (since, saved) = (checkpoint(), details("Bo Chan", "QX77", "bo"))
    line_id = if each("added", "corrected") == "added" {
      office.sam.send(Server.onboarding.add(saved))
    } else {
      office.correct(_ => saved)
      office.line_id
    }

    wait_for_mail()
    [mail] = mail_to("bo", since) else panic("Bo should get one mail")
    expect mail.body.contains("sign in and choose")
    expect not mail.contains("Chan") and not mail.contains("QX77")

    renaming = Edit.of(saved, details("Bo Chen", "QX77", "bo"))
    _ = office.sam.send(Server.onboarding.correct(line_id, renaming))
    wait_for_mail()
    expect mail_to("bo", since).size == 1
  })
}

// Cy has no account, so he's sent password links instead.
const names: List<Text> = ["ann", "bo", "cy"]

test "whoever a claim comes to is asked to start once, as soon as they can sign in" (seed: u64) {
  set_time_limit(5m)
  play(() => {
    (since, office, _) = (checkpoint(), Office(), joined("bo"))
    var dice = random.new(seed), is_disabled = [false, false], expected = [1, 0, 0]
    var holder = 0, is_told = true
    wait(1m)
    for _ in 0..12 {
      if dice.below(2) == 0 {
        next = dice.below(3)
        office.move_claim(names[next])
        if next != holder { (holder, is_told) = (next, false) }
      } else {
        who = dice.below(2)
        is_disabled[who] = dice.below(2) == 0
        office.sam.send(office.disabling(names[who], is_disabled[who]))
      }

      if not is_told and holder < 2 and not is_disabled[holder] {
        expected[holder] += 1
        is_told = true
      }

      wait(1m)
      for i, name in names {
        expect mail_to(name, since).count(it => it.contains("sign in and choose")) == expected[i]
      }
    }
  })
}

test "a claim that moves while the relay is down brings one mail, to where it ends up" {
  play(() => {
    (office, _, _) = (Office(), joined("bo"), joined("di"))
    wait(1m)
    since = checkpoint()
    set_peer("smtp", :down)
    for name in ["bo", "di", "bo", "di"] {
      office.move_claim(name)
      wait(1m)
    }

    set_peer("smtp", each(:ok, :slow(5s)))
    wait(90m)
    expect (mail_to("bo", since).size, mail_to("di", since).size) == (0, 1)
  })
}
