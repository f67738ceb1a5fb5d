import calls { Seen }
import random
import tasks
import server/scenarios { checkpoint, kill, start, wait }
import ./days { march }
import ./desk
import ./history
import ./mailbox { mail_to }
import ./main { play }
import ./more_time
import ./office { Office }
import ./onboarding
import ./preferences
import ./samples { address, details }
import ./users { joined }

with scenarios

test "a helper's reply carries their name, even after they've been removed" {
  play(() => {
    office = Office(limit: 1)
    office.ask(["1?", "2?"])
    office.helper("bo").send(office.reply(1))
    office.ann.send(office.reply(2))
    office.ann.send(Server.helpers.remove(address("bo")))
    expect office.signatures() == ["Ann Lee", "bo (helper)"]
  })
}

test "a helper who has gone can't read, reply or accept again, even after a restart" {
  play(() => {
    office = Office(limit: 1)
    office.ask(["1?"])
    bo = office.helper("bo")
    expect bo.send(Server.desk.get(office.line_id)).cards.size == 1
    match each("removed", "steps down") {
      "removed" => office.ann.send(Server.helpers.remove(address("bo")))
      else => bo.send(Server.helpers.step_down(office.line_id))
    }

    if each(false, true) {
      kill()
      start([])
    }

    expect bo.send(Server.desk.get(office.line_id)) fails e and e.kind is :not_found
    expect bo.send(Server.history.get(office.line_id)) fails e and e.kind is :not_found
    expect bo.send(office.reply(1)) fails e and e.kind is :not_found
    expect bo.send(Server.more_time.add_week(office.line_id, 1, Seen.of(march(15)))) fails e
      and e.kind is :not_found
    expect bo.send(Server.helpers.accept(office.line_id, "bo")) fails e and e.kind is :not_found
  })
}

test "an invitation gives no access until it's accepted, and only its own address can accept it" {
  play(() => {
    (office, bo, mal) = (Office(limit: 1), joined("bo"), joined("mal"))
    office.ann.send(Server.helpers.invite(address("BO")))
    expect bo.send(Server.desk.get(office.line_id)) fails e and e.kind is :not_found
    expect mal.send(Server.helpers.accept(office.line_id, "mal")) fails e and e.kind is :not_found
    expect mal.send(Server.helpers.decline(office.line_id)) fails e and e.kind is :not_found
    bo.send(Server.helpers.decline(office.line_id))
    expect bo.send(Server.helpers.accept(office.line_id, "bo")) fails e and e.kind is :not_found
  })
}

test "a claimant has one helper, who isn't themselves or a staff account" {
  play(() => {
    office = Office()
    inviting_sam = Server.helpers.invite(address("sam"))
    expect office.ann.send(inviting_sam) fails e and e.message.contains("First choose")
    office.ann.send(Server.preferences.set_limit(1))
    expect office.ann.send(Server.helpers.invite(address("ann"))) fails e
      and e.message.contains("your own address")
    office.ann.send(inviting_sam)
    expect office.sam.send(Server.helpers.accept(office.line_id, "sam")) fails e
      and e.kind is :forbidden
    expect office.ann.send(Server.helpers.invite(address("bo"))) fails e
      and e.message.contains("a helper already")
  })
}

test "a helper can't change the claimant's choices, and an old Remove doesn't hit a new helper" {
  play(() => {
    office = Office(limit: 1)
    office.helper("bo").send(Server.helpers.step_down(office.line_id))
    cy = office.helper("cy")
    office.ann.send(Server.helpers.remove(address("bo")))
    expect cy.send(Server.preferences.set_limit(5)) fails e and e.kind is :not_found
    expect cy.send(Server.helpers.invite(address("di"))) fails e and e.kind is :not_found
    expect office.sam.send(Server.helpers.step_down(office.line_id)) fails e
      and e.kind is :forbidden
    expect cy.send(Server.desk.get(office.line_id)).limit == 1
  })
}

test "if a claimant and their helper reply at once, one counts, and just one question comes up" {
  play(() => {
    office = Office(limit: 1)
    office.ask(["1?", "2?", "3?"])
    senders = [copy office.ann, office.helper("bo")]
    simulate(only: [], () => {
      is_saved = tasks.map_index(2, i => senders[i].post_call(office.reply(1)).status() == 200)
      expect is_saved[0] != is_saved[1] and office.numbers() == ([2], [3])
      expect office.signatures() == [if is_saved[0] { "Ann Lee" } else { "bo (helper)" }]
    })
  })
}

test "a reply that races its helper's removal is saved with their name, or not at all" {
  play(() => {
    office = Office(limit: 1)
    office.ask(["1?", "2?"])
    bo = office.helper("bo")
    removal = Server.helpers.remove(address("bo"))
    simulate(only: [], () => {
      statuses = tasks.map_index(2, i => {
        if i == 0 {
          bo.post_call(office.reply(1)).status()
        } else {
          office.ann.post_call(removal).status()
        }
      })

      expect statuses[1] == 200 and office.board().helper is none
      if statuses[0] == 200 {
        expect office.signatures() == ["bo (helper)"] and office.numbers() == ([2], [])
      } else {
        expect statuses[0] == 404 and office.numbers() == ([1], [2])
      }
    })
  })
}

test "a claimant can send five invitations in 24 hours, and is told when they can send more" {
  play(() => {
    (office, cy) = (Office(limit: 1), joined("cy"))
    _ = office.sam.send(Server.onboarding.add(details("Cy", "C1", "cy")))
    cy.send(Server.preferences.set_limit(1))
    wait(1h)  // It's now a few seconds past 10:00.
    (since, inviting) = (checkpoint(), Server.helpers.invite(address("bo")))
    for _ in 0..5 {
      office.ann.send(inviting)
      wait(1m)
      office.ann.send(Server.helpers.remove(address("bo")))
    }

    if each(false, true) {
      kill()
      start([])
    }

    expect office.ann.send(Server.helpers.invite(address(each("bo", "di")))) fails e
      and e.message.ends_with("You can try again at 10:01 on Tuesday 2 March.")
    cy.send(Server.helpers.invite(address("ed")))
    wait(1m)
    expect ["bo", "di", "ed"].map(name => mail_to(name, since).size) == [5, 0, 1]

    wait(24h - 7m)
    expect office.ann.send(inviting) fails _
    wait(90s)
    office.ann.send(inviting)
  })
}

test "an invitation is mailed just if fewer than five went in the 24 hours before" (seed: u64) {
  set_time_limit(5m)
  play(() => {
    (office, guests) = (Office(limit: 1), [joined("bo"), joined("cy")])
    var dice = random.new(seed), hour = 0, sent_at = List<Int>()
    wait(1m)
    since = checkpoint()
    for _ in 0..25 {
      guest = dice.below(2)
      email = address(["bo", "cy"][guest])
      is_allowed = sent_at.count(at => hour - at < 24) < 5
      status = office.ann.post_call(Server.helpers.invite(email)).status()
      expect status == if is_allowed { 200 } else { 400 }
      if is_allowed { sent_at.push(hour) }
      wait(5s)
      expect since.outgoing_calls("MAIL").size == sent_at.size

      // However an invitation ends, it still counts.
      match dice.below(4) {
        0 if is_allowed => guests[guest].send(Server.helpers.decline(office.line_id))
        1 if is_allowed => guests[guest].send(Server.helpers.accept(office.line_id, "Guest"))
        2 => {
          kill()
          start([])
        }
        else => {}
      }

      office.ann.send(Server.helpers.remove(email))
      hours = [0, 0, 1, 5, 12][dice.below(5)]
      wait(1h * hours)
      hour += hours
    }
  })
}

test "of two invitations that race for the last of the five, one is sent" {
  play(() => {
    office = Office(limit: 1)
    for _ in 0..4 {
      office.ann.send(Server.helpers.invite(address("bo")))
      office.ann.send(Server.helpers.remove(address("bo")))
    }

    simulate(only: [], () => {
      statuses = tasks.map_index(2, i => {
        status = office.ann.post_call(Server.helpers.invite(address("guest{i}"))).status()
        office.ann.send(Server.helpers.remove(address("guest{i}")))
        status
      })

      expect statuses.sorted() == [200, 400]
    })
  })
}
