import tasks
import test_tabs { open_tab }
import server/scenarios { checkpoint }
import ./account
import ./helpers
import ./main { play }
import ./office { Office }
import ./onboarding
import ./people
import ./samples { address, details }
import ./users { added, chose_password, id_of, joined, signed_in }

test "an admin invites someone as staff, demotes them, and disables them"
    with scenarios, test_tabs {
  play(() => {
    (office, since) = (signed_in("admin").open_tab("/account"), checkpoint())
    office.click("People")
    office.type("Their name", "ann")
    office.type("Their email", "ann@example.com")
    office.type("Their role", "staff")
    office.click("Invite")

    ann = chose_password("ann", since)
    expect ann.send(Server.people.list()).size == 2
    office.click("Make ann@example.com member")
    expect ann.send(Server.people.list()) fails e and e.kind is :forbidden
    office.click("Disable ann@example.com")
    expect ann.send(Server.people.list()) fails e and e.kind is :signed_out
  })
}

test "staff can't give a role, or change their equals or an admin" with scenarios {
  play(() => {
    ((ann, _), _) = (added("ann", :staff), added("bo", :staff))
    inviting = Server.people.create_account("cy", "cy@example.com", :staff)
    expect ann.send(inviting) fails e and e.kind is :forbidden
    for person in ann.send(Server.people.list()) {
      expect ann.send(Server.people.set_disabled(person.id, true)) fails e and e.kind is :forbidden
    }
  })
}

test "an admin can disable another, even the first, but not themselves" with scenarios {
  play(() => {
    ((ann, ann_id), first) = (added("ann", :admin), signed_in("admin"))
    ann.send(Server.people.set_disabled(id_of(ann, "admin"), true))
    expect first.send(Server.people.list()) fails e and e.kind is :signed_out
    expect ann.send(Server.people.set_disabled(ann_id, true)) fails e and e.kind is :forbidden
  })
}

test "a claimant's or a helper's account can't be made staff" with scenarios {
  play(() => {
    (office, admin) = (Office(limit: 1), signed_in("admin"))
    _ = (office.helper("bo"), office.sam.send(Server.onboarding.add(details("Cy", "C1", "cy"))))
    expect admin.send(Server.people.set_role(id_of(admin, each("ann", "bo")), :staff)) fails e
      and e.message.contains("work address")
    expect admin.send(Server.people.create_account("Cy", "cy@example.com", :staff)) fails e
      and e.message.contains("work address")
  })
}

test "staff can delete an unused invitation, unless it's a claimant's" with scenarios {
  play(() => {
    ((sam, _), since) = (added("sam", :staff), checkpoint())
    _ = sam.send(Server.onboarding.add(details("Ann Lee", "A1", "ann")))
    sam.send(Server.people.create_account("Bo", "bo@example.com", :member))
    sam.send(Server.people.delete_account(id_of(sam, "bo")))
    expect sam.send(Server.people.delete_account(id_of(sam, "ann"))) fails e and e.kind is :invalid
    expect chose_password("ann", since).send(Server.account.me()).is_claimant
  })
}

test "someone who accepts as they're made staff ends up a helper or staff, and not both"
    with scenarios {
  play(() => {
    (office, admin, bo) = (Office(limit: 1), signed_in("admin"), joined("bo"))
    office.ann.send(Server.helpers.invite(address("bo")))
    accepting = Server.helpers.accept(office.line_id, "bo")
    promoting = Server.people.set_role(id_of(admin, "bo"), :staff)
    simulate(only: [], () => {
      replies = tasks.map_index(2, i => if i == 0 {
        bo.post_call(accepting)
      } else {
        admin.post_call(promoting)
      })

      expect replies.map(it => it.status()) is [200, 400] | [403, 200]
      expect bo.send(Server.account.me()).is_staff == (office.board().helper is none)
    })
  })
}
