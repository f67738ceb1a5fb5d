import test_tabs { css }
import server/scenarios { anonymous, checkpoint }
import ./account { joined, mailed_code, signed_in }
import ./main { play }
import ./people { invited }
import ./reset

test "staff add a claimant, who is invited by mail" with scenarios, test_tabs {
  play(() => {
    (tab, since) = (invited("sam", :staff).0.open_tab("/claimants"), checkpoint())
    expect tab.is_visible("There are no claimants yet.")
    tab.click("Add a claimant")
    tab.type("Full name", "Ann Lee")
    tab.type("Claim reference", "ab 1234")
    tab.type("Email", "ann@example.com")
    tab.click("Add claimant")
    expect tab.is_visible("Claim AB1234")
    tab.visit("/claimants")
    expect tab.texts(css("tbody td"))[..2] == ["Ann Lee", "AB1234"]

    anonymous().send(Server.reset.set_password(mailed_code("ann", since), "a-password"))
    expect signed_in("ann").send(Server.account.me()).name == "Ann Lee"
  })
}

test "a claimant is added once, by staff, and never on a staff account" with scenarios {
  play(() => {
    ((sam, _), ann) = (invited("sam", :staff), joined("ann"))
    adding_ann = Server.claimants.add("Ann", "A1", address("ann"))
    expect ann.send(adding_ann) fails e and e.kind is :forbidden
    _ = sam.send(adding_ann)

    expect sam.send(Server.claimants.add("Ann", "A2", address("ANN"))) fails e
      and e.message == "Another claimant has that address."
    expect sam.send(Server.claimants.add("Bo", "a 1", address("bo"))) fails e
      and e.message == "Another claimant has that reference."
    expect sam.send(Server.claimants.add("Sam", "A3", address("sam"))) fails e
      and e.message.contains("staff account")
    expect sam.send(Server.claimants.list()).size == 1
  })
}

pub fn address(name: Str) -> Email {
  Email.read("{name}@example.com") else panic("that's an address")
}
