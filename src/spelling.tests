import server/scenarios
import ../share/wording { Wording }
import ./asking
import ./claimants
import ./line { details }
import ./main { play }
import ./office { Office }
import ./teams

with scenarios

test "a pasted no-break space doesn't make a second claim for one reference" {
  play(() => {
    expect Office().sam.send(Server.claimants.add(details("Ann", "A\u{a0}1", "bo"))) fails e
      and e.message == "Another claimant has that reference."
  })
}

test "a line break doesn't make a question new" {
  play(() => {
    office = Office()
    office.ask(["Do you pay rent?"])
    asking_again = Server.asking.ask(office.line_id, Wording { text: "Do you\npay rent?" })
    expect office.tia.send(asking_again) fails e and e.message.contains("already asked")
  })
}

test "a doubled space doesn't make a second team" {
  play(() => {
    office = Office()
    office.sam.send(Server.teams.choose("Housing Benefit"))
    office.tia.send(Server.teams.choose("Housing  Benefit"))
    expect office.sam.send(Server.teams.list()) == ["Housing Benefit"]
  })
}
