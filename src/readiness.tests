import calls { Seen }
import test_tabs
import server/scenarios { wait }
import ./breaks
import ./days { march }
import ./main { play }
import ./office { Office }
import ./pages { texts_at }

with scenarios, test_tabs

// Ann's badges in the table, how the notice above her open questions begins, and the forecast.
fn shown(office: Office) -> (List<Text>, Text, Text) {
  board: Text = "/claimants/{office.line_id}"
  notice = texts_at(office.sam, board, "#open > :is(.alert, .nothing)").join("")
  (
    texts_at(office.sam, "/claimants", "tbody .badge"),
    Text(notice.cut('.').0),
    texts_at(office.sam, board, "#forecast")[0],
  )
}

const for_limit = "It will wait until they've chosen their limit."
const for_account = "It will wait while their account is disabled."
const for_break = "It will wait while they're on a break."

test "before a claimant has started, staff are told the first thing that's in the way" {
  play(() => {
    office = Office()
    office.move_claim("dee")
    not_started = "Nothing reaches them until they've signed in and chosen their limit"
    expect shown(office) == (["Not started"], not_started, for_limit)
    wait(24h * 8)
    expect shown(office) == (["Invitation expired"], "Invitation expired", for_limit)
    office.sam.send(office.disabling("dee"))
    expect shown(office) == (["Can't sign in"], "Can't sign in", for_account)
  })
}

test "a break is told of first, but doesn't hide that a claimant can't sign in" {
  play(() => {
    (office, is_full) = (Office(limit: 1), each(false, true))
    if is_full { office.ask(["Rent?"]) }
    notice = if is_full { "" } else { "Nothing is open" }
    expect shown(office)
      == if is_full {
        (
          ["At their limit"],
          notice,
          "It will reach them after 1 more reply. Their time starts then.",
        )
      } else {
        (["Has room"], notice, "They have room, so it will reach them straight away.")
      }

    office.sam.send(Server.breaks.start(office.line_id, march(8), Seen.of(march(1))))
    expect shown(office) == (["On a break"], notice, for_break)
    office.sam.send(office.disabling("ann"))
    expect shown(office) == (["On a break", "Can't sign in"], "Can't sign in", for_break)
    office.sam.send(Server.breaks.end(office.line_id, Seen.of(march(8))))
    expect shown(office) == (["Can't sign in"], "Can't sign in", for_account)
  })
}
