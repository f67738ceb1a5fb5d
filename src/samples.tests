// Made-up values, for tests with a server and without one.
import email { Email }
import ../share/limits { Limit }
import ../share/wording { Wording }
import ./days { march }
import ./line { Details, Line, Reference }
import ./question { Colleague }
import ./state { UserName }

pub const sam = Colleague { id: "sam", name: "Sam", team: "Payments" }

// `mailbox` is what comes before the @.
pub fn address(mailbox: Str) -> Email {
  Email.read("{mailbox}@example.com") else panic("that's an address")
}

pub fn details(name: UserName, reference: Reference, mailbox: Str) -> Details {
  Details { name, reference, email: address(mailbox) }
}

// Returns Ann's line on March 1, when she has been asked `count` questions with 14 days for each.
pub fn sample_line(limit: Limit?, count: Int) -> Line {
  var line = Line { claimant_id: "ann", details: details("Ann", "A1", "ann"), limit }
  for _ in 0..count {
    _ = line.ask(Wording { text: "Why?" }, sam, march(1).start_of_day())
  }

  line.bring_up_next(march(1))
  line
}
