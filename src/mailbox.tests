// What the people in a scene have been mailed. Each has the address NAME@example.com.
import server/scenarios { Checkpoint, OutgoingCall, becomes_true, wait }

// What has gone so far, with the newest last.
pub fn mail_to(name: Str, since: Checkpoint) -> List<OutgoingCall> {
  since.outgoing_calls("MAIL {name.lower_ascii()}@example.com")
}

// Long enough for any mail that has been planned to go.
pub fn wait_for_mail() { wait(15m) }

// Waits for any mail that's due, and returns how many have gone to Ann and to Bo.
pub fn mail_counts(since: Checkpoint) -> (Int, Int) {
  wait_for_mail()
  (mail_to("ann", since).size, mail_to("bo", since).size)
}

// Waits for a mail to them, and returns the code in the newest.
pub fn mailed_code(name: Str, since: Checkpoint) -> Text {
  expect becomes_true(20s, () => not mail_to(name, since).is_empty())
  code_in(mail_to(name, since).last() else panic("one has come"))
}

// The codes in the password links that they've been mailed so far, with the newest last.
pub fn link_codes(name: Str, since: Checkpoint) -> List<Text> {
  mail_to(name, since).filter(it => it.contains("/reset#")).map(code_in)
}

// Such a mail starts with its code, or with a link that ends in it.
fn code_in(mail: OutgoingCall) -> Text {
  line = copy mail.body.lines()[0]
  Text(line.cut('#').1 else line)
}
