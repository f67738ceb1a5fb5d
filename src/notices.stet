// The mail that says that there's something to look at. It never says what was asked or whose claim
// it is, and its address is looked up as it's sent, so a helper who has been removed gets none. For
// the same reason, an invitation to help that's tried again goes to whoever is invited by then, and
// they may get two.
import email { Email }
import json { Json }
import logging
import smtp
import server/backend { Tx }
import server/jobs
import server/mail
import server/members { Members }
import server/private_rows
import server/store
import ./access
import ./deliveries { Sending }
import ./line { Line }
import ./mail_settings { Mailer }
import ./rules
import ./state { database, State }

pub type Recipient = claimant | helper | invitee | new_claimant

Recipient is Json { is_saved = true }

pub data Notice { line_id: Text, to: Recipient }

Notice is Json { is_saved = true }

data Notices {}

Notices is jobs.Queue {
  name = "notices"
  Value = Notice
}

pub data Planned { notice: Notice, at: Moment }

pub data PlannedIndexes { due: store.Due }

pub PlannedIndexes is store.Indexes<Text, Planned> {
  fn add_keys(edit self, _key: Text, planned: Planned) { @due.add(planned.at) }
}

// Questions that come close together share one mail, and one that's answered by then needs none.
const gathering_time = 10m

pub fn plan(edit db: State, tx: Tx, line_id: Str, to: Recipient) {
  key: Text = "{line_id} {to.name}"
  if db.planned_notices.has(key) { return }
  at = if to is :invitee | :new_claimant { tx.now } else { tx.now + gathering_time }
  db.planned_notices.put(key, Planned { notice: Notice { line_id, to }, at })
}

pub fn add_jobs(edit router: backend.Router) {
  router.background(() => {
    jobs.when_due(database, db => db.planned_notices.times(it => it.due), queue)
  })

  router.background(() => send_queued())
}

fn queue(edit db: State, edit tx: Tx, key: Str) {
  planned = db.planned_notices.get(key) else panic("a row that's due is there")
  Notices {}.add(edit tx, planned.notice.line_id, planned.notice)
  db.planned_notices.remove(key)
}

// If the settings are wrong, account_mail.stet logs that.
fn send_queued() {
  (mailer, site_url) = (mail_settings.mailer(), mail_settings.site_url()) catch _ { return }

  // A line's notices go one at a time, so that two can't both find that a welcome is owed.
  options = jobs.Options { max_concurrent_per_owner: 1 }
  Notices {}.run(
    database,
    :one_peer,
    job => send(mailer, site_url, job),
    save_ending,
    options: options,
  )
}

// Fails if it's to be tried again, and returns none if it's no longer needed.
fn send(mailer: Mailer, site_url: Href, job: jobs.Job<Notice>) -> Sending? {
  notice = job.value
  email = try address_to_tell(database.state(), database.members(), notice.line_id, notice.to)
  address = smtp.Address.parse("{email}") else panic("smtp can send to every Email")
  message = smtp.Mail {
    sender: smtp.Mailbox { name: "One Question at a Time", address: mailer.sender },
    to: [smtp.Mailbox { name: "", address }],
    subject: subject(notice.to),
    text: "{opening(notice.to)}\n\n{site_url}\n",
  }

  verdict = with mail.Transport = mailer.relay { mail.try_send("", message) }
  jobs.require_sent(verdict) catch e {
    if verdict is not :give_up(_, _) and not job.is_last_try { fail e }
    logging.warn("a notice wasn't sent, and won't be tried again: {e}")
  }

  Sending { address: email, queued_at: job.added_at, was_taken: verdict is :done(_) }
}

// Returns where a notice should go now, or none if there's no longer anything to tell them. Nobody
// is signed in for this, so it reads the line itself.
pub fn address_to_tell(db: State, accounts: Members, line_id: Str, to: Recipient) -> Email? {
  claim if result is some(address) {
    rules.saved_line(db.lines, line_id) is some(row) and match to {
      :claimant | :new_claimant =>
        address == row.details.email and accounts.get(row.claimant_id)?.disabled != true
      :helper => row.helper?.email == address
        and row.helper?.account is some(helper)
        and accounts.get(helper.id)?.disabled != true
      :invitee => row.helper?.email == address
    }
  }

  claim if to is :claimant | :helper and rules.saved_line(db.lines, line_id) is some(row) {
    row.saved_break is none or result is none
  }

  stored = try db.lines.get(line_id)
  saved = try stored.read(private_rows.read_as(line_id))
  match (to, saved.helper?.account) {
    (:claimant, _) if can_answer(accounts, saved.claimant_id, saved) => saved.details.email
    (:helper, some(helper)) if can_answer(accounts, helper.id, saved) => saved.helper?.email
    (:invitee, none) => saved.helper?.email
    (:new_claimant, _)
      if saved.limit is none
        and not access.is_disabled(accounts, saved.claimant_id)
        and deliveries.is_welcome_owed(db, line_id, saved.details.email) => saved.details.email
    else => none
  }
}

// Clearing a break plans new mail, so none is needed before that, even once it has run out.
fn can_answer(accounts: Members, account_id: Str, saved: Line) -> Bool {
  not saved.open.is_empty()
    and saved.saved_break is none
    and not access.is_disabled(accounts, account_id)
}

// Someone who has only been invited isn't yet anyone's helper.
fn save_ending(edit db: State, edit tx: Tx, notice: Notice, ending: Sending?) {
  if ending is some(sending) and notice.to is not :invitee {
    deliveries.record(edit db, notice.line_id, sending, tx.now)
  }
}

table subject(to: Recipient) -> Str {
  :claimant     => "You have a question to answer"
  :helper       => "Someone you help has a question to answer"
  :invitee      => "You've been asked to be someone's helper"
  :new_claimant => "The benefits office has added you to One Question at a Time"
}

table opening(to: Recipient) -> Str {
  :claimant or :helper => "When you're ready, sign in to read it and see its reply date."
  :invitee             => "To see who has asked, sign in with this email address, or create an account with it."
  :new_claimant        => "Please sign in and choose a limit, which is how many questions you can manage at once."
}
