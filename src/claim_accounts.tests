// Does things to claims and to accounts in any order, and checks that the two stay in step.
import calls { Edit }
import random { Rng }
import server/scenarios { Checkpoint, Reply, TestClient, checkpoint, wait }
import ./board { Board }
import ./claimants
import ./helpers
import ./home
import ./line { Details }
import ./mailbox { link_codes }
import ./main { play }
import ./onboarding
import ./people { Account }
import ./preferences
import ./roles { Role }
import ./samples { address, details }
import ./users { joined, signed_in, used_link }

with scenarios

const mailboxes: List<Text> = ["ann", "bo", "cy"]

test "a claim is always reached at its own address, and no claimant or helper is staff" (
  seed: u64,
) {
  set_time_limit(5m)
  play(() => {
    var dice = random.new(seed)
    scene = Scene { admin: signed_in("admin"), since: checkpoint() }
    for step in 0..30 {
      scene.take_step(edit dice, step)
      wait(10s)  // for the mail
      scene.check()
    }
  })
}

data Scene { admin: TestClient, since: Checkpoint }

fn Scene.take_step(self, edit dice: Rng, step: Int) {
  (mailbox, other) = (mailboxes[dice.below(3)], mailboxes[dice.below(3)])
  (id, role) = (@account_at(mailbox)?.id else "", Role.all[dice.below(2)])
  claim_there = @boards().first_where(it => it.details.email == address(mailbox))
  match (dice.below(8), claim_there) {
    (0, _) => try_to(@admin.post_call(Server.onboarding.add(details("A", "A{step}", mailbox))))
    (1, some(board)) => {
      change = Edit.of(board.details, Details { ..board.details, email: address(other) })
      try_to(@admin.post_call(Server.onboarding.correct(board.line_id, change)))
    }
    (2, _) =>
      try_to(@admin.post_call(Server.people.create_account("B", "{address(mailbox)}", role)))
    (3, _) => try_to(@admin.post_call(Server.people.delete_account(id)))
    (4, _) => try_to(@admin.post_call(Server.people.set_role(id, role)))
    (5 | 6, some(board)) => {
      (claimant, helper) = (@sign_in(mailbox), @sign_in(other))
      claimant.send(Server.preferences.set_limit(1))
      try_to(claimant.post_call(Server.helpers.invite(address(other))))
      try_to(helper.post_call(Server.helpers.accept(board.line_id, other)))
    }
    else => _ = @sign_in(mailbox)
  }
}

// A step may be refused, but not by breaking one of the store's rules.
fn try_to(reply: Reply) { expect reply.status() < 500 }

// They first join or use their password link, if they have to.
fn Scene.sign_in(self, mailbox: Str) -> TestClient {
  account = @account_at(mailbox) else return joined(mailbox)
  if not account.needs_password { return signed_in(mailbox) }
  used_link(mailbox, link_codes(mailbox, @since).last() else panic("they've been sent a link"))
}

fn Scene.account_at(self, mailbox: Str) -> Account? {
  @admin.send(Server.people.list())
    .first_where(it => it.email == "{address(mailbox)}")
    .map(it => copy it)
}

fn Scene.boards(self) -> List<Board> {
  @admin.send(Server.claimants.list()).map(it => @admin.send(Server.board.get(it.id)))
}

fn Scene.check(self) {
  boards = @boards()
  for board in boards {
    mailbox = board.details.email.local_part
    expect boards.count(it => it.details.email == board.details.email) == 1
    account = @account_at(mailbox) else panic("a claim's address has no account")
    expect account.role is :member
    if not account.needs_password {
      expect signed_in(mailbox).send(Server.home.get()) is :claimant(desk)
        and desk.line_id == board.line_id
    }

    // Each helper has given their mailbox as their name.
    if board.helper is some(helper) { expect @account_at(helper.name)?.role == Role.member }
  }
}
