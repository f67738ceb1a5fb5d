// The people in most scenes. Sam is in Payments, Tia is in Health, and Ann is a claimant.
import calls { Edit, ExportCall, Seen, Uploads }
import time { Date }
import server/scenarios { TestClient }
import ../share/answer { Answer, AnswerText }
import ../share/limits { Limit }
import ../share/wording { Gist, Wording }
import ./asking
import ./board { Board }
import ./helpers
import ./history
import ./line { Details }
import ./onboarding
import ./people
import ./preferences
import ./replies
import ./samples { address, details }
import ./state { UserName }
import ./users { colleague, id_of, joined }
import ./withdrawing { Asked }

pub data Office { sam: TestClient, tia: TestClient, ann: TestClient, line_id: Text }

// With no limit, Ann hasn't started yet.
pub fn Office.new(limit: Limit? = none) -> Office {
  (sam, tia, ann) = (colleague("sam", "Payments"), colleague("tia", "Health"), joined("ann"))
  line_id = sam.send(Server.onboarding.add(details("Ann Lee", "A1", "ann")))
  if limit is some(chosen) { ann.send(Server.preferences.set_limit(chosen)) }
  Office { sam, tia, ann, line_id }
}

// Has Sam ask Ann each of these.
pub fn Office.ask(self, questions: [Str]) {
  for text in questions { _ = @sam.send(Server.asking.ask(@line_id, Wording { text })) }
}

pub fn Office.board(self) -> Board { @sam.send(Server.board.get(@line_id)) }

// The numbers of Ann's open questions, and of those that are waiting.
pub fn Office.numbers(self) -> (List<Int>, List<Int>) {
  board = @board()
  (board.open.map(it => it.number), board.waiting.map(it => it.number))
}

pub fn Office.reply_dates(self) -> List<Date> {
  @board().open.filter_map(it => if it.stage is :open(due) { due.reply_by } else { none })
}

// The call that answers one of Ann's questions, for anyone to send.
pub fn Office.reply(self, number: Int, text: AnswerText = "Because.") -> ExportCall<()> {
  Server.replies.send(@line_id, number, Answer { text }, Uploads { files: [] })
}

// Returns someone new, whom Ann has invited to help and who has accepted.
pub fn Office.helper(self, name: Str) -> TestClient {
  helper = joined(name)
  @ann.send(Server.helpers.invite(address(name)))
  helper.send(Server.helpers.accept(@line_id, name))
  helper
}

// What a question asks now. A number that was never used gets made-up words.
pub fn Office.gist(self, number: Int) -> Gist {
  board = @board()
  entry = (board.open + board.waiting + board.closed).first_where(it => it.number == number)
    else return Gist(number, Wording { text: "Never asked?" })
  Gist(number, entry.wording)
}

// The call that withdraws a question, as it's worded now.
pub fn Office.withdrawal(self, number: Int, repeat_of: Int? = none) -> ExportCall<()> {
  board = @board()
  entry = (board.open + board.waiting).first_where(it => it.number == number)
    else panic("it isn't in the line")
  Server.withdrawing.withdraw(
    @line_id,
    Seen.of(Asked { number, wording: entry.wording }),
    Seen.of(repeat_of.map(it => @gist(it))),
  )
}

// Has Sam correct the name on Ann's claim.
pub fn Office.rename(self, name: UserName) { @correct(saved => Details { ..saved, name }) }

// Has Sam move Ann's claim to this person's address.
pub fn Office.move_claim(self, to: Str) {
  @correct(saved => Details { ..saved, email: address(to) })
}

pub fn Office.correct(self, corrected: fn(Details) -> Details) {
  saved = @board().details
  _ = @sam.send(Server.onboarding.correct(@line_id, Edit.of(saved, corrected(saved))))
}

// The call that disables someone's account, or enables it.
pub fn Office.disabling(self, name: Str, is_disabled: Bool = true) -> ExportCall<()> {
  Server.people.set_disabled(id_of(@sam, name), is_disabled)
}

// All that the office's page at this address shows.
pub fn Office.screen(self, path: Str) -> Text {
  tab = @sam.open_tab(path)
  shown = tab.screen()
  tab.close()
  shown
}

// How each reply in Ann's Past answers is signed, with the latest first.
pub fn Office.signatures(self) -> List<Text> {
  @ann.send(Server.history.mine()).filter_map(past => {
    if past.ending is :replied(reply) { some(copy reply.signed) } else { none }
  })
}
