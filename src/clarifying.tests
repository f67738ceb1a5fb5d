import calls { Edit, ExportCall, Seen, Uploads }
import tasks
import server/scenarios { TestClient, checkpoint, kill, start }
import ../share/answer { Answer }
import ./breaks
import ./days { date, march, wait_until }
import ./home
import ./mailbox { mail_counts }
import ./main { play }
import ./more_time
import ./office { Office }
import ./replies
import ./teams
import ./users { colleague }

with scenarios

pub const housing = Wording { text: "What are your eligible housing costs?" }
pub const rent = Wording { text: "How much rent do you pay each month?" }

// Uma is in Payments with Sam. Ann's limit is 1, and Bo is her helper.
pub data Unclear { office: Office, uma: TestClient, bo: TestClient }

// Question 1 opens on March 1, and Ann doesn't understand it on March 5. It's now March 8.
pub fn Unclear.new(is_needed_by_health: Bool = false, waiting: [Str] = []) -> Unclear {
  office = Office(limit: 1)
  case = Unclear { office, uma: colleague("uma", "Payments"), bo: office.helper("bo") }
  office.ask([housing.text])
  office.ask(waiting)
  wait_until(march(2))
  if is_needed_by_health {
    office.tia.send(Server.following.need_too(office.line_id, Seen.of(office.gist(1))))
  }

  wait_until(march(5))
  office.ann.send(case.not_understanding(1))
  wait_until(march(8))
  case
}

pub fn Unclear.not_understanding(self, number: Int) -> ExportCall<()> {
  answer = Answer { choice: :not_understood, text: "Which costs?" }
  Server.replies.send(@office.line_id, number, answer, Uploads { files: [] })
}

pub fn Unclear.asking_again(self, number: Int = 1, wording: Wording = rent) -> ExportCall<Int> {
  Server.clarifying.ask_again(@office.line_id, number, wording)
}

// The numbers of the questions that a team has to deal with.
pub fn to_deal_with(staff: TestClient) -> List<Int> {
  :staff(inbox) = staff.send(Server.home.get()) else panic("staff have an inbox")
  inbox.to_read.map(it => it.subject.number)
}

test "a clearer question opens at once with its own date and the usual mail, and clears the inbox" {
  play(() => {
    (case, since) = (Unclear(), checkpoint())
    expect to_deal_with(case.uma) == [1]
    expect case.office.sam.send(case.asking_again()) == 2
    expect case.office.numbers() == ([2], []) and case.office.reply_dates() == [march(22)]
    expect mail_counts(since) == (1, 1)
    expect to_deal_with(case.uma).is_empty()
  })
}

test "another team that still has the reply keeps it, and gets the new answer too" {
  play(() => {
    (case, is_done) = (Unclear(is_needed_by_health: true), each(false, true))
    Office { sam, tia, ann, line_id } = case.office
    if is_done { tia.send(Server.following.mark_done(line_id, 1)) }
    _ = sam.send(case.asking_again())
    expect to_deal_with(tia) == if is_done { [] } else { [1] }
    expect case.office.board().open[0].also_for == if is_done { [] } else { ["Health"] }
    ann.send(case.office.reply(2, "£540"))
    expect to_deal_with(sam) == [2]
    expect to_deal_with(tia) == if is_done { [] } else { [1, 2] }
  })
}

test "other people and unfit questions are refused, and the reply stays in the inbox" {
  play(() => {
    case = Unclear()
    Office { sam, tia, ann, line_id } = case.office
    expect tia.send(case.asking_again()) fails e
      and e.message == "Only Payments can ask that question again."
    for client in [copy ann, copy case.bo] {
      expect client.send(case.asking_again()) fails e and e.kind is :forbidden
    }

    same = Wording { text: "what are your  ELIGIBLE housing costs?", kind: :yes_or_no }
    expect sam.send(case.asking_again(wording: same)) fails e and e.message.contains("another way")
    for (wording, why) in [
      (`{"text":" "}`, "Ask one thing"),
      (`{"text":"Rent?","days":6}`, "7 to"),
    ] {
      body = "\{\"line_id\":\"{line_id}\",\"number\":1,\"wording\":{wording}}"
      refusal = sam.post("/_calls/clarifying/ask_again", body)
      expect refusal.status() == 400 and refusal.body.contains(why)
    }

    expect to_deal_with(sam) == [1] and case.office.numbers() == ([], [])
    _ = tia.send(Server.asking.ask(line_id, rent))
    expect sam.send(case.asking_again()) fails e
      and e.message == "Health has already asked that, as question 2."
    expect to_deal_with(sam) == [1]
  })
}

test "of two who ask again at once, one is accepted and the other is told, even after a restart" {
  play(() => {
    case = Unclear()
    simulate(only: [], () => {
      wordings = [copy rent, Wording { text: "Do you pay rent?" }]
      replies = tasks.map_index(2, i => {
        staff = if i == 0 { case.office.sam } else { case.uma }
        staff.post_call(case.asking_again(wording: wordings[i]))
      })

      winner = if replies[0].status() == 200 { 0 } else { 1 }
      expect replies[winner].status() == 200 and replies[1 - winner].status() == 400
      expect replies[1 - winner].body.contains("already been asked again, as question 2.")
      kill()
      start([])
      expect case.uma.send(case.asking_again(wording: Wording { text: "Rent?" })) fails e
        and e.message == "That has already been asked again, as question 2."
      expect case.office.numbers() == ([2], [])
      expect case.office.board().open[0].wording == wordings[winner]
    })
  })
}

test "a clearer question has two extra weeks of its own, and can be asked again in its turn" {
  play(() => {
    case = Unclear()
    Office { sam, ann, line_id, .. } = case.office
    sam.send(Server.following.mark_done(line_id, 1))
    yes_or_no = Wording { text: "Do you pay rent?", kind: :yes_or_no, days: 7 }
    _ = case.uma.send(case.asking_again(wording: yes_or_no))
    expect case.office.reply_dates() == [march(15)]
    for due in [15, 22] {
      _ = ann.send(Server.more_time.add_week(line_id, 2, Seen.of(march(due))))
    }

    expect case.office.reply_dates() == [march(29)]
    case.bo.send(case.not_understanding(2))
    expect to_deal_with(sam) == [2]

    wait_until(march(10))
    expect sam.send(case.asking_again(2)) == 3 and case.office.reply_dates() == [march(24)]
    for due in [24, 31] {
      _ = ann.send(Server.more_time.add_week(line_id, 3, Seen.of(march(due))))
    }

    expect case.office.reply_dates() == [date(4, 7)]
    expect ann.send(Server.more_time.add_week(line_id, 3, Seen.of(date(4, 7)))) fails e
      and e.message.contains("moved twice")
  })
}

test "a question that's answered, withdrawn, open, waiting or never asked isn't asked again" {
  play(() => {
    case = Unclear()
    office = case.office
    office.ask(["Answered?", "Withdrawn?", "Open?", "Waiting?"])
    office.ann.send(office.reply(2))
    office.sam.send(office.withdrawal(3))
    for number in [2, 3, 4, 5, 6, 0, -1] {
      expect office.sam.send(case.asking_again(number)) fails e
        and e.message.contains("only be asked again after")
    }

    expect office.numbers() == ([4], [5])
  })
}

test "a reply isn't followed up twice, even once its clearer question is withdrawn" {
  play(() => {
    case = Unclear()
    _ = case.office.sam.send(case.asking_again())
    case.office.sam.send(case.office.withdrawal(2))
    expect case.uma.send(case.asking_again()) fails e and e.message.contains("as question 2.")
  })
}

test "at the claimant's limit, a clearer question waits at the front, with no date and no mail" {
  play(() => {
    (case, since) = (Unclear(waiting: ["2?", "3?"]), checkpoint())
    office = case.office
    _ = office.sam.send(case.asking_again())
    expect office.numbers() == ([2], [4, 3]) and mail_counts(since) == (0, 0)
    expect to_deal_with(office.sam).is_empty()
    wait_until(march(12))
    office.ann.send(office.reply(2))
    expect office.numbers() == ([4], [3]) and office.reply_dates() == [march(26)]
    expect mail_counts(since) == (0, 1)
  })
}

test "a clearer question waits out a break or a disabled account, and then comes first" {
  play(() => {
    (case, since, is_break) = (Unclear(), checkpoint(), each(false, true))
    Office { sam, ann, line_id, .. } = case.office
    if is_break {
      ann.send(Server.breaks.start(line_id, march(12), Seen.of(march(8))))
    } else {
      sam.send(case.office.disabling("ann"))
    }

    case.office.ask(["2?"])
    _ = sam.send(case.asking_again())
    expect case.office.numbers() == ([], [3, 2]) and mail_counts(since) == (0, 0)
    wait_until(march(12))
    if not is_break { sam.send(case.office.disabling("ann", is_disabled: false)) }
    expect case.office.numbers() == ([3], [2]) and case.office.reply_dates() == [march(26)]
    expect mail_counts(since) == (1, 1)
  })
}

test "a clearer question that's waiting can be reworded, but not back to the earlier words" {
  play(() => {
    case = Unclear(waiting: ["2?"])
    Office { sam, line_id, .. } = case.office
    _ = sam.send(case.asking_again())
    expect sam.send(Server.asking.reword(line_id, 3, Edit.of(rent, housing))) fails e
      and e.message.contains("another way")
    _ = sam.send(Server.asking.reword(line_id, 3, Edit.of(rent, Wording { text: "Rent?" })))
  })
}

test "a team that everyone had left can ask again, however its name is then typed" {
  play(() => {
    case = Unclear()
    Office { sam, line_id, .. } = case.office
    sam.send(Server.following.mark_done(line_id, 1))
    for staff in [copy sam, copy case.uma] { staff.send(Server.teams.choose("Appeals")) }
    expect sam.send(case.asking_again()) fails e and e.kind is :forbidden
    sam.send(Server.teams.choose("PAYMENTS"))
    _ = sam.send(case.asking_again())
    case.office.ann.send(case.office.reply(2))
    expect to_deal_with(sam) == [2]
      and sam.send(Server.teams.list()) == ["Appeals", "Health", "PAYMENTS"]
  })
}
