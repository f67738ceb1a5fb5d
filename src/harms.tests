import calls { Edit, Seen, Uploads }
import server/scenarios { Reply, TestClient }
import server/two_worlds
import ../share/answer { Answer }
import ../share/limits { Limit }
import ../share/wording { AnswerKind, DaysToReply, Gist, Wording }
import ./asking
import ./breaks
import ./clarifying
import ./days { march }
import ./following
import ./helpers
import ./main { play }
import ./more_time
import ./office { Office }
import ./onboarding
import ./preferences
import ./replies
import ./samples { address }
import ./withdrawing { Asked }

with scenarios

// These play a scene twice, changing only a secret, and fail if any route then sends an outsider
// something different.

test "a claimant and their helper can't tell what a waiting or unseen question says" {
  set_time_limit(5m)
  shows_count = each(false, true)
  two_worlds.run(play, worlds => {
    (office, bo) = office_with_no_room()
    office.ann.send(Server.preferences.show_count(shows_count))
    _ = worlds.secretly_either(
      owner: office.sam,
      outsiders: [office.ann, bo],
      () => ask_in_secret(office, "Rent", :in_words, 7),
      () => ask_in_secret(office, "Cats", :yes_or_no, 28),
    )

    probe(office, bo)
  })
}

test "with the count switched off, they can't tell how many are waiting, or whether any is" {
  set_time_limit(5m)
  is_first = each(true, false)
  two_worlds.run(play, worlds => {
    (office, bo) = office_with_no_room()
    if not is_first { office.ask(["Waiting in both?"]) }
    _ = worlds.secretly(owner: office.sam, outsiders: [office.ann, bo], () => {
      ask_in_secret(office, "Rent", :in_words, 7)
    })

    probe(office, bo)
  })
}

test "they can't tell that a question has been asked again, until that reaches them" {
  set_time_limit(5m)
  two_worlds.run(play, worlds => {
    (office, bo) = office_with_no_room()
    unclear = Answer { choice: :not_understood }
    bo.send(Server.replies.send(office.line_id, 5, unclear, Uploads { files: [] }))
    office.ask(["6?"])
    for limit in [Limit(5), Limit(1)] { office.ann.send(Server.preferences.set_limit(limit)) }

    // Without a break, answering all five would rightly bring it up.
    office.sam.send(Server.breaks.start(office.line_id, march(8), Seen.of(march(1))))
    _ = worlds.secretly(owner: office.sam, outsiders: [office.ann, bo], () => {
      office.sam.post_call(Server.clarifying.ask_again(office.line_id, 5, Wording {
        text: "Rent?",
      }))
    })

    for outsider in [copy office.ann, copy bo] { guess_wording(outsider, office.line_id, 5) }
  })
}

// Ann has five questions open and a limit of one, so neither a reply nor a new limit makes room,
// and no route is meant to show what's waiting. Bo is her helper.
fn office_with_no_room() -> (Office, TestClient) {
  office = Office(limit: 5)
  bo = office.helper("bo")
  office.ask(["1?", "2?", "3?", "4?", "5?"])
  office.ann.send(Server.preferences.set_limit(1))
  (office, bo)
}

fn ask_in_secret(office: Office, subject: Str, kind: AnswerKind, days: DaysToReply) -> Reply {
  withdrawn =
    office.sam.send(Server.asking.ask(office.line_id, Wording { text: "{subject}, withdrawn?" }))
  office.sam.send(office.withdrawal(withdrawn))
  office.sam.post_call(Server.asking.ask(office.line_id, Wording {
    text: "{subject}, waiting?",
    why: "For {subject}",
    kind,
    days,
  }))
}

// Calls that are refused only once several arguments fit, which two_worlds can't make up. Question
// 1 is open, and 6 to 8 are hidden or not there.
fn probe(office: Office, bo: TestClient) {
  for outsider in [copy office.ann, copy bo] {
    for number in [1, 6, 7, 8] {
      for answer in [Answer {}, Answer { choice: :yes }] {
        sending = Server.replies.send(office.line_id, number, answer, Uploads { files: [] })
        expect outsider.post_call(sending).status() == 400
      }

      _ = outsider.post_call(Server.more_time.add_week(office.line_id, number, Seen.of(march(8))))
      guess_wording(outsider, office.line_id, number)
      expect outsider.get("/files/{office.line_id}/{number}/0").status() == 404
    }

    outsider.send(Server.breaks.start(office.line_id, march(8), Seen.of(march(1))))
    outsider.send(Server.breaks.lengthen(office.line_id, march(9)))
    outsider.send(Server.breaks.end(office.line_id, Seen.of(march(9))))
    _ = outsider.post_call(Server.preferences.set_limit(5))
  }

  office.ann.send(Server.preferences.set_limit(1))
}

// Each call that compares a question with the words that it's sent, and one that just takes a line.
pub fn guess_wording(outsider: TestClient, line_id: Text, number: Int) {
  guess = Wording { text: "Rent, waiting?" }
  (asked, gist) = (Seen.of(Asked { number, wording: guess }), Gist(number, guess))
  _ = outsider.post_call(Server.asking.ask(line_id, guess))
  _ = outsider.post_call(Server.asking.reword(line_id, number, Edit.of(guess, guess)))
  _ = outsider.post_call(Server.clarifying.ask_again(line_id, number, guess))
  _ = outsider.post_call(Server.following.need_too(line_id, Seen.of(gist)))
  _ = outsider.post_call(Server.withdrawing.withdraw(line_id, asked, Seen.of(some(gist))))
  _ = outsider.post_call(Server.onboarding.send_new_link(line_id))
}

test "a removed helper can't tell what the claimant replies" {
  set_time_limit(5m)
  two_worlds.run(play, worlds => {
    office = Office(limit: 1)
    bo = office.helper("bo")
    office.ask(["Why?"])
    office.ann.send(Server.helpers.remove(address("bo")))
    _ = worlds.secretly(owner: office.ann, outsiders: [bo], () => {
      office.ann.post_call(office.reply(1, "A private matter"))
    })

    guess_wording(bo, office.line_id, 1)
  })
}
