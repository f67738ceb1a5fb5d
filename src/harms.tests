import server/scenarios { Reply, wait }
import server/two_worlds
import ../share/limits { Limit }
import ../share/wording { Wording }
import ./account { signed_in }
import ./asking
import ./helpers
import ./line { address }
import ./main { play }
import ./office { Office }
import ./preferences

with scenarios

// These play a scene twice, changing only a secret, and fail if any route then sends an outsider
// something different.

test "a claimant and their helper can't tell what a waiting or unseen question says" {
  set_time_limit(5m)

  // These two make room, so they're meant to bring up the question that's waiting.
  two_worlds.run(
    play,
    except: ["POST /_calls/preferences/set_limit", "POST /_calls/replies/send"],
    worlds => {
      office = Office(limit: 1)
      bo = office.helper("bo")
      office.ask(["Open?"])
      _ = worlds.secretly_either(
        owner: office.sam,
        outsiders: [office.ann, bo],
        () => ask_in_secret(office, "Rent"),
        () => ask_in_secret(office, "Cats"),
      )
    },
  )
}

fn ask_in_secret(office: Office, subject: Str) -> Reply {
  office.ask(["{subject}, withdrawn?"])
  office.sam.send(office.withdrawal(2))
  office.sam.post_call(Server.asking.ask(office.line_id, Wording { text: "{subject}, waiting?" }))
}

test "a removed helper can't tell what the claimant replies" {
  set_time_limit(5m)
  two_worlds.run(play, worlds => {
    office = Office(limit: 1)
    bo = office.helper("bo")
    office.ask(["Why?"])
    office.ann.send(Server.helpers.remove(address("bo")))
    _ = worlds.secretly(owner: office.ann, outsiders: [bo], () => {
      office.ann.post_call(office.reply(1, "A private matter"))
    })
  })
}

// ## Against a plain model

type Pick = Int where 0 <= it <= 5
type Step = ask | reply(Pick) | withdraw(Pick) | move_up(Pick) | set_limit(Limit) | wait_days(Pick)

// Each open question is its number, and its days left.
data Model { limit: Int = 1, open: List<(Int, Int)> = [], waiting: List<Int> = [], asked: Int = 0 }

fn take_step(edit model: Model, edit office: Office, step: Step) {
  match step {
    :ask => {
      model.asked += 1
      model.waiting.push(model.asked)
      office.ask(["Question {model.asked}?"])
    }
    :reply(pick) if pick < model.open.size =>
      office.ann.send(office.reply(model.open.remove(pick).0))
    :withdraw(pick) if pick < model.open.size => {
      office.tia.send(office.withdrawal(model.open.remove(pick).0))
    }
    :withdraw(_) if not model.waiting.is_empty() => {
      office.tia.send(office.withdrawal(model.waiting.remove(0)))
    }
    :move_up(pick) if pick < model.waiting.size => {
      model.waiting.insert(0, model.waiting.remove(pick))
      office.tia.send(Server.asking.move_to_front(office.line_id, model.waiting[0]))
    }
    :set_limit(limit) => {
      model.limit = limit
      office.ann.send(Server.preferences.set_limit(limit))
    }
    :wait_days(days) => {
      wait(24h * days)

      // A session lasts only 30 days.
      (office.sam, office.tia, office.ann) = (signed_in("sam"), signed_in("tia"), signed_in("ann"))
      for edit open in model.open { open.1 -= days }
    }
    else => {}
  }

  while model.open.size < model.limit and not model.waiting.is_empty() {
    model.open.push((model.waiting.remove(0), 14))
  }
}

test "any run of steps leaves the line and its dates as a plain model has them" (
  steps: [Step; 12],
) {
  set_time_limit(5m)
  play(() => {
    var office = Office(limit: 1), model = Model {}
    for _ in 0..4 { take_step(edit model, edit office, :ask) }
    for step in steps {
      take_step(edit model, edit office, step)
      board = office.board()
      expect board.waiting.map(it => it.number) == model.waiting
      expect board.open.filter_map(it => {
        if it.stage is :open(deadline) { some((it.number, deadline.days_left)) } else { none }
      }) == model.open
    }
  })
}
