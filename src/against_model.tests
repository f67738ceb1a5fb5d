// Takes the same steps on the server and in model.tests. They have to accept the same calls, and
// after each one, show everyone the same things.
import calls { Edit, Seen, Uploads }
import random { Rng }
import time { Date }
import server/scenarios { Reply, TestClient, kill, start, wait }
import ../share/answer { Answer }
import ../share/limits { Limit }
import ../share/wording { DaysToReply, Gist, Wording }
import ./account
import ./asking
import ./board
import ./breaks { ShownBreak }
import ./clarifying
import ./days { march }
import ./desk
import ./following
import ./helpers
import ./helping
import ./history { Ending }
import ./home
import ./main { play }
import ./model { Call, Item, Model, OnPage, Who }
import ./more_time
import ./office { Office }
import ./onboarding
import ./people
import ./preferences
import ./question { Deadline }
import ./replies
import ./samples { address, details }
import ./users { id_of, joined, signed_in }
import ./withdrawing { Asked }

with scenarios

test "any run of steps is accepted, refused and shown as a plain model has it" (seed: u64) {
  set_time_limit(5m)
  play(() => {
    var scene = Scene(), dice = random.new(seed)
    for _ in 0..80 {
      match dice.below(20) {
        0 | 1 => scene.wait_days(1 + dice.below(15))
        2 if dice.below(4) == 0 => {
          kill()
          start([])
        }
        else => {
          (usual, call) = any_call(edit dice, scene.model)

          // Now and then it comes from just anyone.
          scene.take_call(if dice.below(6) == 0 { one_of(edit dice, Who.all) } else { usual }, call)
        }
      }

      scene.compare()
    }
  })
}

// ## Choosing calls

// Returns a call that's likely to be accepted, and who would make it. With evenly drawn ones, few
// runs would get as far as a helper's third extra week.
fn any_call(edit dice: Rng, model: Model) -> (Who, Call) {
  (staff, friend) = (one_of(edit dice, [Who.sam, :tia]), one_of(edit dice, [Who.bo, :cy]))
  anns_side = one_of(edit dice, [Who.ann, model.helper else :ann])
  any_number = 1 + dice.below(model.items.size + 1)
  open = number_from(edit dice, model.open(), any_number)
  waiting = number_from(edit dice, model.waiting(), any_number)
  wording = Wording { text: "Question {dice.below(12)}?", days: DaysToReply(7 + dice.below(22)) }
  relied_on = one_of(edit dice, [any_number, waiting])
  shown = OnPage {
    number: relied_on,
    wording: varied(edit dice, model.wording(relied_on), wording),
  }

  anyone = one_of(edit dice, [anns_side, anns_side, staff])
  from = model.on_break?.back_on else model.today
  latest = model.latest_day_back(anyone)
  back_on = one_of(edit dice, [from, from + 1, from + 3, from + 7, from + 9, latest, latest + 1])

  unclear = model.closed().filter(it => it.stage is :replied(_, false))
  earlier = number_from(edit dice, unclear, any_number)

  match dice.below(44) {
    0..=6 => (staff, :ask(wording))
    7 | 8 => (staff, :reword(waiting, varied(edit dice, model.wording(waiting), wording)))
    9 => (staff, :move_up(waiting))
    10 => (staff, :withdraw(one_of(edit dice, [open, waiting]), none))
    11 | 12 => (staff, :withdraw(one_of(edit dice, [open, waiting]), shown))
    13 => (staff, :need_too(shown))
    14 => (staff, :mark_done(any_number))
    15 => (staff, :rename(one_of(edit dice, ["Ann Lee", "Ann Li"])))
    16..=18 => (anns_side, :reply(open, dice.below(3) > 0))
    19..=22 => (anyone, :add_week(model.open().first()?.number else open))
    23 | 24 => (:ann, :set_limit(Limit(1 + min(dice.below(5), dice.below(5)))))
    25 => (:ann, :show_count(not model.shows_count))
    26 => (staff, :set_disabled(true))
    27 | 28 => (staff, :set_disabled(false))
    29 | 30 if model.on_break is none => (anyone, :start_break(back_on))
    29 => (anyone, one_of(edit dice, [Call.start_break(back_on), :lengthen_break(back_on)]))
    30 | 31 => (anyone, :lengthen_break(back_on))
    32 | 33 => (anyone, :end_break)
    34 | 35 => (anns_side, :reply(open, false))
    36..=39 if not unclear.is_empty() => {
      clearer =
        one_of(edit dice, [wording, wording, varied(edit dice, model.wording(earlier), wording)])
      (model.item(earlier)?.asker else staff, :ask_again(earlier, clearer))
    }
    else => match (model.invitee, model.helper, dice.below(5)) {
      (some(invitee), _, 0..=2) => (invitee, :accept)
      (some(invitee), _, 3) => (invitee, :decline)
      (_, some(helper), 0) => (helper, :step_down)
      (_, some(_), 1) | (none, none, 1..=4) => (:ann, :invite(friend))
      (none, none, _) => (:ann, :invite(one_of(edit dice, Who.all)))
      else => (:ann, :remove(friend))
    }
  }
}

// Returns `wording` with at most one part changed.
fn varied(edit dice: Rng, wording: Wording, other: Wording) -> Wording {
  match dice.below(6) {
    0 => Wording { ..wording, text: other.text }
    1 => Wording { ..wording, kind: if wording.kind is :in_words { :yes_or_no } else { :in_words } }
    2 => Wording { ..wording, why: other.text }
    3 => Wording { ..wording, days: other.days }
    else => wording
  }
}

fn number_from(edit dice: Rng, items: [Item], any_number: Int) -> Int {
  if items.is_empty() or dice.below(6) == 0 { any_number } else { one_of(edit dice, items).number }
}

fn one_of<T: Copy>(edit dice: Rng, choices: [T]) -> T { choices[dice.below(choices.size)] }

// ## Making them

data Scene { model: Model = Model {}, line_id: Text, clients: List<TestClient> }

fn Scene.new() -> Scene {
  office = Office()
  Scene {
    line_id: office.line_id,
    clients: [office.ann, joined("bo"), joined("cy"), office.sam, office.tia],
  }
}

fn Scene.client(self, who: Who) -> TestClient { @clients[Int(who)] }

fn Scene.wait_days(edit self, days: Int) {
  wait(24h * days)
  for _ in 0..days { @model.pass_day() }
  for who in Who.all { @sign_in(who) }  // A session lasts only 30 days.
}

fn Scene.sign_in(edit self, who: Who) {
  if not @model.is_locked_out(who) { @clients[Int(who)] = signed_in(who.name) }
}

fn Scene.take_call(edit self, who: Who, call: Call) {
  status = @post(who, call).status()
  if @model.take_call(who, call) {
    expect status == 200
    if call is :set_disabled(false) { @sign_in(:ann) }
  } else {
    expect if @model.is_locked_out(who) { status == 401 } else { status is 400 | 403 | 404 }
  }
}

fn Scene.post(self, who: Who, call: Call) -> Reply {
  (client, id) = (@client(who), @line_id)
  match call {
    :ask(wording) => client.post_call(Server.asking.ask(id, wording))
    :ask_again(number, wording) =>
      client.post_call(Server.clarifying.ask_again(id, number, wording))
    :reword(number, wording) =>
      client.post_call(Server.asking.reword(id, number, Edit.of(@model.wording(number), wording)))
    :move_up(number) => client.post_call(Server.asking.move_to_front(id, number))
    :withdraw(number, repeat_of) => {
      seen = Seen.of(Asked { number, wording: @model.wording(number) })
      original = Seen.of(repeat_of.map(it => Gist(it.number, it.wording)))
      client.post_call(Server.withdrawing.withdraw(id, seen, original))
    }
    :need_too(shown) =>
      client.post_call(Server.following.need_too(id, Seen.of(Gist(shown.number, shown.wording))))
    :mark_done(number) => client.post_call(Server.following.mark_done(id, number))
    :rename(name) => {
      change = Edit.of(details(@model.name, "A1", "ann"), details(name, "A1", "ann"))
      client.post_call(Server.onboarding.correct(id, change))
    }
    :set_disabled(is_disabled) =>
      client.post_call(Server.people.set_disabled(id_of(@client(:sam), "ann"), is_disabled))
    :reply(number, is_understood) => {
      answer = Answer {
        choice: match @model.wording(number).kind {
          _ if not is_understood => some(:not_understood)
          :yes_or_no => some(:yes)
          :in_words => none
        },
        text: "About {number}.",
      }

      client.post_call(Server.replies.send(id, number, answer, Uploads { files: [] }))
    }
    :add_week(number) => {
      seen = Seen.of(date_of(@model.item(number)?.due else 0))
      client.post_call(Server.more_time.add_week(id, number, seen))
    }
    :set_limit(limit) => client.post_call(Server.preferences.set_limit(limit))
    :show_count(is_shown) => client.post_call(Server.preferences.show_count(is_shown))
    :invite(whom) => client.post_call(Server.helpers.invite(address(whom.name)))
    :remove(whom) => client.post_call(Server.helpers.remove(address(whom.name)))
    :accept => client.post_call(Server.helpers.accept(id, who.name))
    :decline => client.post_call(Server.helpers.decline(id))
    :step_down => client.post_call(Server.helpers.step_down(id))
    :start_break(back_on) =>
      client.post_call(Server.breaks.start(id, date_of(back_on), Seen.of(date_of(@model.today))))
    :lengthen_break(back_on) => client.post_call(Server.breaks.lengthen(id, date_of(back_on)))
    :end_break =>
      client.post_call(Server.breaks.end(id, Seen.of(date_of(@model.on_break?.back_on else 0))))
  }
}

fn date_of(day: Int) -> Date { march(1).plus_days(day) else panic("no scene is that long") }

// ## Comparing what everyone sees

fn Scene.compare(self) {
  @compare_board()
  for who in Who.all {
    if who.is_staff() {
      @compare_inbox(who)
    } else if @model.is_locked_out(who) {
      expect @client(who).send(Server.desk.get(@line_id)) fails e and e.kind is :signed_out
    } else if @model.is_on_anns_side(who) {
      @compare_own_screens(who)
    } else {
      @compare_outsider(who)
    }
  }
}

// All that they may be told of is an invitation that's open.
fn Scene.compare_outsider(self, who: Who) {
  (client, is_invited) = (@client(who), @model.is_invited(who))
  expect client.send(Server.desk.get(@line_id)) fails e and e.kind is :not_found
  expect client.send(Server.history.get(@line_id)) fails e and e.kind is :not_found
  expect client.send(Server.helping.get()).invitations.size == if is_invited { 1 } else { 0 }
  expect (client.send(Server.home.get()) is :helper(_)) == is_invited
  expect client.send(Server.account.me()).is_helper == is_invited
}

fn Scene.compare_board(self) {
  board = @client(:sam).send(Server.board.get(@line_id))
  expect (board.details.name, board.limit else 0) == (@model.name, @model.limit)
  expect board.on_break == @shown_break(:sam)
  expect (board.readiness is :disabled) == @model.is_disabled
  expect board.helper?.address == @model.helper.map(who => address(who.name))
  expect board.helper?.name == @model.helper.map(who => Text(who.name))

  entries = board.open + board.waiting + board.closed
  items = @model.open() + @model.waiting() + @model.closed().reversed()
  expect entries.map(it => (it.number, it.wording, it.asker))
    == items.map(it => (it.number, it.wording, Text(it.asker.name)))
  for i, entry in entries {
    expect entry.earlier_number == items[i].clarifies
    expect entry.clearer_number == @model.asked_again_as(entry.number)
    expect entry.may_ask_again == @model.may_ask_again(:sam, entry.number)
    match entry.stage {
      :waiting(_) => expect items[i].stage is :waiting
      :open(deadline) => expect items[i].stage is :open and deadline == @deadline(items[i])
      :closed(ending) => expect is_ending_of(ending, items[i], for_staff: true)
    }
  }
}

fn Scene.compare_inbox(self, who: Who) {
  :staff(inbox) = @client(who).send(Server.home.get()) else panic("staff have an inbox")
  (open, closed) = (
    @model.open().filter(it => it.needed_by.has(who)),
    @model.closed().filter(it => it.needed_by.has(who)),
  )
  expect inbox.open_count == open.size
  expect inbox.waiting_count == @model.waiting().count(it => it.needed_by.has(who))
  is_needed = (open + @model.waiting()).any(it => it.needed_by.has(who))
  expect inbox.away.map(it => it.back_on)
    == if is_needed and @model.on_break is some(rest) { [date_of(rest.back_on)] } else { [] }

  late = open.filter(it => @deadline(it).is_overdue).sorted_by(it => (it.due else 0, it.number))
  expect inbox.overdue.map(it => (it.subject.number, it.deadline))
    == late.map(it => (it.number, @deadline(it)))
  expect inbox.to_read.map(it => (it.subject.number, it.subject.text))
    == closed.map(it => (it.number, Text(it.wording.text)))
  for i, finished in inbox.to_read {
    expect is_ending_of(finished.ending, closed[i], for_staff: true)
    expect finished.may_ask_again == @model.may_ask_again(who, closed[i].number)
  }
}

fn Scene.compare_own_screens(self, who: Who) {
  desk = @client(who).send(Server.desk.get(@line_id))
  open = @model.open().sorted_by(it => it.due else 0)
  expect desk.cards.map(it => (it.number, it.wording, it.deadline, it.may_extend))
    == open.map(it => (it.number, it.wording, @deadline(it), it.own_weeks < 2))
  expect desk.cards.map(it => it.earlier_words) == open.map(it => @model.earlier_words(it))
  expect desk.waiting_count == if @model.shows_count { some(@model.waiting().size) } else { none }
  expect desk.on_break == @shown_break(who)
  expect @client(who).send(Server.breaks.offer(@line_id)).breaks_left == @model.breaks_left()

  past = @client(who).send(Server.history.get(@line_id))
  reached = @model.closed().filter(it => it.due is not none).reversed()
  expect past.map(it => (it.number, it.text))
    == reached.map(it => (it.number, Text(it.wording.text)))
  for i, question in past {
    expect is_ending_of(question.ending, reached[i], for_staff: false)
  }
}

fn Scene.shown_break(self, who: Who) -> ShownBreak? {
  @model.on_break.map(rest => ShownBreak {
    back_on: date_of(rest.back_on),
    started_by: rest.signed,
    may_lengthen: @model.allows(who, :lengthen_break(rest.back_on + 1)),
    may_end: @model.allows(who, :end_break),
  })
}

fn Scene.deadline(self, item: Item) -> Deadline {
  due = item.due else panic("an open question has a date")
  Deadline { reply_by: date_of(due), days_left: due - @model.today, is_overdue: @model.today > due }
}

fn is_ending_of(ending: Ending, item: Item, for_staff: Bool) -> Bool {
  match (ending, item.stage) {
    (:replied(reply), :replied(signed, is_understood)) => reply.signed == signed
      and reply.answer.text == "About {item.number}."
      and (reply.answer.choice is not some(:not_understood)) == is_understood
    (:withdrawn(withdrawal), :withdrawn(repeat_of)) => withdrawal.repeat_of
      == if for_staff { repeat_of } else { none }
    else => false
  }
}
