// A plain version of one claimant's line, written from NOTES.md. It calls none of the server's
// code. against_model.tests takes the same steps in both, and compares them.
import ../share/limits { Limit }
import ../share/wording { Wording }
import ./state { UserName }

// Ann is the claimant. Bo and Cy may come to help her, and Sam and Tia are each a team.
pub type Who = ann | bo | cy | sam | tia

pub fn Who.is_staff(self) -> Bool { self is :sam | :tia }

// A question as someone's page showed it, which may be out of date.
pub data OnPage { number: Int, wording: Wording }

// Each Int is a question's number, apart from a break's day back.
pub type Call =
  | ask(Wording)
  | ask_again(Int, Wording)
  | reword(Int, Wording)
  | move_up(Int)
  | withdraw(Int, repeat_of: OnPage?)
  | need_too(OnPage)
  | mark_done(Int)
  | rename(UserName)
  | set_disabled(Bool)  // for Ann's account
  | reply(Int, is_understood: Bool)
  | add_week(Int)
  | set_limit(Limit)
  | show_count(Bool)
  | invite(Who)
  | remove(Who)
  | accept
  | decline
  | step_down
  | start_break(back_on: Int)
  | lengthen_break(back_on: Int)
  | end_break

pub type Stage =
  | waiting
  | open
  | replied(signed: Text, is_understood: Bool)
  | withdrawn(repeat_of: Int?)

pub data Item {
  number: Int,
  wording: Wording,
  asker: Who,
  needed_by: List<Who>,
  stage: Stage = :waiting,
  due: Int? = none,  // Days are counted from the start of the scene.
  own_weeks: Int = 0,
  clarifies: Int? = none,
}

pub fn Item.is_unanswered(self) -> Bool { @stage is :waiting | :open }

fn Item.asks(self, wording: Wording) -> Bool {
  (@wording.text, @wording.kind) == (wording.text, wording.kind)
}

pub data Rest { started_on: Int, back_on: Int, starter: Who, signed: Text }

pub data Model {
  today: Int = 0,
  name: UserName = "Ann Lee",
  limit: Int = 0,  // until she starts
  shows_count: Bool = false,
  is_disabled: Bool = false,
  invitee: Who? = none,
  // A day's steps take seconds, and come 24 hours after the last day's.
  invited_on: List<Int> = [],
  helper: Who? = none,
  on_break: Rest? = none,
  own_breaks_on: List<Int> = [],
  items: List<Item> = [],  // Those at each stage are in the order that they got there.
}

pub fn Model.open(self) -> List<Item> { @items.filter(it => it.stage is :open) }

pub fn Model.waiting(self) -> List<Item> { @items.filter(it => it.stage is :waiting) }

pub fn Model.closed(self) -> List<Item> { @items.filter(it => not it.is_unanswered()) }

pub fn Model.item(self, number: Int) -> Item? { @items.first_where(it => it.number == number) }

pub fn Model.wording(self, number: Int) -> Wording {
  @item(number)?.wording else Wording { text: "Never asked?" }
}

pub fn Model.asked_again_as(self, number: Int) -> Int? {
  @items.first_where(it => it.clarifies == number)?.number
}

pub fn Model.earlier_words(self, item: Item) -> Text? {
  item.clarifies.map(number => Text(@wording(number).text))
}

pub fn Model.may_ask_again(self, who: Who, number: Int) -> Bool {
  @item(number) is some(item)
    and item.asker == who
    and item.stage is :replied(_, false)
    and @asked_again_as(number) is none
}

pub fn Model.is_on_anns_side(self, who: Who) -> Bool { who is :ann or @helper == who }

pub fn Model.is_locked_out(self, who: Who) -> Bool { who is :ann and @is_disabled }

pub fn Model.is_invited(self, who: Who) -> Bool { @invitee == who and not @is_disabled }

// Returns whether the call is accepted.
pub fn Model.take_call(edit self, who: Who, call: Call) -> Bool {
  if @is_locked_out(who) or not @allows(who, call) { return false }
  @apply(who, call)
  @move_up()
  true
}

pub fn Model.pass_day(edit self) {
  @today += 1
  if @on_break?.back_on == @today {
    @on_break = none
    @move_up()
  }
}

fn Model.move_up(edit self) {
  if @is_disabled or @on_break is not none { return }
  while @open().size < @limit and @waiting().first() is some(next) {
    @move_to_end(Item { ..next, stage: :open, due: @today + next.wording.days })
  }
}

pub fn Model.breaks_left(self) -> Int { 3 - @own_breaks_on.count(day => day > @today - 365) }

pub fn Model.latest_day_back(self, who: Who) -> Int {
  if who.is_staff() { @today + 90 } else { (@on_break?.started_on else @today) + 28 }
}

pub fn Model.allows(self, who: Who, call: Call) -> Bool {
  match call {
    :ask(wording) => who.is_staff() and not @is_asked(wording, except: none)
    :ask_again(number, wording) => @may_ask_again(who, number)
      and wording.text != @wording(number).text
      and not @is_asked(wording, except: none)
    :reword(number, wording) => @is_at(number, :waiting)
      and @item(number) is some(item)
      and item.asker == who
      and (item.needed_by.all(it => it == who) or item.asks(wording))
      and @earlier_words(item) != Text(wording.text)
      and not @is_asked(wording, except: number)
    :move_up(number) => who.is_staff() and @is_at(number, :waiting)
    :withdraw(number, repeat_of) => who.is_staff()
      and @item(number)?.is_unanswered() == true
      and (repeat_of.map(it => it.number != number and @gives_answer(it)) else true)
    :need_too(shown) => who.is_staff() and @gives_answer(shown)
    :mark_done(number) => who.is_staff() and @item(number)?.is_unanswered() != true
    :rename(_) | :set_disabled(_) => who.is_staff()
    :reply(number, _) => @is_on_anns_side(who) and @is_at(number, :open)
    :add_week(number) => @is_at(number, :open)
      and (who.is_staff() or (@is_on_anns_side(who) and @item(number)?.own_weeks != 2))
    :set_limit(_) | :show_count(_) | :remove(_) => who is :ann
    :invite(whom) => who is :ann
      and whom is not :ann
      and @limit > 0
      and @invitee is none
      and @helper is none
      and @invited_on.count(day => day == @today) < 5
    :accept => @is_invited(who) and not who.is_staff()
    :decline => @is_invited(who)
    :step_down => @helper == who
    :start_break(back_on) => @limit > 0
      and @on_break is none
      and (who.is_staff() or (@is_on_anns_side(who) and @breaks_left() > 0))
      and @today < back_on <= @latest_day_back(who)
    :lengthen_break(back_on) => (who.is_staff() or @is_on_anns_side(who))
      and @on_break is some(rest)
      and (back_on == rest.back_on or rest.back_on < back_on <= @latest_day_back(who))
    :end_break => @on_break is some(rest)
      and if who.is_staff() {
        rest.starter.is_staff()
      } else {
        who is :ann or (@helper == who and rest.starter == who)
      }
  }
}

fn Model.apply(edit self, who: Who, call: Call) {
  match call {
    :ask(wording) =>
      @items.push(Item { number: @items.size + 1, wording, asker: who, needed_by: [who] })
    :ask_again(number, wording) => {
      others = @items[@place(number)].needed_by.filter(it => it != who)
      @items[@place(number)].needed_by = others
      needed_by = others + [who]
      clearer = Item { number: @items.size + 1, wording, asker: who, needed_by, clarifies: number }
      @items.insert(0, clearer)
    }
    :reword(number, wording) => @items[@place(number)].wording = wording
    :move_up(number) => {
      moved = @items.remove(@place(number))
      @items.insert(0, moved)
    }
    :withdraw(number, repeat_of) => {
      item = copy @items[@place(number)]
      if repeat_of is some(original) {
        @items[@place(original.number)].needed_by.extend(item.needed_by)
      }

      needed_by = item.needed_by.filter(it => it != who)
      @move_to_end(Item { ..item, needed_by, stage: :withdrawn(repeat_of?.number) })
    }
    :need_too(shown) => @items[@place(shown.number)].needed_by.push(who)
    :mark_done(number) => {
      for edit item in @items {
        if item.number == number { item.needed_by.retain(it => it != who) }
      }
    }
    :rename(name) => @name = name
    :set_disabled(is_disabled) => {
      if @is_disabled and not is_disabled {
        week_away = @today + 7
        for edit item in @items {
          if item.stage is :open { item.due = item.due.map(due => max(due, week_away)) }
        }
      }

      @is_disabled = is_disabled
    }
    :reply(number, is_understood) => {
      signed = @signature(who)
      @move_to_end(Item { ..@items[@place(number)], stage: :replied(signed, is_understood) })
    }
    :add_week(number) => {
      edit item = @items[@place(number)]
      item.due = item.due.map(due => max(due, @today) + 7)
      if not who.is_staff() { item.own_weeks += 1 }
    }
    :set_limit(limit) => @limit = limit
    :show_count(is_shown) => @shows_count = is_shown
    :invite(whom) => {
      @invitee = whom
      @invited_on.push(@today)
    }
    :accept => (@invitee, @helper) = (none, some(who))
    :remove(whom) if @invitee != whom and @helper != whom => {}
    :remove(_) | :decline | :step_down => (@invitee, @helper) = (none, none)
    :start_break(back_on) => {
      days = back_on - @today
      for edit item in @items {
        if item.stage is :open { item.due = item.due.map(due => max(due + days, back_on + 7)) }
      }

      @on_break = Rest { started_on: @today, back_on, starter: who, signed: @signature(who) }
      if not who.is_staff() { @own_breaks_on.push(@today) }
    }
    :lengthen_break(back_on) => {
      rest = @on_break else panic("that was allowed, so there's a break")
      for edit item in @items {
        if item.stage is :open { item.due = item.due.map(due => due + back_on - rest.back_on) }
      }

      @on_break = Rest { ..rest, back_on }
    }
    :end_break => @on_break = none
  }
}

fn Model.signature(self, who: Who) -> Text {
  match who {
    :ann => @name
    :bo | :cy => "{who.name} (helper)"
    :sam | :tia => "{who.name} at the office"
  }
}

fn Model.is_at(self, number: Int, stage: Stage) -> Bool { @item(number)?.stage == stage }

fn Model.is_asked(self, wording: Wording, except: Int?) -> Bool {
  @items.any(it => it.is_unanswered() and it.wording.text == wording.text and it.number != except)
}

fn Model.gives_answer(self, shown: OnPage) -> Bool {
  @item(shown.number) is some(item)
    and item.asks(shown.wording)
    and item.stage is :waiting | :open | :replied(_, true)
}

fn Model.place(self, number: Int) -> Int {
  @items.find_where(it => it.number == number) else panic("that was allowed, so it's there")
}

fn Model.move_to_end(edit self, take item: Item) {
  @items.retain(it => it.number != item.number)
  @items.push(item)
}
