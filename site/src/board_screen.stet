// A claimant's whole line, where staff see what every team has asked and add to it.
import icons { Icon }
import time { Date }
import widgets/toasts
import ../../share/names { isolated }
import ../../src/board { Board }
import ../../src/onboarding
import ./ask_form { AskForm }
import ./break_controls { BreakButtons, BreakDialog }
import ./claimant_forms { CorrectionDialog }
import ./entry_card { EntryCard }
import ./layout { Shell }
import ./parts { day_in_words, Places, short_date }

view BoardScreen(id: Text) at "/claimants/{id}" in Shell {
  live board = await Server.board.get(id)
  var is_correcting = false

  <title>{isolated(@board.details.name)}</title>
  <header>
    <hgroup>
      <h1>{isolated(@board.details.name)}</h1>
      <p>"Claim {@board.details.reference}, {@board.details.email}"</p>
    </hgroup>
    if @board.helper is some(helper) {
      <div class="row helped-by">
        <span class="badge primary">
          <Icon name={icons.heart_handshake}/>"Helped by {isolated(helper.name)}"
        </span>
        <span class="muted">"{helper.address}"</span>
      </div>
    }
    <a class="button primary narrow-only" href="#ask">"Ask a question"</a>
    if @board.limit is not none and @board.on_break is none { <GiveBreak line_id={id}/> }
    <button class="ghost" on.click={@is_correcting = true}>
      <Icon name={icons.pencil}/>
      "Correct details"
    </button>
  </header>
  if @is_correcting {
    <CorrectionDialog board={@board} on.close={@is_correcting = false}/>
  }
  if @board.on_break is some(taken) {
    <div class="card row" id="on-break">
      <Icon name={icons.coffee}/>
      <p>
        <strong>"On a break, back on {day_in_words(taken.back_on)}."</strong>
        " {taken.started_by} started it."
      </p>
      <BreakButtons line_id={id} taken={taken}/>
    </div>
  }
  <div class="with-aside">
    <div class="stages">
      <OpenQuestions board={@board}/>
      <WaitingQuestions board={@board}/>
      <ClosedQuestions board={@board}/>
    </div>
    <aside id="ask"><AskForm board={@board}/></aside>
  </div>
}

view GiveBreak(line_id: Text) {
  var is_choosing = false

  <button class="ghost" on.click={@is_choosing = true}>
    <Icon name={icons.coffee}/>
    "Give them a break"
  </button>
  if @is_choosing {
    <BreakDialog line_id={line_id} is_new on.close={@is_choosing = false}/>
  }
}

view OpenQuestions(board: Board) {
  <section id="open">
    <header>
      <h2><Icon name={icons.message_circle}/>"With the claimant now"</h2>
      if board.limit is some(limit) {
        <p class="row">
          <Places limit={limit} filled={board.open.size}/>
          "{board.open.size} open, and their limit is {limit}"
        </p>
      }
    </header>
    <MailFailure to="the claimant" failed_on={board.claimants_mail_failed_on}/>
    <MailFailure to="their helper" failed_on={board.helper?.mail_failed_on}/>
    <ReadinessNotice board={board}/>
    <ul class="entries">
      for entry in board.open { <EntryCard board={board} entry={entry}/> }
    </ul>
  </section>
}

// A break has a card of its own, above this.
view ReadinessNotice(board: Board) {
  match board.readiness {
    :disabled => <p class="alert warning">
      <span>
        <strong>"Can't sign in"</strong>
        ". Their account is disabled, so nothing new reaches them until it's enabled under People."
      </span>
    </p>
    :link_expired => <ExpiredLink line_id={board.line_id}/>
    :not_started => <p class="alert">
      "Nothing reaches them until they've signed in and chosen their limit."
    </p>
    :has_room if board.open.is_empty() => <p class="nothing">
      "Nothing is open."
      if board.on_break is none { " A new question will reach them straight away." }
    </p>
    :has_room | :at_limit(_) => {}
  }
}

view ExpiredLink(line_id: Text) {
  <div class="alert warning row">
    <span>
      <strong>"Invitation expired"</strong>
      ". Nothing reaches them until they've been sent another, and have used it."
    </span>
    <button
      on.click={
        await Server.onboarding.send_new_link(line_id)
        toasts.show("A new invitation is on its way.", kind: :success)
      }
    >
      "Send another invitation"
    </button>
  </div>
}

view MailFailure(to: Str, failed_on: Date?) {
  day = failed_on else return

  <p class="alert danger mail-failure">"The mail to {to} failed on {short_date(day)}."</p>
}

view WaitingQuestions(board: Board) {
  <section id="waiting">
    <header>
      <h2><Icon name={icons.list_ordered}/>"Waiting in line"</h2>
      <p>"The claimant can't see these yet, and they have no reply date."</p>
    </header>
    if board.waiting.is_empty() { <p class="nothing">"Nothing is waiting."</p> }
    <ol class="entries">
      for entry in board.waiting { <EntryCard board={board} entry={entry}/> }
    </ol>
  </section>
}

view ClosedQuestions(board: Board) {
  <section id="closed">
    <header><h2><Icon name={icons.check_check}/>"Finished"</h2></header>
    if board.closed.is_empty() { <p class="nothing">"There are no replies yet."</p> }
    <ul class="entries">
      for entry in board.closed { <EntryCard board={board} entry={entry}/> }
    </ul>
  </section>
}
