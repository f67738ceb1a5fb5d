// One question, as staff see it.
import calls
import widgets/toasts
import ../../share/names { isolated }
import ../../share/wording { AnswerKind, Gist }
import ../../src/asking
import ../../src/board { Board, Entry, Waiting }
import ../../src/following
import ../../src/more_time
import ../../src/question { Deadline }
import ./ask_again_dialog { AskAgainDialog }
import ./ending_view { EndingView }
import ./parts { short_date, TeamBadge, time_left }
import ./reword_dialog { RewordDialog }
import ./withdraw_dialog { WithdrawDialog }

pub view EntryCard(board: Board, entry: Entry) {
  live ahead = board.waiting.find_where(it => it.number == entry.number) else 0
  var is_withdrawing = false
  var is_asking_again = false

  <li class="card entry" class.is-waiting={entry.stage is :waiting(_)}>
    <h3 class="typed">{entry.wording.text}</h3>
    if not entry.wording.why.is_blank() { <p class="typed muted">{entry.wording.why}</p> }
    <p class="byline">
      <TeamBadge team={entry.team}/>
      <span>
        "Question {entry.number}, asked by {isolated(entry.asker)} on {short_date(entry.asked_on)}"
      </span>
      <span class="kind">"· {kind_in_words(entry.wording.kind)}"</span>
      if not entry.also_for.is_empty() {
        <span>"· also for"</span>
        for team in entry.also_for { <TeamBadge team={team}/> }
      }
    </p>
    if entry.earlier_number is some(number) {
      <p class="byline asked-again">"A clearer way of asking question {number}"</p>
    }
    if entry.stage is :closed(ending) { <EndingView ending={ending} is_for_staff/> }
    if entry.clearer_number is some(number) {
      <p class="byline asked-again">"Asked again as question {number}"</p>
    }
    <footer>
      match entry.stage {
        :open(deadline) => <ReplyDate
          line_id={board.line_id}
          number={entry.number}
          deadline={deadline}
        />
        :waiting(waiting) => <PlaceInLine
          line_id={board.line_id}
          entry={entry}
          waiting={waiting}
          ahead={@ahead}
        />
        :closed(_) => {}
      }
      if entry.may_ask_again {
        <button
          class="small"
          aria-label="Ask again about question {entry.number}"
          on.click={@is_asking_again = true}
        >
          "Ask again"
        </button>
      }
      if entry.stage is not :closed(_) {
        <NeedTooButton board={board} entry={entry}/>
        <button
          class="small"
          aria-label="Withdraw question {entry.number}"
          on.click={@is_withdrawing = true}
        >
          "Withdraw"
        </button>
      }
    </footer>
    if @is_withdrawing {
      <WithdrawDialog board={board} entry={entry} on.close={@is_withdrawing = false}/>
    }
    if @is_asking_again {
      <AskAgainDialog
        line_id={board.line_id}
        number={entry.number}
        on.close={@is_asking_again = false}
      />
    }
  </li>
}

table kind_in_words(kind: AnswerKind) -> Str {
  :in_words  => "answer in their words"
  :yes_or_no => "answer yes or no"
}

view ReplyDate(line_id: Text, number: Int, deadline: Deadline) {
  live decision = calls.deciding_on(deadline.reply_by)

  <p class="status" class.success={not deadline.is_overdue} class.danger={deadline.is_overdue}>
    "Reply by {short_date(deadline.reply_by)}, {time_left(deadline)}"
  </p>
  <button
    class="small"
    aria-label="Give another week for question {number}"
    on.click={_ = await Server.more_time.add_week(line_id, number, @decision.seen)}
  >
    "Give another week"
  </button>
}

view PlaceInLine(line_id: Text, entry: Entry, waiting: Waiting, ahead: Int) {
  live place: Text = if ahead == 0 { "Next in line" } else { "{ahead} ahead in line" }
  var is_rewording = false

  <p class="status">"{@place}, then {entry.wording.days} days to reply"</p>
  if waiting.moved_up_by is some(name) {
    <span class="badge warning">"Moved up by {isolated(name)}"</span>
  }
  if ahead > 0 {
    <button
      class="small"
      aria-label="Move question {entry.number} to the front"
      on.click={await Server.asking.move_to_front(line_id, entry.number)}
    >
      "Move to the front"
    </button>
  }
  if waiting.may_reword {
    <button
      class="small"
      aria-label="Reword question {entry.number}"
      on.click={@is_rewording = true}
    >
      "Reword"
    </button>
  }
  if @is_rewording {
    <RewordDialog line_id={line_id} entry={entry} on.close={@is_rewording = false}/>
  }
}

// This isn't drawn for a team that will hear of the answer anyway.
pub view NeedTooButton(board: Board, entry: Entry) {
  live decision = calls.deciding_on(Gist(entry.number, entry.wording))

  team = board.own_team else return

  if team == entry.team or entry.also_for.has(team) { return }

  <button
    type="button"
    class="small"
    aria-label="We need question {entry.number} too"
    on.click={
      await Server.following.need_too(board.line_id, @decision.seen)
      toasts.show("{isolated(team)} will get the answer too.", kind: :success)
    }
  >
    "We need this too"
  </button>
}
