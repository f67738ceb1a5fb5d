// The first screen for staff: what has come back for their team, and what's late.
import icons { Icon }
import ../../share/names { isolated }
import ../../src/following
import ../../src/inbox { Finished, Inbox, Overdue, Subject }
import ./ask_again_dialog { AskAgainDialog }
import ./ending_view { EndingView }
import ./parts { short_date, time_left }

pub view InboxView(inbox: Inbox) {
  // The dialog outlasts its card, which goes if a colleague deals with the reply meanwhile.
  var asking_again: Subject? = none

  <title>{isolated(inbox.team)}</title>
  <header>
    <hgroup>
      <h1>{isolated(inbox.team)}</h1>
      <p>"The questions that your team has asked, or needs the answer to."</p>
    </hgroup>
    <a class="button primary" href="/claimants"><Icon name={icons.search}/>"Find a claimant"</a>
  </header>
  <dl class="stats">
    <div><dt>"To deal with"</dt><dd>"{inbox.to_read.size}"</dd></div>
    <div><dt>"With claimants"</dt><dd>"{inbox.open_count}"</dd></div>
    <div><dt>"Of those, overdue"</dt><dd>"{inbox.overdue.size}"</dd></div>
    <div><dt>"Waiting in line"</dt><dd>"{inbox.waiting_count}"</dd></div>
  </dl>
  <div class="with-aside">
    <div class="stages">
      <section id="to-read">
        <h2><Icon name={icons.inbox}/>"To deal with"</h2>
        if inbox.to_read.is_empty() {
          <p class="nothing">"Replies will appear here as they come."</p>
        }
        <ul class="entries">
          for finished in inbox.to_read key (finished.subject.line_id, finished.subject.number) {
            <FinishedCard finished={finished} on.ask_again={@asking_again = finished.subject}/>
          }
        </ul>
      </section>
    </div>
    <div class="stages">
      <section id="overdue">
        <h2><Icon name={icons.clock}/>"Overdue"</h2>
        if inbox.overdue.is_empty() { <p class="nothing">"Nothing is overdue."</p> }
        <ul class="entries">
          for late in inbox.overdue key (late.subject.line_id, late.subject.number) {
            <OverdueCard late={late}/>
          }
        </ul>
      </section>
      <section id="away">
        <h2><Icon name={icons.coffee}/>"On a break"</h2>
        if inbox.away.is_empty() {
          <p class="nothing">"Nobody whose answer you need is on a break."</p>
        }
        <ul class="entries">
          for away in inbox.away {
            <li class="card entry">
              <h3><a href="/claimants/{away.line_id}">{isolated(away.claimant)}</a></h3>
              <p class="byline">"Back on {short_date(away.back_on)}"</p>
            </li>
          }
        </ul>
      </section>
    </div>
  </div>
  if @asking_again is some(subject) {
    <AskAgainDialog
      line_id={subject.line_id}
      number={subject.number}
      on.close={@asking_again = none}
    />
  }
}

view FinishedCard(finished: Finished, on.ask_again) {
  live subject = finished.subject

  <li class="card entry">
    <SubjectHeading subject={@subject}/>
    <EndingView ending={finished.ending} is_for_staff/>
    <footer>
      if finished.may_ask_again {
        <button
          class="small"
          aria-label="Ask again about question {@subject.number} for {@subject.claimant}"
          on.click={on.ask_again()}
        >
          "Ask again"
        </button>
      }
      <button
        class="small"
        aria-label="Done with question {@subject.number} for {@subject.claimant}"
        on.click={await Server.following.mark_done(@subject.line_id, @subject.number)}
      >
        <Icon name={icons.check}/>
        "Done"
      </button>
    </footer>
  </li>
}

view OverdueCard(late: Overdue) {
  <li class="card entry">
    <SubjectHeading subject={late.subject}/>
    <p class="status danger">{time_left(late.deadline)}</p>
  </li>
}

view SubjectHeading(subject: Subject) {
  <h3 class="typed">{subject.text}</h3>
  <p class="byline">
    <a href="/claimants/{subject.line_id}">{isolated(subject.claimant)}</a>
    <span>"Question {subject.number}"</span>
  </p>
}
