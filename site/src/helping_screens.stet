// A helper's screens: whom they help, and each of those people's questions.
import widgets/dialog
import ../../share/names { isolated }
import ../../src/desk
import ../../src/helpers
import ../../src/helping { Helped, Helping, Invitation }
import ../../src/history
import ./desk_view { DeskView }
import ./history_screen { PastQuestions }
import ./layout { Field, Shell }
import ./parts { day_in_words }

view HelpingScreen() at "/helping" in Shell {
  live helping = await Server.helping.get()

  <HelpingView helping={@helping}/>
}

pub view HelpingView(helping: Helping) {
  <title>"People you help"</title>
  <h1>"People you help"</h1>
  for invitation in helping.invitations { <InvitationCard invitation={invitation}/> }
  for person in helping.people { <HelpedCard person={person}/> }
  if helping.people.is_empty() and helping.invitations.is_empty() {
    <p class="nothing">"You aren't helping anyone at the moment."</p>
  }
}

view InvitationCard(invitation: Invitation) {
  <form class="card" on.submit={await Server.helpers.accept(invitation.line_id, form)}>
    <h2>"{isolated(invitation.name)} has asked you to be their helper"</h2>
    <p>
      "You'd see the benefits office's questions and their past answers, and could reply for them. Your name goes on every reply that you send."
    </p>
    <Field label="Your full name" name="name" required autocomplete="name"/>
    <div class="row">
      <button class="primary">"Help {isolated(invitation.name)}"</button>
      <button type="button" on.click={await Server.helpers.decline(invitation.line_id)}>
        "No, thank you"
      </button>
    </div>
  </form>
}

view HelpedCard(person: Helped) {
  <article class="card stack helped">
    <h2>{isolated(person.name)}</h2>
    if person.back_on is some(day) {
      <p><strong>"On a break, back on {day_in_words(day)}."</strong></p>
    }
    <p>
      if person.next is some(next) {
        "{person.open_count.with_noun("open question", "open questions")}. "
        "The earliest reply date {if next.is_overdue { "was" } else { "is" }} {day_in_words(next.reply_by)}."
      } else {
        "Nothing to answer."
      }
    </p>
    <div class="row">
      <a
        class="button primary"
        href="/helping/{person.line_id}"
        aria-label="Questions for {person.name}"
      >
        "See their questions"
      </a>
      <a
        class="button"
        href="/helping/{person.line_id}/answers"
        aria-label="Past answers for {person.name}"
      >
        "Past answers"
      </a>
      <button
        class="ghost end"
        aria-label="Stop helping {person.name}"
        on.click={
          detail = "You won't see their questions again, unless they invite you back."
          if await dialog.confirm(
            "Stop helping {isolated(person.name)}?",
            detail: detail,
            accept: "Stop helping",
          ) {
            await Server.helpers.step_down(person.line_id)
          }
        }
      >
        "Stop helping"
      </button>
    </div>
  </article>
}

view TheirQuestions(id: Text) at "/helping/{id}" in Shell {
  live desk = await Server.desk.get(id)

  <DeskView desk={@desk}/>
}

view TheirAnswers(id: Text) at "/helping/{id}/answers" in Shell {
  live desk = await Server.desk.get(id)
  live past = await Server.history.get(id)

  <title>"Past answers"</title>
  <h1>"Past answers for {isolated(@desk.name)}"</h1>
  <PastQuestions questions={@past}/>
}
