// Where a break is started, made longer or ended, by the claimant's side or by staff.
import calls
import time { Date }
import widgets/dialog
import ../../share/break_dates { moved_reply_date }
import ../../src/breaks { Offer, ShownBreak }
import ./parts { day_in_words }

pub view BreakButtons(line_id: Text, taken: ShownBreak) {
  live decision = calls.deciding_on(taken.back_on)
  var is_lengthening = false

  if taken.may_lengthen {
    <button on.click={@is_lengthening = true}>"Make it longer"</button>
  }
  if taken.may_end {
    <button
      on.click={
        detail = "Questions can arrive again straight away. Reply dates stay where they are."
        if await dialog.confirm("End the break now?", detail: detail, accept: "End it now") {
          await Server.breaks.end(line_id, @decision.seen)
        }
      }
    >
      "End the break"
    </button>
  }
  if @is_lengthening {
    <BreakDialog line_id={line_id} is_new={false} on.close={@is_lengthening = false}/>
  }
}

// The offer is fetched as this opens, since the page behind may be days old.
pub view BreakDialog(line_id: Text, is_new: Bool, on.close) {
  live fetched = Server.breaks.offer(line_id)
  live title: Text = if is_new { "Start a break" } else { "Make the break longer" }

  offer = @fetched else return

  <dialog.Dialog aria-label={@title} on.close={on.close()}>
    <h2>{@title}</h2>
    if is_new and offer.why_no_more is some(reason) {
      <p class="alert">{reason}</p>
      <footer><button on.click={on.close()}>"Close"</button></footer>
    } else {
      <DayBackForm line_id={line_id} is_new={is_new} offer={offer} on.close={on.close()}/>
    }
  </dialog.Dialog>
}

view DayBackForm(line_id: Text, is_new: Bool, offer: Offer, on.close) {
  live decision = calls.deciding_on(offer.from)
  live earliest = offer.from.plus_days(1) else panic("the calendar ends in the year 9999")
  var chosen: Date? = none

  <form
    on.submit={
      back_on = @chosen else return
      if is_new {
        await Server.breaks.start(line_id, back_on, @decision.seen)
      } else {
        await Server.breaks.lengthen(line_id, back_on)
      }

      await on.close()
    }
  >
    <div>
      <label>
        "Day back"
        <input
          type="date"
          name="back_on"
          value={edit @chosen}
          min="{@earliest}"
          max="{offer.latest}"
          required
        />
      </label>
    </div>
    <p class="muted" id="choice-of-days">
      "Any day from {day_in_words(@earliest)} to {day_in_words(offer.latest)}."
    </p>
    <div class="new-dates" role="status">
      if @chosen is some(back_on) and offer.from < back_on <= offer.latest {
        <NewDates offer={offer} back_on={back_on}/>
      }
    </div>
    if offer.breaks_left is some(count) { <p id="breaks-left">{breaks_left(count, is_new)}</p> }
    <footer>
      <button type="button" on.click={on.close()}>"Not now"</button>
      <button class="primary">
        if is_new { "Start the break" } else { "Save this day" }
      </button>
    </footer>
  </form>
}

view NewDates(offer: Offer, back_on: Date) {
  <p>"No new questions will come before "<strong>{day_in_words(back_on)}</strong>"."</p>
  if not offer.open.is_empty() { <p>"The reply dates will be:"</p> }
  for question in offer.open {
    reply_by = moved_reply_date(question.deadline.reply_by, offer.from, back_on)

    <p class="new-date">
      <span class="typed muted">{question.text}</span>
      <strong>{day_in_words(reply_by)}</strong>
    </p>
  }
}

fn breaks_left(count: Int, is_new: Bool) -> Text {
  left = count.with_noun("break is", "breaks are")
  if is_new {
    "{left} left, counting this one. There can be three in any 365 days."
  } else {
    "This doesn't count as another break. {left} left."
  }
}
