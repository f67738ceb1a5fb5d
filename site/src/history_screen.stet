// What the office has asked a claimant before, and what they said.
import ../../share/names { isolated }
import ../../src/history { PastQuestion }
import ./ending_view { EndingView }
import ./layout { Shell }

view HistoryScreen() at "/answers" in Shell {
  live past = await Server.history.mine()

  <title>"Past answers"</title>
  <h1>"Past answers"</h1>
  <PastQuestions questions={@past}/>
}

pub view PastQuestions(questions: [PastQuestion]) {
  if questions.is_empty() {
    <p class="nothing">"Each reply is kept here, so you can check what was said."</p>
  }
  <ul class="entries">
    for past in questions {
      <li class="card entry">
        <h2 class="typed">{past.text}</h2>
        <p class="muted">"Asked by {isolated(past.team)}"</p>
        <EndingView ending={past.ending}/>
      </li>
    }
  </ul>
}
