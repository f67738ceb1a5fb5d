// The first screen, which depends on who has signed in.
import ../../src/home
import ./desk_view { DeskView }
import ./helping_screens { HelpingView }
import ./inbox_view { InboxView }
import ./layout { Shell }
import ./settings_screen { Welcome }
import ./team_form { TeamForm }

view HomeScreen() at "/" in Shell {
  live home = await Server.home.get()

  match @home {
    :claimant(desk) if desk.limit is none => <Welcome name={desk.name}/>
    :claimant(desk) => <DeskView desk={desk}/>
    :helper(helping) => <HelpingView helping={helping}/>
    :needs_team => {
      <h1>"Which team are you in?"</h1>
      <TeamForm current={none}/>
    }
    :staff(inbox) => <InboxView inbox={inbox}/>
    :no_claim => <NoClaim/>
  }
}

view NoClaim() {
  <h1>"Your account is ready"</h1>
  <section class="card stack">
    <h2>"If you're claiming a benefit"</h2>
    <p>
      "Tell the office which email address you used here. Once they've added you, you'll choose how many questions you get at a time."
    </p>
  </section>
  <section class="card stack">
    <h2>"If you're helping someone"</h2>
    <p>
      "Ask them to invite this email address, under Your choices. Their invitation will appear here."
    </p>
  </section>
}
