// The first screen.
import ../../src/account
import ./layout { Shell }
import ./team_form { TeamForm }

view HomeScreen() at "/" in Shell {
  live me = await Server.account.me()

  if @me.is_staff and @me.team is none {
    <h1>"Which team are you in?"</h1>
    <TeamForm current={none}/>
  } else {
    <h1>"Hello, {@me.name}"</h1>
  }
}
