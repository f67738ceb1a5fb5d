// What the screens share.
import avatar { Avatar }
import drafts
import icons { Icon }
import router
import widgets/dialog
import widgets/toasts
import ../../share/names { isolated }
import ../../src/account
import ./sign_in { SignInAgain }

// Goes around every screen.
pub view Layout(children: view()) {
  <title>"One Question at a Time"</title>
  if Server.session_ended { <SignInAgain/> }

  // An invisible screen keeps its typing and its scroll position.
  <div class.signed-out={Server.session_ended}>children()</div>
  <dialog.ConfirmDialog/>
  <toasts.ToastList/>

  // The last title wins, and the screen's may be private.
  if Server.session_ended { <title>"Sign in again"</title> }
}

// Goes around the screens that need no account.
pub view Doorway(children: view()) in Layout { <PlainFrame>children()</PlainFrame> }

pub view PlainFrame(children: view()) {
  <main class="flow narrow doorway calm">
    <p class="brand"><Brand/></p>
    children()
  </main>
}

// Goes around the screens of someone who is signed in.
pub view Shell(children: view()) in Layout {
  live me = await Server.account.me()

  task live { await Server.follow_changes() }

  <div class="shell">
    <header>
      <a class="brand" href="/"><Brand/></a>
      <nav aria-label="Main">
        if @me.is_claimant {
          <NavLink to="/" icon={icons.message_circle}>"Questions"</NavLink>
          <NavLink to="/answers" icon={icons.check_check}>"Past answers"</NavLink>
          <NavLink to="/settings" icon={icons.sliders_horizontal}>"Your choices"</NavLink>
        }
        if @me.is_staff and not @me.is_claimant {
          <NavLink to="/" icon={icons.inbox}>"Inbox"</NavLink>
        }
        if @me.is_helper {
          <NavLink to="/helping" icon={icons.heart_handshake}>"People you help"</NavLink>
        }
        if @me.is_staff {
          <NavLink to="/claimants" icon={icons.users}>"Claimants"</NavLink>
          <NavLink to="/people" icon={icons.key_round}>"People"</NavLink>
        }
      </nav>
      <div class="row">
        <a class="own-account" href="/account" aria-label="Your account">
          <Avatar name={@me.name}/>
          <span class="wide-only">{isolated(@me.name)}</span>
        </a>
        <button class="ghost" on.click={Server.sign_out("/")}>"Sign out"</button>
      </div>
    </header>
    <main class="flow" class.calm={not @me.is_staff}>
      children()
      <drafts.UnsavedDrafts/>
    </main>
  </div>
}

view Brand() {
  <span class="brand-mark" aria-hidden="true">"1"</span>
  <span class="brand-name">"One Question at a Time"</span>
}

// It's marked as current on the screens below it too.
view NavLink(to: Href, icon: icons.Drawing, children: view()) {
  live is_current = "/{router.segments().first() else ""}" == "{to}"

  <a href={to} aria-current={if @is_current { "page" }}>
    <Icon name={icon}/>
    children()
  </a>
}

// An input and its label. If what's typed is refused, Stet puts the reason after the label, inside
// the div.
pub view Field(label: Str, ...input) {<div><label>{label} <input .../></label></div>}
