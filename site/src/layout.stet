// What the screens share.
import avatar { Avatar }
import drafts
import icons { Icon }
import router
import widgets/dialog
import widgets/toasts
import ../../src/access { Action }
import ../../src/account { Me }
import ./rejecting { RejectDialog }
import ./sign_in { SignInAgain }

// Goes around every screen.
pub view Layout(children: view()) {
  live me = await Server.account.me()

  // An elder's decision then shows on every open screen at once.
  task live { await Server.follow_changes() }

  <title>"Sentences an Elder Approved"</title>
  if Server.session_ended { <SignInAgain/> }

  // An invisible screen keeps its typing and its scroll position.
  <div class="shell" class.signed-out={Server.session_ended}>
    <Header me={@me}/>
    <main class="flow">
      children()
      <drafts.UnsavedDrafts/>
    </main>
    <dialog.ConfirmDialog/>
    <RejectDialog/>
    <toasts.ToastList/>
  </div>

  // The last title wins, and the screen's may be private.
  if Server.session_ended { <title>"Sign in again"</title> }
}

pub fn may(me: Me?, action: Action) -> Bool { me is some(member) and member.allowed.has(action) }

view Header(me: Me?) {
  live section = router.segments().first() else ""

  <header>
    <a class="brand" href="/"><span class="mark" lang="chr">"ᏣᎳᎩ"</span>"Sentences"</a>
    <nav>
      <NavLink to="/" is_current={@section == ""}><Icon name={icons.book_open}/>"Browse"</NavLink>
      <NavLink to="/practice" is_current={@section == "practice"}>
        <Icon name={icons.layers}/>"Practice"
      </NavLink>
      if may(me, :write_patterns) {
        <NavLink to="/patterns" is_current={@section is "patterns" | "new-pattern"}>
          <Icon name={icons.puzzle}/>"Patterns"
        </NavLink>
        <NavLink to="/rejected" is_current={@section == "rejected"}>
          <Icon name={icons.ban}/>"Rejected"
        </NavLink>
      }
      if may(me, :manage_people) {
        <NavLink to="/people" is_current={@section == "people"}>
          <Icon name={icons.users}/>"People"
        </NavLink>
      }
    </nav>
    <div class="row">
      if me is some(member) {
        <a class="account" href="/account" aria-label="Your account">
          <Avatar name={member.name}/>
          <span class="wide-only">{member.name}</span>
        </a>
        <button class="ghost" on.click={Server.sign_out("/")}>"Sign out"</button>
      } else if @section != "sign-in" {
        <a class="button" href="/sign-in">"Class sign-in"</a>
      }
    </div>
  </header>
}

view NavLink(to: Href, is_current: Bool, children: view()) {
  <a href={to} aria-current={if is_current { "page" }}>
    children()
  </a>
}

// An input and its label. If what's typed is refused, Stet puts the reason after the label, inside
// the div.
pub view Field(label: Str, ...input) {<div><label>{label} <input .../></label></div>}
