// What the screens share.
import drafts
import icons { Icon }
import router
import widgets/dialog
import widgets/toasts
import ../../src/account { Profile }
import ../../src/alert
import ./connection { StatusNotices, UnstartedWarning }
import ./sign_in { SignInAgain }
import ./still_holds { RefusalDialog }

// Goes around every screen.
pub view Layout(children: view()) {
  live me = await Server.account.me()
  live latest_number = await Server.alert.latest_number()

  // This is what swaps the answers on an open page when the level changes.
  task live { await Server.follow_changes() }

  task remember_latest {
    restart on @latest_number

    connection.hear_of(@latest_number)
  }

  <title>"Volcano Answers"</title>
  if Server.session_ended { <SignInAgain/> }

  // An invisible screen keeps its typing and its scroll position.
  <div class="shell" class.signed-out={Server.session_ended}>
    <TopBar me={@me}/>
    <UnstartedWarning/>
    <main class="flow">
      children()
      <drafts.UnsavedDrafts/>
    </main>
    <StatusNotices/>
    <dialog.ConfirmDialog/>
    <RefusalDialog/>
    <toasts.ToastList/>
  </div>

  // The last title wins, and the screen's may be private.
  if Server.session_ended { <title>"Sign in again"</title> }
}

view TopBar(me: Profile?) {
  <header>
    <a class="brand" href="/"><Icon name={icons.mountain}/>"Volcano Answers"</a>
    <nav aria-label="Main">
      <a href="/" aria-current={current_in("")}><Icon name={icons.messages_square}/>"Questions"</a>
      <a href="/following" aria-current={current_in("following")}>
        <Icon name={icons.bell}/>"Following"
      </a>
      <a href="/levels" aria-current={current_in("levels")}>
        <Icon name={icons.activity}/>"Alert levels"
      </a>
      if me?.is_staff == true {
        <a href="/desk" aria-current={current_in("desk")}>
          <Icon name={icons.clipboard_list}/>"Staff desk"
        </a>
      }
    </nav>
    <div class="row">
      if me is some(profile) {
        <a class="button ghost" href="/account" aria-label="Your account">
          <Icon name={icons.circle_user}/>
          <span class="wide-only own-name">{profile.name}</span>
        </a>
        <button class="ghost" aria-label="Sign out" on.click={Server.sign_out("/")}>
          <Icon name={icons.log_out}/>
          <span class="wide-only">"Sign out"</span>
        </button>
      } else {
        <a class="button" href="/sign-in">"Sign in"</a>
      }
    </div>
  </header>
}

// The `aria-current` of a link to the part of the site whose paths have `section` after their first
// `depth` segments.
pub fn current_in(section: Str, depth: Size = 0) -> Literal? {
  if (router.segments().get(depth) else "") == section { "page" } else { none }
}

// An input and its label. If what's typed is refused, Stet puts the reason after the label, inside
// the div.
pub view Field(label: Str, ...input) {<div><label>{label} <input .../></label></div>}
