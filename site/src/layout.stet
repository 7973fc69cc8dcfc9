// What the screens share.
import avatar { Avatar }
import icons { Icon }
import router
import widgets/dialog
import widgets/toasts
import ../../src/account { Me }
import ./sign_in { SignInAgain }

// Goes around every screen.
pub view Layout(children: view()) {
  live me = await Server.account.me()

  task live { await Server.follow_changes() }

  <title>"Too Few to Publish"</title>
  if Server.session_ended { <SignInAgain/> }

  // An invisible screen keeps its typing and its scroll position.
  <div class="shell" class.signed-out={Server.session_ended}>
    <header>
      <a class="brand" href="/"><Icon name={icons.hexagon}/>"Too Few to Publish"</a>
      <Links me={@me}/>
      <div class="row">
        if @me is some(me) {
          <a class="me" href="/account" aria-label="Your account">
            <Avatar name={me.name}/>
            <span class="wide-only">{me.name}</span>
          </a>
          <button class="ghost small wide-only" on.click={Server.sign_out("/")}>"Sign out"</button>
        } else {
          <a class="button small" href="/sign-in">"Sign in or join"</a>
        }
      </div>
    </header>
    <main class="flow">children()</main>
  </div>
  <dialog.ConfirmDialog/>
  <toasts.ToastList/>

  // The last title wins, and the screen's may be private.
  if Server.session_ended { <title>"Sign in again"</title> }
}

view Links(me: Me?) {
  live section = router.segments().first() else "answers"

  <nav aria-label="Main">
    <a href="/" aria-current={if @section == "answers" { "page" }}>
      <Icon name={icons.book_open}/>
      "Answers"
    </a>
    <a href="/requests" aria-current={if @section is "requests" | "ask" { "page" }}>
      <Icon name={icons.message_circle_question_mark}/>
      "My requests"
      <Tally number={me?.offers else 0}/>
    </a>
    if me?.is_analyst == true {
      <a href="/desk" aria-current={if @section == "desk" { "page" }}>
        <Icon name={icons.inbox}/>
        "Desk"
        <Tally number={me?.to_decide else 0}/>
      </a>
      <a href="/counts" aria-current={if @section == "counts" { "page" }}>
        <Icon name={icons.table}/>
        "Counts"
      </a>
    }
    if me?.is_admin == true {
      <a href="/city" aria-current={if @section == "city" { "page" }}>
        <Icon name={icons.map}/>
        "City"
      </a>
    }
  </nav>
}

// How many things are waiting behind a link.
view Tally(number: Int) {
  if number > 0 {
    <span class="tally">"{number}"<span class="sr-only">" waiting"</span></span>
  }
}

// An input and its label. If what's typed is refused, Stet puts the reason after the label, inside
// the div.
pub view Field(label: Str, ...input) {<div><label>{label} <input .../></label></div>}
