// The frames that go around the screens.
import avatar { Avatar }
import icons { Icon }
import router
import widgets/dialog
import widgets/menus
import widgets/toasts
import widgets/tooltips
import ../../src/account
import ./sign_in { SignInAgain }

// Goes around every screen, including the sign-in form.
pub view Layout(children: view()) {
  <title>"A Review in Time"</title>
  if Server.session_ended { <SignInAgain/> }

  // An invisible screen keeps its typing and its scroll position.
  <div class.signed-out={Server.session_ended}>
    children()
    <dialog.ConfirmDialog/>
    <toasts.ToastList/>
    <tooltips.Tooltips/>
  </div>

  // The last title wins, and the screen's may be private.
  if Server.session_ended { <title>"Sign in again"</title> }
}

// Goes around the forms that a visitor can reach.
pub view Narrow(children: view()) in Layout { <main class="flow narrow">children()</main> }

// Goes around the screens that need an account.
pub view Shell(children: view()) in Layout {
  live me = await Server.account.me()
  live section = Text(router.segments().first() else "shows")

  // Shows what the rest of the team does, and what changes as performances start.
  task live { await Server.follow_changes() }

  <div class="shell">
    <header>
      <a class="brand" href="/"><Icon name={icons.star}/>"A Review in Time"</a>
      <nav aria-label="Main">
        <a href="/" aria-current={if @section == "shows" { "page" }}>
          <Icon name={icons.drama}/>
          "Shows"
        </a>
        <a href="/calls" aria-current={if @section == "calls" { "page" }}>
          <Icon name={icons.phone}/>
          "Calls"
        </a>
        <a href="/critics" aria-current={if @section == "critics" { "page" }}>
          <Icon name={icons.newspaper}/>
          "Critics"
        </a>
        if @me.is_publicist {
          <a href="/people" aria-current={if @section == "people" { "page" }}>
            <Icon name={icons.users}/>
            "Team"
          </a>
        }
      </nav>
      <div class="row"><AccountMenu name={@me.name}/></div>
    </header>
    <main class="flow">children()</main>
  </div>
}

view AccountMenu(name: Str) {
  <menus.Menu aria-label="Account" class="ghost">
    view label() {
      <Avatar name={name}/>
      <span class="wide-only">{name}</span>
    }
    <menus.MenuLink href="/account">"Your account"</menus.MenuLink>
    <menus.MenuItem on.click={Server.sign_out("/")}>"Sign out"</menus.MenuItem>
  </menus.Menu>
}

// An input and its label. If what's typed is refused, Stet puts the reason after the label, inside
// the div.
pub view Field(label: Str, ...input) {<div><label>{label} <input .../></label></div>}

// Goes beside a screen's heading.
pub view EditButton(label: Str, on.click) {
  <button class="ghost edit" aria-label={label} on.click={on.click()}>
    <Icon name={icons.pencil}/>
    <span class="wide-only">{label}</span>
  </button>
}

// The buttons at the end of a form in a dialog.
pub view FormButtons(submit: Str, on.cancel, children: view()) {
  <footer>
    children()
    <button type="button" on.click={on.cancel()}>"Cancel"</button>
    <button class="primary">{submit}</button>
  </footer>
}

// Goes before a form's other buttons, and asks before it deletes.
pub view DeleteButton(name: Str, detail: Str, on.delete) {
  <button
    type="button"
    class="ghost delete"
    on.click={
      if await dialog.confirm(
        "Delete {name}?",
        detail,
        accept: "Delete for good",
        is_destructive: true,
      ) {
        await on.delete()
      }
    }
  >
    "Delete"
  </button>
}

// What a list says when it has no rows.
pub view Empty(title: Str, children: view()) { <div class="empty"><h3>{title}</h3>children()</div> }
