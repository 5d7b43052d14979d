// The frame around the screens.
import avatar { Avatar }
import icons { Icon }
import router
import widgets/dialog
import widgets/menus
import widgets/toasts
import widgets/tooltips
import ../../src/home { Me }
import ./sign_in { SignInAgain }

// Goes around every screen.
pub view Layout(children: view()) {
  <title>"Vouch"</title>
  if Server.session_ended { <SignInAgain/> }

  // An invisible screen keeps its typing and its scroll position.
  <div class.signed-out={Server.session_ended}>children()</div>
  <dialog.ConfirmDialog/>
  <toasts.ToastList/>
  <tooltips.Tooltips/>

  // The last title wins, and the screen's may be private.
  if Server.session_ended { <title>"Sign in again"</title> }
}

// Goes around the screens that a visitor can open.
pub view Porch(children: view()) in Layout {
  <main class="flow narrow">children()</main>
}

// Goes around the screens that need an account.
pub view Shell(children: view()) in Layout {
  live me = await Server.home.me()

  task live { await Server.follow_changes() }

  <div class="shell">
    <header>
      <a class="brand" href="/"><Icon name={icons.heart_handshake}/>"Vouch"</a>
      <Sections me={@me}/>
      <AccountMenu me={@me}/>
    </header>
    <main class="flow">children()</main>
  </div>
}

view Sections(me: Me) {
  <nav>
    <a href="/" aria-current={if is_in("") or is_in("topics") { "page" }}>
      <Icon name={icons.messages_square}/>"Forum"
    </a>
    if me.is_regular {
      <a href="/vouches" aria-current={if is_in("vouches") { "page" }}>
        <Icon name={icons.ticket}/>"Vouches"
      </a>
    }
    if me.is_moderator {
      <a href="/queue" aria-current={if is_in("queue") { "page" }}>
        <Icon name={icons.shield_check}/>"Queue"<Count count={me.to_moderate}/>
      </a>
    }
    <a href="/members" aria-current={if is_in("members") { "page" }}>
      <Icon name={icons.users}/>"Members"
    </a>
    <a href="/inbox" aria-current={if is_in("inbox") { "page" }}>
      <Icon name={icons.bell}/>"Inbox"<Count count={me.unread}/>
    </a>
  </nav>
}

fn is_in(section: Str) -> Bool { (router.segments().first() else "") == section }

pub view Count(count: Int) {
  if count > 0 { <span class="count">"{count}"</span> }
}

view AccountMenu(me: Me) {
  <div class="row">
    <menus.Menu class="ghost" aria-label="Your account">
      view label() {
        <Avatar name={me.name}/><span class="own-name">{me.name}</span>
      }
      <menus.MenuLink href="/members/{me.id}">"Your posts"</menus.MenuLink>
      <menus.MenuLink href="/account">"Name and password"</menus.MenuLink>
      if me.is_moderator {
        <menus.MenuLink href="/people">"Manage accounts"</menus.MenuLink>
      }
      <menus.MenuItem on.click={Server.sign_out("/")}>"Sign out"</menus.MenuItem>
    </menus.Menu>
  </div>
}

// An input and its label. If what's typed is refused, Stet puts the reason after the label, inside
// the div.
pub view Field(label: Str, ...input) {<div><label>{label} <input .../></label></div>}
