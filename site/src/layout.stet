// What the screens share.
import avatar { Avatar }
import icons { Icon }
import router
import widgets/dialog
import widgets/toasts
import widgets/tooltips
import ../../src/account
import ../../src/request_lists
import ./sign_in { SignInAgain }

// Goes around every screen.
pub view Layout(children: view()) {
  <title>"Fill the Bare Months"</title>
  if Server.session_ended { <SignInAgain/> }

  // An invisible screen keeps its typing and its scroll position.
  <div class.signed-out={Server.session_ended}>children()</div>

  // The last title wins, and the screen's may be private.
  if Server.session_ended { <title>"Sign in again"</title> }
}

// Goes around the screens that need no account.
pub view Doorway(children: view()) in Layout { <main class="flow narrow">children()</main> }

// Goes around the members' screens.
pub view Shell(children: view()) in Layout {
  live name = await Server.account.my_name()
  live to_do = await Server.request_lists.to_do()

  // Shows what other members have done meanwhile.
  task live { await Server.follow_changes() }

  <div class="shell">
    <header>
      <a class="brand" href="/" aria-label="Fill the Bare Months">
        <Icon name={icons.flower_2}/><span>"Fill the Bare Months"</span>
      </a>
      <nav>
        <NavLink href="/" section="beds"><Icon name={icons.fence}/>"My beds"</NavLink>
        <NavLink href="/plants" section="plants"><Icon name={icons.flower}/>"All plants"</NavLink>
        <NavLink href="/wanted" section="wanted"><Icon name={icons.megaphone}/>"Wanted"</NavLink>
        <NavLink href="/offers" section="offers" count={@to_do.as_giver}>
          <Icon name={icons.sprout}/>"My offers"
        </NavLink>
        <NavLink href="/requests" section="requests" count={@to_do.as_asker}>
          <Icon name={icons.hand_heart}/>"My requests"
        </NavLink>
      </nav>
      <div class="row">
        <a class="account-link" href="/account" aria-label="Your account">
          <Avatar name={@name}/>
          <span class="member-name">{@name}</span>
        </a>
        <button
          class="ghost icon"
          aria-label="Sign out"
          title="Sign out"
          on.click={Server.sign_out("/")}
        >
          <Icon name={icons.log_out}/>
        </button>
      </div>
    </header>
    <main class="flow">children()</main>
  </div>
  <dialog.ConfirmDialog/>
  <toasts.ToastList/>
  <tooltips.Tooltips/>
}

// `section` is how the addresses of the link's screens begin.
view NavLink(section: Str, count: Int = 0, children: view(), ...a) {
  live is_current = (router.segments().first() else "beds") == section

  <a aria-current={if @is_current { "page" }} ...>
    children()
    if count > 0 {
      <span class="nav-count">{count}<span class="sr-only">" to look at"</span></span>
    }
  </a>
}

// An input and its label. If what's typed is refused, Stet puts the reason after the label, inside
// the div.
pub view Field(label: Str, ...input) {<div><label>{label} <input .../></label></div>}
