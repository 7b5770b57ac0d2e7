// The frames that go around the screens.
import avatar { Avatar }
import icons { Icon }
import router
import tab
import widgets/dialog
import widgets/toasts
import widgets/tooltips
import ../../src/account
import ../../src/news
import ./sign_in { SignInAgain }

// Goes around every screen.
pub view Layout(children: view()) {
  <title>"Find a Fair Battle"</title>
  if Server.session_ended { <SignInAgain/> }

  // An invisible screen keeps its typing and its scroll position.
  <div class.signed-out={Server.session_ended}>children()</div>

  // The last title wins, and the screen's may be private.
  if Server.session_ended { <title>"Sign in again"</title> }
}

// Goes around a form that needs no account.
pub view Narrow(children: view()) in Layout {
  <main class="flow narrow">children()</main>
}

// Goes around the screens that need an account.
pub view Shell(children: view()) in Layout {
  live name = await Server.account.my_name()
  live news_count = await Server.news.count()
  live is_organizer = await Server.account.is_organizer()

  // Following changes reruns a screen's queries after anyone's save. The search for opponents goes
  // through every attendee, which is too much work for that, so its screen catches up now and then.
  live is_searching = router.segments().is_empty()

  task follow {
    run while not @is_searching

    await Server.follow_changes()
  }

  task catch_up {
    run while @is_searching and tab.visible

    loop {
      await sleep(15s)
      Server.refresh()
    }
  }

  <div class="shell">
    <header class="dark">
      <a class="brand" href="/" aria-label="Find a Fair Battle">
        <Icon name={icons.swords}/><span>"Find a Fair Battle"</span>
      </a>
      <nav aria-label="Main">
        <NavLink href="/" section=""><Icon name={icons.users}/>"Opponents"</NavLink>
        <NavLink href="/challenges" section="challenges">
          <Icon name={icons.swords}/>"Challenges"
          if @news_count > 0 {
            <span class="count" data-tip="New, or waiting for you">"{@news_count}"</span>
          }
        </NavLink>
        <NavLink href="/schedule" section="schedule">
          <Icon name={icons.calendar_days}/>"Schedule"
        </NavLink>
        <NavLink href="/units" section="units"><Icon name={icons.shield}/>"My units"</NavLink>
        if @is_organizer {
          <NavLink href="/organize/games" section="organize">
            <Icon name={icons.clipboard_list}/>"Organize"
          </NavLink>
        }
      </nav>
      <div class="row">
        <a href="/account" aria-label="Your account" data-tip="Your account">
          <Avatar name={@name}/>
        </a>
        <button class="ghost small" on.click={Server.sign_out("/")}>"Sign out"</button>
      </div>
    </header>
    <main class="flow">children()</main>
  </div>
  <dialog.ConfirmDialog/>
  <toasts.ToastList/>
  <tooltips.Tooltips/>
}

view NavLink(section: Str, children: view(), ...a) {
  live is_current = (router.segments().first() else "") == section

  <a aria-current={if @is_current { "page" }} ...>
    children()
  </a>
}

// Goes around the organizers' screens.
pub view OrganizerDesk(children: view()) in Shell {
  live is_organizer = await Server.account.is_organizer()

  <h1>"Organize"</h1>
  if @is_organizer {
    <nav class="desk-links" aria-label="Organize">
      <DeskLink page="games">"Games"</DeskLink>
      <DeskLink page="systems">"Systems"</DeskLink>
      <DeskLink page="sessions">"Sessions"</DeskLink>
      <DeskLink page="convention">"Convention"</DeskLink>
      <DeskLink page="people">"People"</DeskLink>
    </nav>
    children()
  } else {
    <p class="empty">"Only the convention's organizers can use this page."</p>
  }
}

view DeskLink(page: Str, children: view()) {
  live is_current = (router.segments().last() else "") == page

  <a href="/organize/{page}" aria-current={if @is_current { "page" }}>
    children()
  </a>
}

// An input and its label. If what's typed is refused, Stet puts the reason after the label, inside
// the div.
pub view Field(label: Str, hint: Str = "", ...input) {
  <div>
    <label>
      {label}
      <input .../>
    </label>
    if not hint.is_empty() { <small class="muted">{hint}</small> }
  </div>
}
