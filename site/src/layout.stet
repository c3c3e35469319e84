// What the screens share.
import avatar { Avatar }
import icons { Icon }
import router
import widgets/dialog
import widgets/toasts
import widgets/tooltips
import ../../src/account
import ../../src/teams
import ./sign_in { SignInAgain }

// Goes around every screen, including those that a visitor can see.
pub view Layout(children: view()) {
  <title>"Connect the City"</title>
  if Server.session_ended { <SignInAgain/> }

  // An invisible screen keeps its typing and its scroll position.
  <div class.signed-out={Server.session_ended}>children()</div>
  <dialog.ConfirmDialog/>
  <toasts.ToastList/>
  <tooltips.Tooltips/>

  // The last title wins, and the screen's may be private.
  if Server.session_ended { <title>"Sign in again"</title> }
}

// Goes around a lone form that needs no account.
pub view Narrow(children: view()) in Layout { <main class="flow narrow">children()</main> }

// Goes around the screens that need an account.
pub view Shell(children: view()) in Layout {
  live name = await Server.account.my_name()
  live is_coordinator = await Server.account.is_coordinator()
  live team = await Server.teams.mine()

  // Shows what everyone else has done meanwhile.
  task live { await Server.follow_changes() }

  <div class="shell">
    <header>
      <a class="brand" href="/"><Icon name={icons.bus_front}/>"Connect the City"</a>
      <nav>
        <NavLink to="/" icon={icons.trophy} label="Standings"/>
        if @is_coordinator {
          <NavLink to="/desk" icon={icons.inbox} label="Desk"/>
        } else {
          if @team is some(team) {
            <NavLink to="/ride" icon={icons.bus_front} label="Ride"/>
            <NavLink to="/teams/{team.id}" icon={icons.waypoints} label="My team"/>
          } else {
            <NavLink to="/join" icon={icons.waypoints} label="Find a team"/>
          }
        }
        <NavLink to="/links" icon={icons.route} label="Links"/>
        <NavLink to="/stops" icon={icons.map_pin} label="Stops"/>
        if @is_coordinator { <NavLink to="/people" icon={icons.users} label="People"/> }
      </nav>
      <div class="row">
        <a href="/account" aria-label="Your account"><Avatar name={@name}/></a>
        <button class="ghost small" on.click={Server.sign_out("/")}>"Sign out"</button>
      </div>
    </header>
    <main class="flow">children()</main>
  </div>
}

view NavLink(to: Href, icon: icons.Drawing, label: Str) {
  live is_current = "/{router.segments().join("/")}" == "{to}"

  <a href={to} aria-current={if @is_current { "page" }}>
    <Icon name={icon}/>{label}
  </a>
}

// An input and its label. If what's typed is refused, Stet puts the reason after the label, inside
// the div.
pub view Field(label: Str, ...input) {<div><label>{label} <input .../></label></div>}
