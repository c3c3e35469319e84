// The coordinators' list of accounts. For anyone else the query is refused, and they get the error
// page.
import text_search
import ../../src/account
import ../../src/people { Person }
import ../../src/roles { Role }
import ./layout { Field, Shell }
import ./presses { new_press }
import ./team_link { TeamLink }

// This tab's latest invitation, which may be tried again after a look at another screen.
var invited_email = ""
var invitation_press = new_press()

view PeopleScreen() at "/people" in Shell {
  live everyone = await Server.people.list()
  live is_admin = await Server.account.is_admin()
  live invitee = @everyone.first_where(it => text_search.equals_no_case(it.email, @invited_email))

  // Each invitation sends a mail, so a press only counts as new if there's none for it to repeat.
  fn invite(name: account.UserName, email: Text, role: Role) {
    @invited_email = email.trim()
    if @invitee?.role != role { @invitation_press = new_press() }
    await Server.people.invite(name, email, role, _press: @invitation_press)
  }

  // Disabling someone ends their link, even if they're enabled again.
  task forget_ended_invitation {
    run while @invitee?.is_disabled == true

    @invitation_press = new_press()
  }

  <title>"People"</title>
  <h1>"People"</h1>
  <div class="beside">
    <ul class="list people">
      for person in @everyone { <PersonRow person={person} is_admin={@is_admin}/> }
    </ul>
    <form
      class="card"
      on.submit={
        await invite(form)
        form.reset()
      }
    >
      <h2>"Invite someone"</h2>
      <Field label="Their name" name="name" required autocomplete="off"/>
      <Field label="Their email" name="email" type="email" required autocomplete="off"/>
      <label>
        "Their role"
        <select name="role">
          for role in Role.all.filter(it => @is_admin or it is :rider) key role {
            <option value={role}>{role.name}</option>
          }
        </select>
      </label>
      if @is_admin {
        <p class="muted">"An admin can demote or disable any other admin, including you."</p>
      }
      <button class="primary">"Invite"</button>
    </form>
  </div>
}

view PersonRow(person: Person, is_admin: Bool) {
  <li tabindex="-1">
    <div>
      "{person.name} ({person.email})"
      <small>
        {person.role.name}
        if person.is_invited { ", invited" }
        if person.team is some(team) { " · " <TeamLink team={team}/> }
      </small>
    </div>
    if person.may_change {
      for role in Role.all.filter(it => is_admin and it != person.role) key role {
        <button
          aria-label="Make {person.email} {role.name}"
          on.click={await Server.people.set_role(person.id, role, _press: new_press())}
        >
          "Make {role.name}"
        </button>
      }
      verb = if person.is_disabled { "Enable" } else { "Disable" }
      <button
        aria-label="{verb} {person.email}"
        on.click={
          await Server.people.set_disabled(person.id, not person.is_disabled, _press: new_press())
        }
      >
        {verb}
      </button>
      if person.is_invited {
        <button
          aria-label="Delete {person.email}"
          on.click={await Server.people.withdraw(person.id)}
        >
          "Delete"
        </button>
      }
    }
  </li>
}
