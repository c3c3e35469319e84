// The parts of a team's screen that are about its people.
import avatar { Avatar }
import editing { Draft }
import icons { Icon }
import page { Clipboard }
import router
import widgets/dialog
import widgets/toasts
import ../../src/teams { Membership, TeamTag, Teammate }
import ./layout { Field }
import ./presses { new_press }

pub view Riders(riders: List<Teammate>) {
  <section>
    <h2>"Riders"</h2>
    <ul class="list riders">
      for i, rider in riders key i {
        <li>
          <Avatar name={rider.name}/>
          <div>
            <strong>{rider.name}</strong>
            <small>"{rider.logged} logged · {rider.bonus} bonus"</small>
          </div>
        </li>
      }
    </ul>
  </section>
}

pub view MembershipCard(team: TeamTag, membership: Membership) {
  fn copy_code() {
    is_copied = await Clipboard.write(membership.join_code)
    toasts.show(if is_copied { "The code is copied." } else { "Your browser wouldn't copy it." })
  }

  fn change_code() {
    detail = "The old one will stop working. Everyone who has joined stays on the team."
    if await dialog.confirm("Change the join code?", detail: detail, accept: "Change it") {
      // Presses on one code are tries at one change, and a code never comes back.
      await Server.teams.change_code(team.id, _press: membership.join_code)
    }
  }

  fn leave() {
    question: Text = "Leave {team.name}?"
    detail = "You'll never be able to confirm this team's links, even those that it logs later."
    if await dialog.confirm(question, detail: detail, accept: "Leave", is_destructive: true) {
      await Server.teams.leave(team.id, _press: new_press())
      router.push("/join")
    }
  }

  <div class="card stack">
    <h2>"Bring a friend"</h2>
    <p class="muted">"Anyone who has this code can join your team. Only your team sees it."</p>
    <p class="join-code">{membership.join_code}</p>
    <div class="row">
      <button on.click={await copy_code()}><Icon name={icons.clipboard}/>"Copy the code"</button>
      <button class="ghost" on.click={await change_code()}>"New code"</button>
      if membership.may_leave {
        <button class="ghost" on.click={await leave()}>"Leave the team"</button>
      }
    </div>
  </div>
}

pub view RenameButton(team: TeamTag) {
  var is_open = false

  <button class="ghost" on.click={@is_open = true}><Icon name={icons.pencil}/>"Rename"</button>
  if @is_open { <RenameDialog team={team} on.close={@is_open = false}/> }
}

view RenameDialog(team: TeamTag, on.close) {
  var draft = Draft.of(team.name)

  <dialog.Dialog aria-label="Rename the team" on.close={on.close()}>
    <h2>"Rename the team"</h2>
    <form
      edits={edit @draft}
      key={team.id}
      on.submit={
        await Server.teams.rename(team.id, form, _press: new_press())
        on.close()
      }
    >
      <Field label="Team name" value={edit @draft} required autofocus/>
      <footer>
        <button type="button" on.click={on.close()}>"Cancel"</button>
        <button class="primary">"Save"</button>
      </footer>
    </form>
  </dialog.Dialog>
}
