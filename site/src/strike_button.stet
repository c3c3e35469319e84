// A coordinator's button for a link, which strikes it or else restores it.
import calls
import widgets/dialog
import ../../src/links { Link }
import ../../src/strikes { Doubt }
import ./layout { Field }
import ./link_parts { link_name }
import ./presses { new_press }

pub view StrikeButton(link: Link) {
  var is_asking = false

  if link.status is :struck {
    <button
      class="small"
      aria-label="Restore {link_name(link)}"
      on.click={await Server.strikes.restore(link.id, _press: new_press())}
    >
      "Restore"
    </button>
  } else {
    <button class="small" aria-label="Strike {link_name(link)}" on.click={@is_asking = true}>
      "Strike"
    </button>
  }
  if @is_asking {
    <StrikeDialog link={link} on.close={@is_asking = false}/>
  }
}

view StrikeDialog(link: Link, on.close) {
  // A strike that's since been restored may be this dialog's own, and is no reason to stop a press.
  live decision = calls.deciding_on(Doubt {
    id: link.id,
    status: if link.confirmed is none { :waiting } else { :confirmed },
  })

  <dialog.Dialog aria-label="Strike a link" on.close={on.close()}>
    <h2>"Strike {link_name(link)}?"</h2>
    <form
      key={link.id}
      on.submit={
        await Server.strikes.strike(@decision.seen, form, _press: new_press())
        on.close()
      }
    >
      <p>
        "It will no longer belong to {link.logged.team.name}, and any team can log it again."
        if link.confirmed is some(ride) {
          " {ride.rider} confirmed it, and will lose that bonus point."
        }
      </p>
      <Field
        label="Reason, which everyone can read"
        name="reason"
        required
        autofocus
        autocomplete="off"
      />
      <footer>
        <button type="button" on.click={on.close()}>"Cancel"</button>
        <button class="danger">"Strike the link"</button>
      </footer>
    </form>
  </dialog.Dialog>
}
