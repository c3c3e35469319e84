// The buttons with which a rider sends the coordinators a tip.
import icons { Icon }
import widgets/dialog
import widgets/toasts
import ../../src/links { Link }
import ../../src/tips
import ./layout { Field }
import ./link_parts { link_name }
import ./presses { new_press }

pub view ReportButton(link: Link) {
  var is_open = false

  <button class="ghost small" aria-label="Report {link_name(link)}" on.click={@is_open = true}>
    <Icon name={icons.flag}/>
    "Report"
  </button>
  if @is_open {
    <TipDialog
      title="Report {link_name(link)}"
      question="What's wrong with it?"
      link_id={link.id}
      on.close={@is_open = false}
    />
  }
}

pub view MissingStopButton() {
  var is_open = false

  <button on.click={@is_open = true}>
    <Icon name={icons.map_pin_plus}/>"Ask for a missing stop"
  </button>
  if @is_open {
    <TipDialog
      title="Ask for a stop"
      question="What's it called, and where is it?"
      on.close={@is_open = false}
    />
  }
}

view TipDialog(title: Str, question: Str, link_id: Text? = none, on.close) {
  // A rider can't see their tips, so if a try got no answer, the server has to look for it.
  fn send(text: tips.TipText) {
    unanswered: Text = "unanswered tip {link_id else ""} {text}"
    is_retry = Storage.get(:session, unanswered) is not none
    _ = Storage.set(:session, unanswered, "yes")
    await Server.tips.send(link_id, text, is_retry, _press: new_press())
    _ = Storage.set(:session, unanswered, none)
  }

  <dialog.Dialog aria-label={title} on.close={on.close()}>
    <h2>{title}</h2>
    <form
      key={link_id else ""}
      on.submit={
        await send(form)
        toasts.show("Thank you. The coordinators have your tip.", kind: :success)
        on.close()
      }
    >
      <Field label={question} name="text" required autofocus autocomplete="off"/>
      <p class="muted">"Only the coordinators see this, and that it's from you."</p>
      <footer>
        <button type="button" on.click={on.close()}>"Cancel"</button>
        <button class="primary">"Send"</button>
      </footer>
    </form>
  </dialog.Dialog>
}
