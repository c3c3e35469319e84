// How a link is shown in a list, and the buttons that go with it.
import icons { Icon }
import widgets/dialog
import widgets/relative_time { RelativeTime }
import widgets/toasts
import ../../src/links { Link, Status }
import ../../src/rides
import ./strike_button { StrikeButton }
import ./team_link { TeamLink }

pub fn link_name(link: Link) -> Text { "{link.from} – {link.to}" }

pub view LinkRow(link: Link, shows_status: Bool = false, children: view()) {
  <li tabindex="-1">
    <div>
      <strong>{link_name(link)}</strong>
      <small>
        <TeamLink team={link.logged.team}/>
        " · {link.logged.rider} · "
        <RelativeTime at={link.logged.at} is_past={true}/>
      </small>
      <LinkNote link={link}/>
      children()
    </div>
    if shows_status and not link.may_confirm and not link.may_take_back {
      <StatusBadge status={link.status}/>
    } else {
      <LinkButtons link={link}/>
    }
  </li>
}

pub view LinkNote(link: Link) {
  if not link.note.is_blank() { <small class="note">"“{link.note.trim()}”"</small> }
  if link.strike_reason is some(reason) { <small class="note danger">"Struck: {reason}"</small> }
}

// For two stops that are free to log.
pub view StrikeWarning(reason: Text?) {
  if reason is some(why) { <small class="note danger">"Struck before: {why}"</small> }
}

pub view StatusBadge(status: Status) {
  match status {
    :waiting => <span class="badge warning">"Waiting"</span>
    :confirmed => <span class="badge success">"Confirmed"</span>
    :struck => <span class="badge danger">"Struck"</span>
  }
}

pub view LinkButtons(link: Link) {
  <div class="row-buttons">
    if link.may_confirm {
      <button
        class="small"
        aria-label="Confirm {link_name(link)}"
        on.click={_ = await confirm(link)}
      >
        <Icon name={icons.check}/>
        "Confirm"
      </button>
    }
    if link.may_strike { <StrikeButton link={link}/> }
    if link.may_take_back {
      <button
        class="small"
        aria-label="Take back {link_name(link)}"
        on.click={await take_back(link)}
      >
        "Take back"
      </button>
    }
  </div>
}

// Returns whether they went through with it.
pub fn confirm(link: Link) -> Bool {
  question: Text = "Did you ride between {link.from} and {link.to}?"
  detail =
    "Confirm it only if you made the trip yourself, in either direction. This can't be undone."
  if not await dialog.confirm(question, detail: detail, accept: "Yes, I rode it") { return false }
  await Server.rides.confirm(link.id)
  toasts.show("Confirmed. You've earned a bonus point.", kind: :success)
  true
}

fn take_back(link: Link) {
  question: Text = "Take back {link_name(link)}?"
  detail = "Any team can then log it."
  if await dialog.confirm(question, detail: detail, accept: "Take it back", is_destructive: true) {
    await Server.rides.take_back(link.id)
  }
}
