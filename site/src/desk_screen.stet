// The coordinator's desk, with the riders' tips and the contest's last day.
import editing { Draft }
import icons { Icon }
import widgets/relative_time { RelativeTime }
import widgets/toasts
import ../../src/contest { Dates }
import ../../src/links { Link }
import ../../src/people
import ../../src/tips { TakenBack, Tip }
import ./emails { Email, Emails, emails_of }
import ./layout { Field, Shell }
import ./link_parts { StatusBadge, link_name }
import ./presses { new_press }
import ./strike_button { StrikeButton }
import ./team_link { TeamLink }

view DeskScreen() at "/desk" in Shell {
  live dates = await Server.contest.dates()
  live waiting_tips = await Server.tips.list()
  live everyone = await Server.people.list()
  live addresses = emails_of(@everyone)

  <title>"Desk"</title>
  <h1>"Coordinator's desk"</h1>
  <div class="beside">
    <section id="tips" class="stack">
      <h2>"Tips from riders"</h2>
      if @waiting_tips.is_empty() {
        <div class="empty"><Icon name={icons.inbox}/><p>"No tips are waiting."</p></div>
      }
      <ul class="list" tabindex="-1">
        for tip in @waiting_tips { <TipRow tip={tip} addresses={@addresses}/> }
      </ul>
    </section>
    <LastDayForm dates={@dates}/>
  </div>
}

view TipRow(tip: Tip, addresses: Emails) {
  <li tabindex="-1">
    <div>
      if tip.taken_back is some(link) {
        <TakenBackLink link={link} addresses={addresses}/>
      } else if tip.link is some(link) {
        <StandingLink link={link} addresses={addresses}/>
      } else {
        <strong>"A missing stop"</strong>
      }
      <q class="note">{tip.text}</q>
      <small>"From {tip.sender}, " <RelativeTime at={tip.at} is_past={true}/></small>
      if tip.taken_back is not none and tip.link is some(link) {
        <div class="logged-again">
          <small>"Now between these stops"</small>
          <StandingLink link={link} addresses={addresses}/>

          // The key closes its dialog if another link takes this one's place.
          <StrikeButton link={link} key={link.id}/>
        </div>
      }
    </div>
    <div class="row-buttons">
      match (tip.taken_back, tip.link) {
        (none, some(link)) => <StrikeButton link={link}/>
        (none, none) => <a class="button ghost small" href="/stops">"Go to the stops"</a>
        (some(_), _) => {}
      }
      <button
        class="small"
        aria-label="Dismiss the tip: {tip.text}"
        on.click={await Server.tips.dismiss(tip.id)}
      >
        "Dismiss"
      </button>
    </div>
  </li>
}

view StandingLink(link: Link, addresses: Emails) {
  <div class="row">
    <strong>{link_name(link)}</strong>
    <TeamLink team={link.logged.team}/>
    <StatusBadge status={link.status}/>
  </div>
  <small>
    "Logged by {link.logged.rider}" <Email account_id={link.logged.account_id} emails={addresses}/>
  </small>
  if link.confirmed is some(ride) {
    <small>
      "Confirmed by {ride.rider} ({ride.team.name})"
      <Email account_id={ride.account_id} emails={addresses}/>
    </small>
  }
}

// Its team may be gone, so that's only named.
view TakenBackLink(link: TakenBack, addresses: Emails) {
  <div class="row">
    <strong>"{link.from} – {link.to}"</strong>
    <span>{link.team}</span>
    <span class="badge">"Taken back"</span>
  </div>
  <small>"Logged by {link.rider}" <Email account_id={link.account_id} emails={addresses}/></small>
}

view LastDayForm(dates: Dates) {
  var draft = Draft.of(dates)

  <form
    class="card"
    edits={edit @draft}
    key={1}
    on.submit={
      await Server.contest.set_dates(form, _press: new_press())
      toasts.show("Saved.", kind: :success)
    }
  >
    <h2>"When it ends"</h2>
    <p class="muted">
      "Riders can log and confirm until midnight in Accra on the last day. Leave it blank to run on."
    </p>
    <Field label="Last day" type="date" value={edit @draft.last_day}/>
    <button>"Save"</button>
  </form>
}
