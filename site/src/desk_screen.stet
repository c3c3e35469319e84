// The coordinator's desk.
import editing { Draft }
import widgets/toasts
import ../../src/contest { Dates }
import ./layout { Field, Shell }

view DeskScreen() at "/desk" in Shell {
  live dates = await Server.contest.dates()

  <title>"Desk"</title>
  <h1>"Coordinator's desk"</h1>
  <div class="beside">
    <LastDayForm dates={@dates}/>
  </div>
}

view LastDayForm(dates: Dates) {
  var draft = Draft.of(dates)

  <form
    class="card"
    edits={edit @draft}
    key={1}
    on.submit={
      await Server.contest.set_dates(form)
      toasts.show("Saved.", kind: :success)
    }
  >
    <h2>"When it ends"</h2>
    <p class="muted">
      "Riders can log and confirm until midnight in Accra on the last day. Leave it blank to run on."
    </p>
    <Field label="Last day" type="date" value={edit @draft.last_day}/>
    <button>"Save"</button>
  </form>
}
