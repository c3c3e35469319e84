// The form that logs a link.
import calls
import text_search
import widgets/combobox { Combobox }
import widgets/toasts
import ../../share/searching { run_together }
import ../../share/spelling { name_key, without_hidden }
import ../../src/links { Link }
import ../../src/rides { Gain }
import ../../src/stops { Stop }
import ./layout { Field }
import ./link_parts { StrikeWarning }
import ./presses { new_press }

pub view RideForm(all_stops: List<Stop>, first_from: Int?, first_to: Int?) {
  var from_name = name_of(all_stops, first_from)
  var to_name = name_of(all_stops, first_to)
  var note = ""
  live from = stop_named(all_stops, @from_name)
  live to = stop_named(all_stops, @to_name)

  fn log() {
    (some(start), some(end)) =
      (copy @from, copy @to) else fail calls.invalid("Choose both stops from the list.")
    checked_note =
      rides.Note.of(copy @note) else fail calls.invalid("Keep the note to 200 characters.")
    _ = await Server.rides.log(start.id, end.id, checked_note, _press: new_press())
    toasts.show(
      "Logged {start.name} – {end.name}. It counts once another team confirms it.",
      kind: :success,
    )
    start_next_leg()
  }

  // This doesn't submit the form, so the rider can go on typing while it's sent.
  fn confirm(link: Link) {
    typed = (copy @from_name, copy @to_name, copy @note)
    is_confirmed = await link_parts.confirm(link)
    if is_confirmed and typed == (@from_name, @to_name, @note) { start_next_leg() }
  }

  fn start_next_leg() { (@from_name, @to_name, @note) = (copy @to_name, "", "") }

  <form class="card" on.submit={await log()}>
    <h2>"Log a link"</h2>
    <StopPicker label="Got on at" all_stops={all_stops} typed={edit @from_name}/>
    <StopPicker label="Got off at" all_stops={all_stops} typed={edit @to_name}/>
    <Field
      label="Note (optional)"
      value={edit @note}
      maxlength="200"
      placeholder="The fare, or where to board"
    />
    if @from is some(from) and @to is some(to) {
      <OutlookNote from={from.id} to={to.id} on.confirm={await confirm(value)}/>
    }
    <button class="primary">"Log the link"</button>
  </form>
}

// Says what logging the link would do, before the rider presses.
view OutlookNote(from: Int, to: Int, on.confirm: Link) {
  live outlook = Server.rides.outlook(from, to)

  <div role="status" class="outlook">
    match @outlook {
      none => {}
      some(:free(gain, struck_before)) => {
        <p class="alert success">{describe(gain)}</p>
        <StrikeWarning reason={struck_before}/>
      }
      some(:refused(reason)) => <p class="alert warning">{reason}</p>
      some(:confirmable(link)) => {
        <p class="alert warning">
          "{link.logged.team.name} got there first, but you can earn a bonus point."
        </p>
        <button type="button" on.click={await on.confirm(link)}>"Confirm their link"</button>
      }
    }
  </div>
}

fn describe(gain: Gain) -> Text {
  start = if gain.merges_clusters {
    "It's unclaimed, and it would merge two of your clusters."
  } else {
    "It's unclaimed."
  }

  if gain.score_then > gain.score {
    "{start} Once it's confirmed, your score goes from {gain.score} to {gain.score_then} stops."
  } else {
    "{start} Your score would stay at {gain.score} stops for now."
  }
}

fn name_of(all_stops: [Stop], id: Int?) -> Text {
  all_stops.first_where(stop => id == stop.id)?.name else ""
}

// No two stops have the same key, though an old name may share its visible part with another.
pub fn stop_named(all_stops: [Stop], typed: Str) -> Stop? {
  key = name_key(without_hidden(typed))
  if key.is_empty() { return none }
  named = all_stops.filter(stop => name_key(without_hidden(stop.name)) == key)
  copy try named.min_by(stop => name_key(stop.name) != name_key(typed))
}

// A retired stop takes no new links, so it's only offered for its whole name.
view StopPicker(label: Str, all_stops: List<Stop>, edit typed: Text) {
  live named = stop_named(all_stops, @typed)
  live options = suggestions(all_stops.filter(stop => not stop.is_retired), @typed, @named)

  <label>
    {label}
    <Combobox
      text={@typed}
      options={@options}
      mode={:auto_highlight}
      placeholder="Type a stop's name"
      required
      on.input={@typed = value}
      on.pick={@typed = value.name}
    >
      view row(stop) { <Suggestion stop={stop}/> }
    </Combobox>
  </label>
}

pub view Suggestion(stop: Stop) {
  {stop.name}
  if stop.is_retired { " " <span class="badge">"Retired"</span> }
}

// Enter takes the first, so that's any stop whose whole name was typed.
pub fn suggestions(offered: [Stop], typed: Str, named: Stop?) -> List<Stop> {
  var found = offered.filter(stop => named?.id != stop.id and is_match(stop.name, typed))
  found.sort_by(stop => rank(stop.name, typed))
  if named is some(stop) { found.insert(0, stop) }
  found.truncate(50)
  found
}

// Unlike in a search, the words have to follow each other in the name.
fn is_match(name: Str, typed: Str) -> Bool {
  if text_search.contains(name, typed.trim()) { return true }
  letters = run_together(typed)
  not letters.is_empty()
    and run_together(name).contains(letters)
    and searching.has_all([name], searching.words_in(typed))
}

// First come names that have just the letters that were typed, and then those that have the
// punctuation too. Within each, "La" offers Lapaz before Ashaley Botwe, since it begins that way.
fn rank(name: Str, typed: Str) -> (Bool, Bool, Bool) {
  (letters, typed_letters) = (run_together(name), run_together(typed))
  (
    letters != typed_letters,
    not text_search.contains(name, typed.trim()),
    not letters.starts_with(typed_letters),
  )
}
