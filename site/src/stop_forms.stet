// The dialogs in which a coordinator adds a stop, or corrects one.
import editing { Draft }
import widgets/dialog
import ../../src/stops { Details, Stop }
import ./city_map { CityMap, Dot }
import ./layout { Field }
import ./map_layout
import ./presses { new_press }

pub view NewStopDialog(others: List<Stop>, on.close) {
  var draft = Draft<Details>.blank()

  <dialog.Dialog aria-label="New stop" on.close={on.close()}>
    <h2>"New stop"</h2>
    <form
      edits={edit @draft}
      key={1}
      on.submit={
        await Server.stops.add(form, _press: new_press())
        on.close()
      }
    >
      <StopFields stop={edit @draft} others={others} on.cancel={on.close()}/>
    </form>
  </dialog.Dialog>
}

pub view StopEditor(stop: Stop, others: List<Stop>, on.close) {
  var draft = Draft.of(Details { name: stop.name, position: stop.position })

  <dialog.Dialog aria-label="Edit stop" on.close={on.close()}>
    <h2>"Edit stop"</h2>
    <form
      edits={edit @draft}
      key={stop.id}
      on.submit={
        await Server.stops.update(stop.id, form, _press: new_press())
        on.close()
      }
    >
      <StopFields stop={edit @draft} others={others} on.cancel={on.close()}/>
    </form>
  </dialog.Dialog>
}

view StopFields(edit stop: Draft<Details>, others: List<Stop>, on.cancel) {
  live dots = others.map(other => city_map.dot_for(other))
  live pin: List<Dot> = if @stop.position.value() is some(position) {
    [Dot { id: 0, name: @stop.name.text(), position, color: 1 }]
  } else {
    []
  }

  <Field label="Name" value={edit @stop.name} required autofocus autocomplete="off"/>
  <div class="pair">
    <Field label="Latitude" value={edit @stop.position.latitude} required placeholder="5.57"/>
    <Field label="Longitude" value={edit @stop.position.longitude} required placeholder="-0.215"/>
  </div>
  <CityMap
    label="Where the stop is"
    dots={@dots + @pin}
    focus={map_layout.central_accra + (@dots + @pin).map(dot => dot.position)}
    is_small={true}
    on.pick={@stop.position.set(value)}
  />
  <small class="muted">"Type the position, or press the map where the stop is."</small>
  <footer>
    <button type="button" on.click={on.cancel()}>"Cancel"</button>
    <button class="primary">"Save"</button>
  </footer>
}
