// Where a rider logs a link or a trip, or confirms another team's.
import icons { Icon }
import widgets/toasts
import ../../share/searching
import ../../share/waiting_limit { most_links_waiting }
import ../../src/links { Link }
import ../../src/rides
import ../../src/stops
import ../../src/teams
import ../../src/undoing { Question }
import ./layout { Shell }
import ./link_parts { LinkRow, link_name }
import ./ride_form { RideForm }
import ./ticks { Tick }
import ./trip_form { TripForm }
import ./undo_dialog { UndoDialog }

// A hint on the team's screen passes the ids of two stops to fill in. A trip's stops and ticks are
// in the address too, so that neither comes back without the other after Back or a reload.
view RideScreen(
  from: Int? = none,
  to: Int? = none,
  edit trip: List<Int> = [],
  edit ticks: List<Tick> = [],
) at "/ride" in Shell {
  live refusal = await Server.rides.refusal()
  live team = await Server.teams.mine()
  live all_stops = await Server.stops.list()
  live waiting = await Server.links.waiting()
  var trip_note = ""
  var trips_loaded = 0  // The trip's form starts over for each.
  var undo_question: Question? = none

  fn load_trip(stop_ids: [Int], note: Str) {
    (@trip, @ticks, @trip_note) = (stop_ids, [], note)
    @trips_loaded += 1
    Window.scroll_to("trip")
    Window.focus("trip")
  }

  // An earlier press's question can come late, and mustn't replace the one that's being read.
  fn ask_to_undo(link: Link) {
    question = await Server.undoing.question(link.id)
    if @undo_question is none { @undo_question = question }
  }

  // The undo is of the links that were named, whatever the screen shows by now.
  fn undo(asked: Question) {
    ids = asked.going.map(link => copy link.id)
    @undo_question = none
    undone = await Server.undoing.undo(ids)
    toasts.show("Took back {ids.size.with_noun("link", "links")}.", kind: :success)
    load_trip(undone.stops, undone.note)
  }

  <title>"Ride"</title>
  <header>
    <hgroup>
      <h1>"Just off a trotro?"</h1>
      <p>"Log a new link for your team, or confirm another team's for a bonus point."</p>
    </hgroup>
  </header>
  if @refusal is some(reason) {
    <div class="empty">
      <Icon name={icons.bus_front}/>
      <p>{reason}</p>
      <a class="button" href="/">"See the standings"</a>
    </div>
  } else {
    <div class="ride">
      <div class="stack">
        <RideForm all_stops={@all_stops} first_from={from} first_to={to}/>
        <TripForm
          key={@trips_loaded}
          all_stops={@all_stops}
          trip={edit @trip}
          ticks={edit @ticks}
          note={edit @trip_note}
        />
      </div>
      <div class="stack">
        <ToConfirm
          links={@waiting.filter(link => link.may_confirm)}
          others_are_waiting={@waiting.any(link => @team?.id != link.logged.team.id)}
          on.follow={load_trip(value.trip, "")}
        />
        <OursWaiting
          links={@waiting.filter(link => @team?.id == link.logged.team.id)}
          on.undo={await ask_to_undo(value)}
        />
      </div>
    </div>
  }
  if @undo_question is some(asked) {
    <UndoDialog question={asked} on.accept={await undo(asked)} on.cancel={@undo_question = none}/>
  }
}

const most_shown = 15

view ToConfirm(links: List<Link>, others_are_waiting: Bool, on.follow: Link) {
  var search = ""
  live words = searching.words_in(@search)
  live found = links.filter(link => searching.has_all([link.from, link.to], @words))

  <section id="to-confirm" class="stack">
    <h2>"For you to confirm " <span class="badge">"{links.size}"</span></h2>
    if links.is_empty() and others_are_waiting {
      <p class="muted">"You can't confirm an old team's links, and no others are waiting."</p>
    } else if links.is_empty() {
      <p class="muted">"No other team has a link waiting."</p>
    } else {
      <input
        type="search"
        aria-label="Near which stop?"
        placeholder="Near which stop?"
        value={edit @search}
      />
      if @found.is_empty() { <p class="muted">"Nothing is waiting at that stop."</p> }
      <ul class="list" tabindex="-1">
        for link in @found[..min(@found.size, most_shown)] {
          <LinkRow link={link}>
            if not link.trip.is_empty() {
              <button
                class="link"
                aria-label="Ride this trip: {link_name(link)}"
                on.click={on.follow(link)}
              >
                "Ride this trip"
              </button>
            }
          </LinkRow>
        }
      </ul>
      if @found.size > most_shown {
        <p class="muted">
          "There are {@found.size - most_shown} more. Search for a stop to find them."
        </p>
      }
    }
  </section>
}

view OursWaiting(links: List<Link>, on.undo: Link) {
  // A rider who can ride may take back just the waiting links that they logged.
  live own_count = links.count(link => link.may_take_back)

  <section id="ours-waiting" class="stack">
    <h2>"Your team is waiting on " <span class="badge">"{links.size}"</span></h2>
    <p class={if @own_count >= most_links_waiting { "alert warning" } else { "muted" }}>
      "{@own_count} of your {most_links_waiting} {if @own_count == 1 { "is" } else { "are" }} waiting"
    </p>
    if links.is_empty() {
      <p class="muted">"Links that you log wait here until a rival confirms them."</p>
    }
    <ul class="list" tabindex="-1">
      for link in links {
        <LinkRow link={link}>
          if link.may_undo_trip {
            <button
              class="link"
              aria-label="Undo this trip: {link_name(link)}"
              on.click={await on.undo(link)}
            >
              "Undo this trip"
            </button>
          }
        </LinkRow>
      }
    </ul>
  </section>
}
