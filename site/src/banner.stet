// The top of the first screen: who is ahead, how long is left, and what to do next.
import locale
import ../../src/contest { Schedule }
import ../../src/standings { Standing }

pub view Banner(rows: List<Standing>, schedule: Schedule, children: view()) {
  live is_over = schedule.stage is :over

  <header class="banner">
    <hgroup>
      <h1>{headline(rows, @is_over)}</h1>
      <p>{time_left(schedule)}</p>
    </hgroup>
    if not @is_over { children() }
  </header>
}

fn headline(rows: [Standing], is_over: Bool) -> Text {
  leaders = rows.filter(row => row.place == 1 and row.stops > 0)
  first = leaders.first()
    else return if is_over {
      "No link was confirmed, so nobody won"
    } else {
      "Accra is waiting to be connected"
    }

  names = locale.list(leaders.map(row => copy row.team.name))
  "{title(is_over, is_shared: leaders.size > 1)}: {names}, with {first.stops} stops"
}

table title(is_over: Bool, is_shared: Bool) -> Str {
  false | false => "In the lead"
  false | true  => "Sharing the lead"
  true  | false => "The winner"
  true  | true  => "Joint winners"
}

fn time_left(schedule: Schedule) -> Text {
  goal = "The team that joins the most stops into one network wins."
  day = schedule.dates.last_day else return goal
  match schedule.stage {
    :running(1) => "Today is the last day. {goal}"
    :running(days) => "{days} days left, until {locale.date(day)}. {goal}"
    else => "The contest ended on {locale.date(day)}. Thank you for riding."
  }
}
