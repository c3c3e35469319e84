// When the contest ends.
import calls { Edit }
import time
import server/backend { Now, Staff, User }
import ./state { State }

// With no last day, the contest runs on.
pub data Dates { last_day: time.Date? }

// `days_left` counts today, so it's 1 on the last day.
pub type Stage = open_ended | running(days_left: Int) | over
pub data Schedule { dates: Dates, stage: Stage }

export query schedule(_user: User, now: Now, db: State) -> Schedule {
  claim succeeds and (result.stage is :over) == db.is_over(now)

  stage: Stage = match db.last_day {
    none => :open_ended
    some(_) if db.is_over(now) => :over
    some(day) => :running(time.days_between(time.date(now), day) + 1)
  }

  Schedule { dates: Dates { last_day: db.last_day }, stage }
}

export query dates(_: Staff, db: State) -> Dates { Dates { last_day: db.last_day } }

export mutation set_dates(
  _: Staff,
  now: Now,
  edit db: State,
  change: Edit<Dates>,
  _press: Text = "",
) -> Dates {
  dates = change.over(Dates { last_day: db.last_day })

  // An earlier day would leave rides in the result that were made after the end.
  if dates.last_day != db.last_day and dates.last_day is some(day) and day < time.date(now) {
    fail calls.invalid("That day has already passed.", field: "last_day")
  }

  db.last_day = dates.last_day
  dates
}
