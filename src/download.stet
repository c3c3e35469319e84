// The confirmed links as a spreadsheet, which is the map that the contest is for.
import csv
import time
import server/backend
import server/http { Request, SignedIn }
import server/sheets
import server/verbs { Verbs }
import ./state { State, database }

pub fn add_routes(edit router: backend.Router) {
  router.read("GET /links.csv", (_: SignedIn<Text>, request: Request) => {
    database.read(request, db => sheets.download("accra-links.csv", confirmed_links(db)))
  })
}

fn confirmed_links(db: State) -> csv.Writer {
  var sheet = csv.Writer.for_people(',')
  sheet.write_row([
    "From", "From latitude", "From longitude", "To", "To latitude", "To longitude", "Team",
    "Confirmed on", "Note",
  ])

  for link in db.links.all().values() {
    if link.status() is :confirmed and link.confirmed is some(ride) {
      write_stop(edit sheet, db, link.from)
      write_stop(edit sheet, db, link.to)
      write_team(edit sheet, db, link.logged.team_id)
      sheet.write_cell("{time.date(ride.at)}")
      sheet.write_cell(link.note)
      sheet.end_row()
    }
  }

  sheet
}

fn write_team(edit sheet: csv.Writer, db: State, id: Str) {
  proved require if db.is_valid() { db.teams.row(id) is not none }

  team = db.teams.get(id) else panic("a team that has ridden stays")
  sheet.write_cell(team.name)
}

fn write_stop(edit sheet: csv.Writer, db: State, id: Int) {
  proved require if db.is_valid() { db.stops.row(id) is not none }

  stop = db.stops.get(id) else panic("a link's stops are on the list")
  sheet.write_cell(stop.name)
  sheet.write_cell("{stop.position.latitude}")
  sheet.write_cell("{stop.position.longitude}")
}
