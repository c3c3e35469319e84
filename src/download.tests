import server/scenarios { anonymous }
import ./account { signed_in }
import ./main { play }
import ./rides { log_ride, two_rivals }
import ./standings { map_route }
import ./strikes { striking }

test "the spreadsheet has the confirmed links, and none that's waiting or struck" with scenarios {
  play(() => {
    (ama, kofi) = two_rivals()
    map_route(ama, kofi, ["Circle", "Osu"])
    _ = log_ride(ama, "Osu", "La")
    mistaken = log_ride(ama, "Osu", "Dome")
    kofi.send(Server.rides.confirm(mistaken))
    signed_in("admin").send(striking(mistaken, :confirmed))

    rows = kofi.get("/links.csv").body.replace("\"", "").lines().map(line => Text(line))
    expect rows[1..] == ["Circle,5.57000,-0.21500,Osu,5.56600,-0.18100,Stars,2027-03-01,"]
    expect anonymous().get("/links.csv").status() == 401
  })
}
