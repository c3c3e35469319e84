// Punctuation doesn't hide a stop, whether it's in the name or in what's typed.
import test_tabs { BrowserTab, css }
import server/scenarios { TestClient, wait }
import ./account { signed_in }
import ./main { play }
import ./rides { log_ride, two_stars_and_a_lion }
import ./stops { details }

with scenarios, test_tabs

// Returns Ama, with two of Esi's links to find.
fn with_punctuated_stops() -> TestClient {
  ((ama, _, esi), admin) = (two_stars_and_a_lion(), signed_in("admin"))
  for stop in [details("St. John's"), details("A&C Mall")] { admin.send(Server.stops.add(stop)) }
  _ = log_ride(esi, "St. John's", "Osu")
  _ = log_ride(esi, "A&C Mall", "Nima")
  ama
}

// What the searches on Ride and on Links each find.
pub fn searched(ride: BrowserTab, links: BrowserTab, typed: Str) -> List<List<Text>> {
  ride.type("Near which stop?", typed)
  links.type(css("input[type=search]"), typed)
  wait(2s)
  [ride.texts(css("#to-confirm strong")), links.texts(css("td strong"))]
}

// What the forms for a link and for a trip each offer.
pub fn suggested(ride: BrowserTab, typed: Str) -> List<List<Text>> {
  var offers = List<List<Text>>()
  for field in ["Got on at", "First stop"] {
    ride.type(field, typed)
    offers.push(ride.texts(css("[role=option]")))
  }

  offers
}

test "both searches find a link with or without its stops' punctuation" {
  play(() => {
    ama = with_punctuated_stops()
    (ride, links) = (ama.open_tab("/ride"), ama.open_tab("/links"))
    for typed in ["St Johns", "St John's", "St. John’s", "Osu…"] {
      expect searched(ride, links, typed) == [["St. John's – Osu"], ["St. John's – Osu"]]
    }

    for typed in ["AC Mall", "A&C"] {
      expect searched(ride, links, typed) == [["A&C Mall – Nima"], ["A&C Mall – Nima"]]
    }
  })
}

test "both forms offer a stop with or without its punctuation" {
  play(() => {
    ride = with_punctuated_stops().open_tab("/ride")
    for (typed, name) in [
      ("St John", "St. John's"),
      ("St Johns", "St. John's"),
      ("AC Mall", "A&C Mall"),
      ("Osu…", "Osu"),
    ] {
      expect suggested(ride, typed) == [[name], [name]]
    }

    // The "&" may stand for nothing or for a space, but the name that has it comes first.
    offers: List<Text> = ["A&C Mall", "Accra Mall", "Achimota", "Tema Community 1"]
    expect suggested(ride, "A&C") == [offers, offers]
  })
}
