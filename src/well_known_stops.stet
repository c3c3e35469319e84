// A first stop list, which a coordinator can load and then correct. The positions are approximate.
import ../share/position { Latitude, Longitude, Position }
import ./records { Name, Stop }

pub const well_known_stops: List<Stop> = [
  stop("37 Station", 5.589, -0.18),
  stop("Abeka Junction", 5.595, -0.227),
  stop("Ablekuma", 5.627, -0.308),
  stop("Accra Mall", 5.622, -0.174),
  stop("Achimota", 5.622, -0.227),
  stop("Adenta Barrier", 5.708, -0.166),
  stop("Amasaman", 5.703, -0.3),
  stop("American House", 5.641, -0.151),
  stop("Ashaiman", 5.69, -0.033),
  stop("Ashaley Botwe", 5.683, -0.138),
  stop("Awoshie", 5.588, -0.279),
  stop("Circle", 5.57, -0.215),
  stop("Dansoman", 5.533, -0.27),
  stop("Dome", 5.65, -0.236),
  stop("Dzorwulu", 5.614, -0.196),
  stop("Haatso", 5.667, -0.2),
  stop("Kaneshie", 5.566, -0.236),
  stop("Korle Bu", 5.537, -0.227),
  stop("Kwabenya", 5.685, -0.225),
  stop("La", 5.563, -0.157),
  stop("Lapaz", 5.607, -0.25),
  stop("Legon", 5.651, -0.181),
  stop("Madina", 5.678, -0.172),
  stop("Mallam Junction", 5.572, -0.286),
  stop("Nima", 5.582, -0.199),
  stop("Nungua Barrier", 5.606, -0.072),
  stop("Odorkor", 5.581, -0.261),
  stop("Ofankor", 5.658, -0.268),
  stop("Osu", 5.566, -0.181),
  stop("Pokuase", 5.688, -0.283),
  stop("Sakumono", 5.623, -0.056),
  stop("Spintex", 5.635, -0.119),
  stop("Tema Community 1", 5.642, 0.0),
  stop("Teshie", 5.583, -0.105),
  stop("Tudu", 5.551, -0.205),
  stop("Weija Junction", 5.556, -0.33),
]

fn stop(name: Name, latitude: Latitude, longitude: Longitude) -> Stop {
  Stop { name, position: Position { latitude, longitude } }
}
