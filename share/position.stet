// Places in and around Accra.

// Five places are good to about a meter.
pub type Degrees = Decimal(5)

// The limits take in all of Greater Accra. They catch swapped numbers, and most misplaced digits.
pub type Latitude = Degrees where 5.2 <= it <= 6.3, "Enter a latitude near Accra, from 5.2 to 6.3."

pub type Longitude = Degrees
  where -0.8 <= it <= 0.8, "Enter a longitude near Accra, from -0.8 to 0.8."

pub data Position { latitude: Latitude, longitude: Longitude }

// In a straight line. Near the equator, a degree is about 111 km both ways.
pub fn kilometers_between(a: Position, b: Position) -> F64 {
  // Squared, it's within rounding of Pythagoras's rule, at 1.11 meters for each unit.
  spec rise = F64(a.latitude.units - b.latitude.units)
  spec run = F64(a.longitude.units - b.longitude.units)
  claim 0.0 <= result <= 250.0
  claim (result * result - 0.00111 * 0.00111 * (rise * rise + run * run)).abs() <= 1e-8

  (north, east) = (to_float(a.latitude - b.latitude), to_float(a.longitude - b.longitude))
  111.0 * (north * north + east * east).sqrt()
}

pub fn to_float(degrees: Degrees) -> F64 { F64(degrees.units) / 100_000.0 }
