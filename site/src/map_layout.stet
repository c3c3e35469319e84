// Where things go on a map. Accra is near enough to the equator that a degree is as wide as it's
// tall, so the projection is a plain scale.
import ../../share/position { Degrees, Latitude, Longitude, Position, to_float }

pub data Point { x: F64, y: F64 }

// The part of the city that a map shows. `zoom` is in units of the drawing to a degree.
pub type Frame { pub readonly width: F64, pub readonly height: F64, center: Point, zoom: F64 }

const margin = 36.0

// About 9 km, so that a map of one stop still shows its surroundings.
const least_span = 0.08

// What's shown before there are any stops.
pub const central_accra: List<Position> = [
  Position { latitude: 5.52, longitude: -0.33 },
  Position { latitude: 5.71, longitude: -0.05 },
]

// Returns the closest view that has all of these positions in it.
pub fn frame_around(positions: [Position], width: F64, height: F64) -> Frame {
  shown: [Position] = if positions.is_empty() { central_accra } else { positions }
  (west, east) = extent(shown.map(it => to_float(it.longitude)))
  (south, north) = extent(shown.map(it => to_float(it.latitude)))
  zoom = min(
    (width - 2.0 * margin) / max(east - west, least_span),
    (height - 2.0 * margin) / max(north - south, least_span),
  )

  Frame { width, height, center: Point { x: (west + east) / 2.0, y: (south + north) / 2.0 }, zoom }
}

fn extent(numbers: [F64]) -> (F64, F64) {
  var low = numbers[0], high = numbers[0]
  for number in numbers { (low, high) = (min(low, number), max(high, number)) }
  (low, high)
}

pub fn Frame.point(self, position: Position) -> Point {
  Point {
    x: @width / 2.0 + (to_float(position.longitude) - @center.x) * @zoom,
    y: @height / 2.0 - (to_float(position.latitude) - @center.y) * @zoom,
  }
}

// It's none for a point that's too far from Accra.
pub fn Frame.position_at(self, point: Point) -> Position? {
  longitude = try Degrees.from_float(@center.x + (point.x - @width / 2.0) / @zoom, :half_even)
  latitude = try Degrees.from_float(@center.y - (point.y - @height / 2.0) / @zoom, :half_even)
  Position { latitude: try Latitude.of(latitude), longitude: try Longitude.of(longitude) }
}

// ## The sea

// The shore from west to east, roughly, as latitudes and longitudes.
const shore: List<(Latitude, Longitude)> = [
  (5.22, -0.8), (5.335, -0.62), (5.39, -0.5), (5.46, -0.42), (5.485, -0.37), (5.503, -0.32),
  (5.516, -0.27), (5.525, -0.23), (5.53, -0.21), (5.545, -0.18), (5.555, -0.15), (5.572, -0.1),
  (5.594, -0.07), (5.608, -0.04), (5.622, 0.0), (5.636, 0.02), (5.672, 0.06), (5.702, 0.12),
  (5.742, 0.2), (5.777, 0.35), (5.772, 0.63), (5.79, 0.8),
]

// The outline of the Gulf of Guinea, as the `points` of a polygon.
pub fn Frame.sea(self) -> Text {
  var corners = shore.map(((latitude, longitude)) => @point(Position { latitude, longitude }))
  (west, east) = (copy corners[0], copy corners[corners.size - 1])
  (left, right, bottom) = (min(west.x, 0.0), max(east.x, @width), max(west.y, @height))
  corners.push(Point { x: right, y: east.y })
  corners.push(Point { x: right, y: bottom })
  corners.push(Point { x: left, y: bottom })
  corners.push(Point { x: left, y: west.y })
  corners.map(corner => "{corner.x.to_fixed(1)},{corner.y.to_fixed(1)}").join(" ")
}

// ## Labels

// `leads_to` has the far ends of the lines that leave it.
pub data Place {
  id: Int,
  name: Text,
  at: Point,
  is_faint: Bool = false,
  leads_to: List<Point> = [],
}

// Which part of a label is at its point, and how much of the label is to the left of that.
pub table Anchor | share: F64 {
  start          | 0.0
  middle         | 0.5
  end            | 1.0
}

pub data Label { place: Place, at: Point, anchor: Anchor, area: Area }
pub data Area { left: F64, top: F64, width: F64, height: F64 }

fn Area.overlaps(self, other: Area) -> Bool {
  @left < other.left + other.width
    and other.left < @left + @width
    and @top < other.top + other.height
    and other.top < @top + @height
}

fn Frame.has_room(self, area: Area, taken: [Area]) -> Bool {
  0.0 <= area.left <= @width - area.width
    and 0.0 <= area.top <= @height - area.height
    and not taken.any(other => other.overlaps(area))
}

// Labels each place that has room beside it. A label covers no other label, and no dot, except that
// the faint places give way to the rest. Zooming in shrinks `text_size`, so more labels then fit.
pub fn Frame.labels(self, places: [Place], text_size: F64) -> List<Label> {
  var taken = List<Area>(), labels = List<Label>()
  for is_faint in [false, true] {
    group = places.filter(place => place.is_faint == is_faint)
    for place in group { taken.push(dot_area(place.at, text_size)) }
    for place in group {
      choices = labels_beside(place, text_size).sorted_by(it => hides_a_line(it, text_size))
      label = choices.first_where(it => @has_room(it.area, taken)) else continue
      taken.push(label.area)
      labels.push(label)
    }
  }

  labels
}

// Whether a label covers the start of one of its own place's lines.
fn hides_a_line(label: Label, text_size: F64) -> Bool {
  start = label.place.at
  label.place.leads_to.any(end => {
    (across, down) = (end.x - start.x, end.y - start.y)
    share = 1.5 * text_size / max((across * across + down * down).sqrt(), 1.5 * text_size)
    label.area.overlaps(
      dot_area(Point { x: start.x + across * share, y: start.y + down * share }, text_size)
    )
  })
}

fn dot_area(at: Point, text_size: F64) -> Area {
  side = text_size * 0.8
  Area { left: at.x - side / 2.0, top: at.y - side / 2.0, width: side, height: side }
}

// To the right, to the left, above and below. The width is an estimate, since nothing is measured.
fn labels_beside(place: Place, text_size: F64) -> List<Label> {
  (width, height) = (F64(place.name.char_count()) * text_size * 0.6, text_size)
  (gap, rise) = (text_size * 0.75, text_size * 1.05)
  spots: List<(Anchor, F64, F64)> = [
    (:start, gap, 0.0),
    (:end, -gap, 0.0),
    (:middle, 0.0, -rise),
    (:middle, 0.0, rise),
  ]

  spots.map(((anchor, across, down)) => {
    at = Point { x: place.at.x + across, y: place.at.y + down }
    area = Area { left: at.x - width * anchor.share, top: at.y - height / 2.0, width, height }
    Label { place, at, anchor, area }
  })
}
