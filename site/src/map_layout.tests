const kasoa = Position { latitude: 5.5, longitude: -0.4 }
const tema = Position { latitude: 5.7, longitude: 0.0 }

fn rounded(point: Point) -> Text { "{point.x.to_fixed(0)},{point.y.to_fixed(0)}" }

test "north is up, east is to the right, and a degree is the same length both ways" {
  frame = frame_around([tema, kasoa], 472.0, 400.0)
  expect rounded(frame.point(kasoa)) == "36,300"
  expect rounded(frame.point(tema)) == "436,100"
}

test "every position is in the frame, and a click on it gives it back" (positions: List<Position>) {
  frame = frame_around(positions, 720.0, 480.0)
  for position in positions {
    point = frame.point(position)
    expect 35.0 < point.x < 685.0 and 35.0 < point.y < 445.0
    expect frame.position_at(point) == position
  }
}

test "a crowded label moves to the other side, and is left out if there's no room at all" {
  frame = frame_around([], 400.0, 400.0)
  places = List.filled_by(5, id => Place { id, name: "Circle", at: Point { x: 200.0, y: 200.0 } })
  labels = frame.labels(places, 10.0)
  expect labels.map(label => label.place.id) == [0, 1, 2, 3]
  expect labels[0].area.left > 200.0 and labels[1].area.left + labels[1].area.width < 200.0
}

test "a label keeps off its own stop's line" {
  (at, east) = (Point { x: 200.0, y: 200.0 }, Point { x: 300.0, y: 205.0 })
  place = Place { id: 1, name: "Circle", at, leads_to: [east] }
  expect frame_around([], 400.0, 400.0).labels([place], 10.0)[0].anchor is :end
}
