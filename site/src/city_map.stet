// A map of stops, and of lines between them.
import extra/zoomable { Zoom, Zoomable }
import ../../share/position { Position }
import ../../src/stops { Stop }
import ./map_layout { Frame, Label, Place, Point }

// A color is one of the eight in style.css, counted round and round. A dot that has none is faint.
pub data Dot { key id: Int, name: Text, position: Position, color: Int? = none }

pub type Stroke = confirmed | waiting | suggested
pub data Line { from: Dot, to: Dot, stroke: Stroke, color: Int? = none }

// The color of a stop that's in use, but isn't any one team's.
pub const shared = -1

pub fn dot_for(stop: Stop, color: Int? = none) -> Dot {
  Dot { id: stop.id, name: stop.name, position: stop.position, color }
}

// It's none if a stop is missing, as one can be for a moment while the screen's queries catch up.
pub fn line_between(
  dots: Map<Int, Dot>,
  from: Int,
  to: Int,
  stroke: Stroke,
  color: Int? = none,
) -> Line? {
  Line { from: try dots.get(from), to: try dots.get(to), stroke, color }
}

pub fn color_class(color: Int?) -> HtmlName {
  if color == shared { return "shared" }
  if color is some(number) { "color-{number % 8}" } else { "faint" }
}

var window_width = Window.size().0

task follow_window {
  loop {
    await Window.wait_for(["resize"])
    @window_width = Window.size().0
  }
}

// The map is fitted to `focus`. It's drawn at about the size that it's shown, so that a phone's
// labels are as large as a laptop's. `on.pick` needs a pointer, so offer a field as well.
pub view CityMap(
  label: Str,
  dots: List<Dot>,
  focus: List<Position>,
  lines: List<Line> = [],
  is_small: Bool = false,
  on.pick: Position,
) {
  var zoom = Zoom.new()
  live size = if is_small or @window_width < 640 { (380.0, 320.0) } else { (740.0, 480.0) }
  live frame = map_layout.frame_around(focus, @size.0, @size.1)

  // Marks shrink as the map grows, so they stay the same size on the screen. They do so in
  // steps, so that a pinch doesn't lay out every label again at each frame.
  live unit = 4.0 / (4.0 * @zoom.scale).round()
  live text_size = 11.5 * @unit
  live labels = @frame.labels(places_for(dots, lines, @frame), @text_size)

  fn pick(x_share: F64, y_share: F64) {
    point = Point { x: x_share * @frame.width, y: y_share * @frame.height }
    if @frame.position_at(point) is some(position) { on.pick(position) }
  }

  <Zoomable label={label} zoom={edit @zoom} class="map">
    <svg
      viewBox="0 0 {@frame.width} {@frame.height}"
      role="presentation"
      on.click={pick(event.x / event.width, event.y / event.height)}
    >
      <polygon class="sea" points={@frame.sea()}/>
      <MapLabels labels={@labels.filter(it => it.place.is_faint)} text_size={@text_size}/>
      for i, line in lines key i { <MapLine line={line} frame={@frame} unit={@unit}/> }
      for dot in dots { <MapDot dot={dot} frame={@frame} unit={@unit}/> }
      <MapLabels labels={@labels.filter(it => not it.place.is_faint)} text_size={@text_size}/>
    </svg>
  </Zoomable>
}

view MapLine(line: Line, frame: Frame, unit: F64) {
  (from, to) = (frame.point(line.from.position), frame.point(line.to.position))
  (width, dash, gap) = pen(line.stroke)

  <line
    class="{line.stroke.name} {color_class(line.color)}"
    x1={from.x}
    y1={from.y}
    x2={to.x}
    y2={to.y}
    stroke-width={width * unit}
    stroke-dasharray={if gap > 0.0 { "{dash * unit} {gap * unit}" }}
    aria-label="{line.from.name} – {line.to.name}"
  />
}

// A line's width, and the lengths of its dashes and of the gaps between them.
table pen(stroke: Stroke) -> (F64, F64, F64) {
  :confirmed => (4.0, 0.0, 0.0)
  :waiting   => (2.0, 6.0, 6.0)
  :suggested => (3.5, 0.1, 7.0)
}

view MapDot(dot: Dot, frame: Frame, unit: F64) {
  at = frame.point(dot.position)

  <circle
    class={color_class(dot.color)}
    cx={at.x}
    cy={at.y}
    r={unit * if dot.color is none { 2.5 } else { 4.5 }}
    stroke-width={2.5 * unit}
    aria-label={dot.name}
    data-tip={dot.name}
  />
}

view MapLabels(labels: List<Label>, text_size: F64) {
  <g font-size={text_size} stroke-width={text_size / 4.0}>
    for label in labels key label.place.id {
      <text
        class={label.anchor.name}
        class.faint={label.place.is_faint}
        x={label.at.x}
        y={label.at.y}
      >
        {label.place.name}
      </text>
    }
  </g>
}

fn places_for(dots: [Dot], lines: [Line], frame: Frame) -> List<Place> {
  var ends = Map<Int, List<Point>>()
  for line in lines {
    ends.get_or_insert(line.from.id, []).push(frame.point(line.to.position))
    ends.get_or_insert(line.to.id, []).push(frame.point(line.from.position))
  }

  dots.map(dot => Place {
    id: dot.id,
    name: dot.name,
    at: frame.point(dot.position),
    is_faint: dot.color is none,
    leads_to: ends.get(dot.id) else [],
  })
}
