// Lines and curves on a plane whose y axis points down, as in SVG.

pub data Point { x: F64, y: F64 }

pub fn point(x: F64, y: F64) -> Point { Point { x, y } }
pub fn Point.plus(self, other: Point) -> Point { point(@x + other.x, @y + other.y) }
pub fn Point.minus(self, other: Point) -> Point { point(@x - other.x, @y - other.y) }
pub fn Point.times(self, factor: F64) -> Point { point(@x * factor, @y * factor) }

// Turns clockwise about the origin.
pub fn Point.rotated(self, degrees: F64) -> Point {
  (sin, cos) = (degrees.to_radians().sin(), degrees.to_radians().cos())
  point(@x * cos - @y * sin, @x * sin + @y * cos)
}

// Turns and scales about `origin`, and then moves that point to `to`.
pub data Placement {
  origin: Point = point(0.0, 0.0),
  to: Point,
  scale: F64 = 1.0,
  degrees: F64 = 0.0,
}

pub fn Placement.apply(self, p: Point) -> Point {
  p.minus(@origin).rotated(@degrees).times(@scale).plus(@to)
}

pub data Bounds { low: Point, high: Point }

pub fn Bounds.around(points: [Point]) -> Bounds {
  var bounds = Bounds { low: points[0], high: points[0] }
  for p in points {
    bounds.low = point(min(bounds.low.x, p.x), min(bounds.low.y, p.y))
    bounds.high = point(max(bounds.high.x, p.x), max(bounds.high.y, p.y))
  }

  bounds
}

pub fn Bounds.center(self) -> Point { @low.plus(@high).times(0.5) }
pub fn Bounds.extent(self) -> Point { @high.minus(@low) }

// One of SVG's absolute path commands: M, L, Q, C or Z.
data Segment { command: Char, points: List<Point> }

pub type Figure { segments: List<Segment> }

Figure is Equal

pub fn polyline(points: [Point]) -> Figure {
  Figure {
    segments: List.filled_by(points.size, i => {
      Segment { command: if i == 0 { 'M' } else { 'L' }, points: [points[i]] }
    }),
  }
}

pub fn polygon(points: [Point]) -> Figure { polyline(points).closed() }

pub fn rectangle(corner: Point, width: F64, height: F64) -> Figure {
  offsets = [point(0.0, 0.0), point(width, 0.0), point(width, height), point(0.0, height)]
  polygon(offsets.map(offset => corner.plus(offset)))
}

// From `from` to `to`, which are a right angle apart as seen from the center.
pub fn quarter_circle(center: Point, from: Point, to: Point) -> Figure {
  Figure { segments: [Segment { command: 'M', points: [from] }, quarter_turn(center, from, to)] }
}

fn quarter_turn(center: Point, from: Point, to: Point) -> Segment {
  handle = 0.5523  // A cubic with handles of this length is within 0.03% of a circle.
  leaving = from.plus(to.minus(center).times(handle))
  arriving = to.plus(from.minus(center).times(handle))
  Segment { command: 'C', points: [leaving, arriving, to] }
}

pub fn ellipse(center: Point, across: F64, down: F64) -> Figure {
  poles = [point(across, 0.0), point(0.0, down), point(-across, 0.0), point(0.0, -down)].map(
    offset => center.plus(offset)
  )
  var figure = polyline(poles[..1])
  for i, pole in poles {
    figure.segments.push(quarter_turn(center, pole, poles[(i + 1) % 4]))
  }

  figure.closed()
}

pub fn circle(center: Point, radius: F64) -> Figure { ellipse(center, radius, radius) }

fn Figure.closed(take self) -> Figure {
  @segments.push(Segment { command: 'Z', points: [] })
  self
}

// Reads a figure from the program's own artwork. The notation is SVG's M, L, Q, C and Z, and also
// `R x y width height` for a rectangle and `O x y across down` for an ellipse.
pub fn Figure.parse(notation: Str) -> Figure {
  var commands = List<(Char, List<F64>)>()
  for word in notation.words() {
    has_command = word[0].is_letter()
    if has_command { commands.push((Char(word[0]), [])) }
    digits = if has_command { word[1..] } else { word }
    if digits.is_empty() { continue }
    commands[commands.size - 1].1.push(digits.to_float() else panic("artwork has only numbers"))
  }

  Figure { segments: commands.flat_map(((command, numbers)) => segments_of(command, numbers)) }
}

fn segments_of(command: Char, numbers: [F64]) -> List<Segment> {
  points = List.filled_by(numbers.size / 2, i => point(numbers[2 * i], numbers[2 * i + 1]))
  match (command, numbers.size) {
    ('R', 4) => rectangle(points[0], numbers[2], numbers[3]).segments
    ('O', 4) => ellipse(points[0], numbers[2], numbers[3]).segments
    ('Z', 0) | ('M' | 'L', 2) | ('Q', 4) | ('C', 6) => [Segment { command, points }]
    else => panic("artwork gives each command the numbers that it needs")
  }
}

pub fn Figure.placed(self, placement: Placement) -> Figure {
  Figure {
    segments: @segments.map(segment => {
      Segment { command: segment.command, points: segment.points.map(p => placement.apply(p)) }
    }),
  }
}

// The ends and the control points. A curve never leaves the bounds of these.
pub fn Figure.points(self) -> List<Point> { @segments.flat_map(segment => copy segment.points) }

pub fn Figure.path_data(self) -> Text {
  var text = ""
  for segment in @segments {
    text.push_char(segment.command)
    text.add(segment.points.map(p => "{p.x.to_fixed(2)} {p.y.to_fixed(2)}").join(" "))
  }

  text
}
