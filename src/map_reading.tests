// Reads a printed map as a person would, for tests. It goes only by the ink on the page, and knows
// nothing of where the drawing code meant to put things.
import ./figure { Bounds, Figure, Point, point }
import ./press { Ink, Mark, Page }
import ./scene { Fate }

// `at` is halfway up the letters. White lettering has no coverage.
pub data Lettering { text: Text, at: Point, ink: Ink, is_white: Bool }

pub fn lettering(page: Page) -> List<Lettering> {
  page.marks.filter_map(mark => {
    :words(text, baseline, font) = mark.shape else return none
    at = baseline.minus(point(0.0, 0.36 * font.size).rotated(F64(font.degrees)))
    Lettering { text, at, ink: mark.ink, is_white: mark.coverage == 0.0 }
  })
}

pub fn distance(a: Point, b: Point) -> F64 { (a.x - b.x).hypot(a.y - b.y) }
pub fn bounds_of(figure: Figure) -> Bounds { Bounds.around(figure.points()) }

// A figure's commands without their numbers, such as MLLZ for a triangle.
pub fn outline(figure: Figure) -> Text {
  figure.path_data().chars.filter(c => c is 'A'..='Z').map(c => "{c}").join("")
}

// The inked lines and the inked areas that have this outline, in the order that they're printed.
pub fn lines(page: Page, ink: Ink, commands: Str) -> List<Figure> {
  inked(page, ink).filter_map(mark => {
    if mark.shape is :line(figure, _) and outline(figure) == commands { figure } else { none }
  })
}

pub fn areas(page: Page, ink: Ink, commands: Str) -> List<Figure> {
  inked(page, ink).filter_map(mark => {
    if mark.shape is :fill(figure) and outline(figure) == commands { figure } else { none }
  })
}

fn inked(page: Page, ink: Ink) -> List<Mark> {
  page.marks.filter(mark => mark.ink == ink and mark.coverage > 0.0)
}

pub data PrintedMap { frame: Bounds, size: Int, labels: List<Lettering> }

// Each large square that's ruled into columns, from the top of the page down.
pub fn maps_on(page: Page) -> List<PrintedMap> {
  frames = lines(page, :blue, "MLLLZ")
    .map(figure => bounds_of(figure))
    .filter(frame => frame.extent().x > 30.0 and frame.extent().y > 30.0)
  rulings = lines(page, :blue, "ML").map(figure => bounds_of(figure))
  frames.sorted_by(frame => frame.low.y).map(frame => PrintedMap {
    frame,
    size: 1 + rulings.count(line => line.low.y == frame.low.y and line.high.y == frame.high.y),
    labels: lettering(page).filter(label => label.text.size <= 2),
  })
}

pub fn PrintedMap.pitch(self) -> F64 { @frame.extent().x / F64(@size) }

pub fn PrintedMap.holds(self, p: Point) -> Bool {
  @frame.low.x < p.x < @frame.high.x and @frame.low.y < p.y < @frame.high.y
}

// The column and the row that a point is in, counting from 0.
pub fn PrintedMap.cell_at(self, p: Point) -> (Int, Int) {
  offset = p.minus(@frame.low).times(1.0 / @pitch())
  (offset.x.floor().to_int_clamped(-99, 99), offset.y.floor().to_int_clamped(-99, 99))
}

pub fn PrintedMap.center(self, column: Int, row: Int) -> Point {
  @frame.low.plus(point(F64(column) + 0.5, F64(row) + 0.5).times(@pitch()))
}

// Looks up to the edge of the map for a letter, and left for a number.
pub fn PrintedMap.name_at(self, p: Point) -> Text {
  (column, row) = @cell_at(p)
  @label_in(column, -1) + @label_in(-1, row)
}

fn PrintedMap.label_in(self, column: Int, row: Int) -> Text {
  @labels.filter(label => @cell_at(label.at) == (column, row)).map(label => label.text).join("")
}

// The middle of the square that the labels give this name.
pub fn PrintedMap.find(self, name: Str) -> Point {
  for row in 0..@size {
    if @label_in(-1, row) != name[1..] { continue }
    for column in 0..@size {
      if @label_in(column, -1) == name[..1] { return @center(column, row) }
    }
  }

  panic("no square has that name")
}

// A wheel's track, which is a single curve from one square to another.
pub data Track { from: Point, middle: Point, to: Point }

pub fn PrintedMap.tracks(self, page: Page, ink: Ink) -> List<Track> {
  lines(page, ink, "MC").filter_map(figure => {
    [from, leaving, arriving, to] = figure.points() else return none
    if not @holds(from) or @cell_at(from) == @cell_at(to) { return none }
    Track { from, middle: from.plus(leaving.plus(arriving).times(3.0)).plus(to).times(0.125), to }
  })
}

// A triangle points away from its shortest side.
pub data Arrowhead { base: Point, tip: Point }

pub fn arrowheads(page: Page, ink: Ink) -> List<Arrowhead> {
  areas(page, ink, "MLLZ").filter_map(figure => {
    [a, b, c] = figure.points() else return none
    (tip, left, right) =
      try [(a, b, c), (b, c, a), (c, a, b)].min_by(corners => distance(corners.1, corners.2))
    Arrowhead { base: left.plus(right).times(0.5), tip }
  })
}

// Whether the arrowhead lies on the track, which goes around `anchor`, and points to its end.
pub fn Arrowhead.follows(self, track: Track, anchor: Point) -> Bool {
  radius = distance(track.from, anchor)
  [@base, @tip].all(p => {
    (distance(p, anchor) - radius).abs() < 0.01 * radius
      and distance(p, track.middle) < distance(track.to, track.middle)
  }) and distance(@tip, track.to) < distance(@base, track.to)
}

// A burst is a pink area with twelve points, and so 24 corners.
pub fn is_burst(mark: Mark) -> Bool {
  mark.ink == :pink
    and mark.coverage > 0.0
    and mark.shape is :fill(figure)
    and outline(figure) == "M{"L".repeat(23)}Z"
}

pub data Sighting { fate: Fate, at: Point }

// The things on a page, in the order that they're printed. A fallen one lies on a pink burst, and a
// standing one is on a level line of ground, whose length is in proportion to its thickness.
pub fn sightings(page: Page) -> List<Sighting> {
  page.marks.filter(mark => mark.coverage > 0.0).filter_map(mark => match mark.shape {
    :fill(figure) if is_burst(mark) => Sighting { fate: :fallen, at: bounds_of(figure).center() }
    :line(figure, width)
      if outline(figure) == "ML"
        and (bounds_of(figure).extent().x / width - 72.0 / 2.8).abs() < 0.001 => Sighting {
          fate: :standing,
          at: bounds_of(figure).center(),
        }
    else => none
  })
}

// The words that are inked on the map, in order of their squares, as in "A1 pink P".
pub fn PrintedMap.words(self, page: Page) -> List<Text> {
  lettering(page)
    .filter(word => @holds(word.at) and not word.is_white)
    .map(word => "{@name_at(word.at)} {word.ink.name} {word.text}")
    .sorted()
}
