// Finds what shows at a spot once every mark has been printed, for tests of whether one mark hides
// another. It ignores the inks' grain, and but for a burst's area it takes them to be in register.
import ./artwork { Cell }
import ./figure { Bounds, Figure, Point, point }
import ./map_reading { bounds_of, distance, is_burst, maps_on, outline, sightings }
import ./press { Font, Ink, Mark, Page, max_misalignment }

// The words on a page's maps that something is printed over, or that have no plain background.
pub fn illegible(page: Page) -> List<Text> {
  maps = maps_on(page)
  plates = Plates.of(page)
  var found = List<Text>()
  for index, mark in page.marks {
    :words(text, baseline, font) = mark.shape else continue
    if not maps.any(map => map.holds(baseline)) { continue }
    spots = letter_spots(text, baseline, font)
    is_clear = Ink.all.all(ink => {
      tops = spots.map(spot => plates.top_at(spot, ink))
      tints =
        tops.map(top => if top is some(patch) and patch.ink == ink { patch.coverage } else { 0.0 })
      tops.all(top => (top?.index else 0) < index) and tints.all(tint => tint == tints[0])
    })

    if not is_clear { found.push(text) }
  }

  found
}

// Spots all over a centered word. In bold Helvetica, a map's letters and digits are 0.72 of the
// font's size tall. The letters are at most as wide as that, and the digits are 0.56 wide.
fn letter_spots(text: Str, baseline: Point, font: Font) -> List<Point> {
  require font.alignment == :middle

  letter_width = if text[0].is_digit() { 0.56 } else { 0.72 }
  var spots = List<Point>()
  for across in -3 * text.size..=3 * text.size {
    for up in 0..=6 {
      offset = point(letter_width * F64(across), 0.72 * F64(-up)).times(font.size / 6.0)
      spots.push(baseline.plus(offset.rotated(F64(font.degrees))))
    }
  }

  spots
}

// The names of the squares where an arrowhead has a barb under something else. Any triangle counts
// as an arrowhead.
pub fn buried_arrowheads(page: Page) -> List<Text> {
  map = maps_on(page)[0]
  plates = Plates.of(page)
  plates.patches.filter_map(patch => {
    if not patch.is_area or patch.coverage == 0.0 { return none }
    [tip, left, right, _] = patch.runs[0] else return none
    middle = tip.plus(left).plus(right).times(1.0 / 3.0)
    barbs = [left, right].map(corner => corner.times(0.8).plus(middle.times(0.2)))
    if barbs.all(barb => plates.top_at(barb, patch.ink)?.index == patch.index) { return none }
    map.name_at(middle)
  })
}

// The names of the squares where a standing thing has a mark from another square on it, or where a
// fallen one's burst shows fewer than a third of its twelve points.
pub fn things_of_unclear_fate(page: Page) -> List<Text> {
  map = maps_on(page)[0]
  plates = Plates.of(page)
  sightings(page).filter(thing => map.holds(thing.at)).filter_map(thing => {
    (column, row) = map.cell_at(thing.at)
    cell = Cell { center: map.center(column, row), width: map.pitch() }
    shows = match thing.fate {
      :standing => plates.has_to_itself(cell)
      :fallen => plates.burst_points_in(cell) >= 4
    }

    if shows { none } else { map.name_at(thing.at) }
  })
}

// Whether each mark that shows in the middle of the cell stays inside it.
fn Plates.has_to_itself(self, cell: Cell) -> Bool {
  spots = List.filled_by(81, i => point(F64(10 + i % 9 * 10), F64(10 + i / 9 * 10)))
  spots.all(spot => Ink.all.all(ink => {
    top = @top_at(cell.placement().apply(spot), ink) else return true
    top.stays_near(cell.center, cell.width / 2.0)
  }))
}

fn Plates.burst_points_in(self, cell: Cell) -> Int {
  spots = List.filled_by(12, i => point(0.4 * cell.width, 0.0).rotated(30.0 * F64(i)))
  spots.count(spot => {
    @top_at(cell.center.plus(spot), :pink) is some(top) and top.is_burst
  })
}

// The names of the squares where more than half of a burst is under something other than its own
// thing's drawing, whichever way the inks have slipped.
pub fn bursts_over_half_hidden(page: Page) -> List<Text> {
  spoiled_bursts(page, (burst, drawing, later) => {
    share_taken(burst, later.filter(patch => not patch.is_one_of(drawing))) > 0.5
  })
}

// The names of the squares where a track on a burst gives way to the thing's drawing, to a tint or
// to bare paper.
pub fn broken_tracks(page: Page) -> List<Text> {
  spoiled_bursts(page, (burst, drawing, later) => {
    plates = Plates { patches: copy later }
    tracks = later.filter(
      patch => not patch.is_area and patch.coverage > 0.0 and not patch.is_one_of(drawing)
    )
    tracks.any(track => track.runs[0].filter(spot => burst.covers(spot)).any(spot => {
      plates.top_at(spot, track.ink) is some(top) and (top.coverage < 1.0 or top.is_one_of(drawing))
    }))
  })
}

// `is_spoiled` is given each burst on the map, its thing's drawing and all the later marks near it.
// The drawing comes straight after its burst, and may be repeated later.
fn spoiled_bursts(page: Page, is_spoiled: fn(Patch, [Patch], [Patch]) -> Bool) -> List<Text> {
  map = maps_on(page)[0]
  patches = Plates.of(page).patches
  var names = List<Text>()
  for i, burst in patches {
    middle = burst.bounds.center()
    if not burst.is_burst or not map.holds(middle) { continue }
    later = patches[i + 1..]
    parts =
      later.find_where(patch => not patch.stays_near(middle, map.pitch() / 2.0)) else later.size
    if is_spoiled(burst, later[..parts], later.filter(patch => patch.may_touch(burst))) {
      names.push(map.name_at(middle))
    }
  }

  names
}

// The most of a pink patch's area that the others take, as the blue ones slip.
fn share_taken(area: Patch, others: [Patch]) -> F64 {
  spots = List
    .filled_by(45 * 45, i => {
      area.bounds.low.plus(
        point(F64(i % 45) + 0.5, F64(i / 45) + 0.5).times(area.bounds.extent().x / 45.0)
      )
    })
    .filter(spot => area.covers(spot))
  spared = spots.filter(spot => not others.any(other => other.ink == :pink and other.covers(spot)))
  var fewest = spared.size
  for degrees in 0..360 by 45 {
    slip = point(max_misalignment, 0.0).rotated(F64(degrees))
    fewest = min(fewest, spared.count(spot => {
      not others.any(other => other.ink == :blue and other.covers(spot.plus(slip)))
    }))
  }

  1.0 - F64(fewest) / F64(spots.size)
}

// The names of the squares where less than two thirds of what the plain page has drawn on a burst
// is still on top.
pub fn drawings_over_a_third_hidden(page: Page, plain: Page) -> List<Text> {
  map = maps_on(plain)[0]
  (plates, plain_plates) = (Plates.of(page), Plates.of(plain))
  wrecks = sightings(plain).filter(thing => thing.fate == :fallen and map.holds(thing.at))
  wrecks.filter_map(wreck => {
    burst = plain_plates.patches.first_where(patch => patch.is_burst and patch.covers(wreck.at))
      else panic("it was sighted by its burst")
    var drawn = 0, shown = 0
    for i in 0..17 * 17 {
      spot = wreck.at.plus(point(F64(i % 17 - 8), F64(i / 17 - 8)).times(0.05 * map.pitch()))
      part = plain_plates.top_at(spot, :pink) else continue
      if part.index <= burst.index { continue }
      drawn += 1
      if plates.top_at(spot, :pink)?.runs == part.runs { shown += 1 }
    }

    if 3 * shown >= 2 * drawn { none } else { map.name_at(wreck.at) }
  })
}

// A mark other than words, as runs of short straight lines. `index` is its place among the marks.
data Patch {
  index: Int,
  ink: Ink,
  coverage: F64,
  hides_other_ink: Bool,
  runs: List<List<Point>>,
  bounds: Bounds,
  is_area: Bool,
  is_burst: Bool,
  half_width: F64,
}

fn Patch.is_one_of(self, others: [Patch]) -> Bool { others.any(other => other.runs == @runs) }

fn Patch.stays_near(self, center: Point, reach: F64) -> Bool {
  [@bounds.low, @bounds.high].all(corner => {
    offset = corner.minus(center)
    max(offset.x.abs(), offset.y.abs()) < reach
  })
}

fn Patch.may_touch(self, other: Patch) -> Bool {
  apart = @bounds.center().minus(other.bounds.center())
  span = @bounds.extent().plus(other.bounds.extent()).times(0.5)
  max(apart.x.abs() - span.x, apart.y.abs() - span.y)
    <= @half_width + other.half_width + max_misalignment
}

type Plates { patches: List<Patch> }

fn Plates.of(page: Page) -> Plates {
  var patches = List<Patch>()
  for index, mark in page.marks {
    if patch_of(index, mark) is some(patch) { patches.push(patch) }
  }

  Plates { patches }
}

// The last mark over the spot that's in this ink or hides it. Unblended, any solid mark does that.
fn Plates.top_at(self, spot: Point, ink: Ink) -> read Patch? {
  @patches.last_where(patch => (patch.ink == ink or patch.hides_other_ink) and patch.covers(spot))
}

fn patch_of(index: Int, mark: Mark) -> Patch? {
  (figure, half_width) = match mark.shape {
    :fill(figure) => (figure, 0.0)
    :line(figure, width) | :dashes(figure, width) => (figure, width / 2.0)
    :words(_, _, _) => return none
  }

  Patch {
    index,
    ink: mark.ink,
    coverage: mark.coverage,
    hides_other_ink: mark.is_opaque or mark.coverage == 1.0,
    runs: straightened(figure),
    bounds: bounds_of(figure),
    is_area: mark.shape is :fill(_),
    is_burst: is_burst(mark),
    half_width,
  }
}

fn Patch.covers(self, spot: Point) -> Bool {
  reach = @half_width
  if not (@bounds.low.x - reach <= spot.x <= @bounds.high.x + reach) { return false }
  if not (@bounds.low.y - reach <= spot.y <= @bounds.high.y + reach) { return false }
  if @is_area { return @runs.any(run => encloses(run, spot)) }
  for run in @runs {
    for i in 1..run.size {
      if distance_to_line(spot, run[i - 1], run[i]) <= reach { return true }
    }
  }

  false
}

fn encloses(corners: [Point], spot: Point) -> Bool {
  var is_inside = false
  for i, a in corners {
    b = corners[(i + 1) % corners.size]
    if (a.y > spot.y) == (b.y > spot.y) { continue }
    if spot.x < a.x + (spot.y - a.y) / (b.y - a.y) * (b.x - a.x) { is_inside = not is_inside }
  }

  is_inside
}

fn distance_to_line(spot: Point, from: Point, to: Point) -> F64 {
  if from == to { return distance(spot, from) }
  (line, offset) = (to.minus(from), spot.minus(from))
  share = (offset.x * line.x + offset.y * line.y) / (line.x * line.x + line.y * line.y)
  distance(spot, from.plus(line.times(share.clamp(0.0, 1.0))))
}

fn straightened(figure: Figure) -> List<List<Point>> {
  points = figure.points()
  var runs = List<List<Point>>(), next = 0
  for command in outline(figure).chars {
    if command == 'M' { runs.push([]) }
    edit run = runs[runs.size - 1]
    match command {
      'Z' => run.push(run[0])
      'M' | 'L' => {
        run.push(points[next])
        next += 1
      }
      else => {
        count = if command == 'Q' { 2 } else { 3 }
        for step in 1..=24 {
          run.push(on_curve(points[next - 1..next + count], F64(step) / 24.0))
        }

        next += count
      }
    }
  }

  runs
}

fn on_curve(controls: [Point], share: F64) -> Point {
  if controls is [only] { return only }
  on_curve(controls[..controls.size - 1], share)
    .times(1.0 - share)
    .plus(on_curve(controls[1..], share).times(share))
}
