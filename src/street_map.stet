// Draws the street grid, with its things, its sofas and its riders.
import ./artwork { Cell, draw_thing }
import ./figure { Figure, Placement, Point, circle, point, polyline, rectangle }
import ./incident { Exhibit }
import ./press { Font, Ink, Page, centered_words }
import ./rider { Rider, rider_on }
import ./scene { Scene }
import ./sofa { MapSize, Sofa, Square, all_squares, column_name }

pub table ink_of(rider: Rider) -> Ink {
  :pinkerton => :pink
  :bluett    => :blue
}

// Where a map is on the page. The words on it are in proportion to its squares.
pub data Grid { corner: Point, width: F64, size: MapSize }

pub fn Grid.pitch(self) -> F64 { @width / F64(@size) }

pub fn Grid.center(self, square: Square) -> Point {
  @corner.plus(point(F64(square.x) + 0.5, F64(square.y) + 0.5).times(@pitch()))
}

pub fn Grid.cell(self, square: Square) -> Cell { Cell { center: @center(square), width: @pitch() } }

// The point that's this far under the middle of the bottom edge.
pub fn Grid.below(self, gap: F64) -> Point { @corner.plus(point(@width / 2.0, @width + gap)) }

pub fn draw_map(edit page: Page, grid: Grid, scene: Scene, exhibits: [Exhibit]) {
  draw_streets(edit page, grid, square => {
    not scene.start.covers(square)
      and not scene.finish.covers(square)
      and not exhibits.any(exhibit => exhibit.square == square)
  })

  draw_labels(edit page, grid)
  for exhibit in exhibits {
    draw_thing(
      edit page,
      exhibit.thing.drawing(),
      exhibit.fate,
      exhibit.lean,
      grid.cell(exhibit.square),
    )
  }

  draw_finish(edit page, grid, scene.finish)
  draw_sofa(edit page, grid, scene.start)
}

// These go on after any tracks. A track along the sofa bends away from its middle, which leaves
// room there for END. START is too long for that, so it's on the side that's off the streets.
pub fn label_ends(edit page: Page, grid: Grid, scene: Scene) {
  label_seat(edit page, grid, scene.start, "START")
  write_along(edit page, grid, scene.finish, "END", grid.center(scene.finish.middle()))
}

// The riders stand at the start, and a wheel shows where each of them ended up.
pub fn draw_riders(edit page: Page, grid: Grid, scene: Scene) {
  for square in [scene.start.swinger, scene.start.anchor] {
    draw_rider(edit page, rider_on(square, scene.start), grid.cell(square))
  }

  for square in [scene.finish.swinger, scene.finish.anchor] {
    rider = rider_on(square, scene.start)
    draw_wheel(edit page, rider, grid.center(square), 0.24 * grid.pitch())
  }
}

const block =
  Figure.parse("M16 6 L84 6 Q94 6 94 16 L94 84 Q94 94 84 94 L16 94 Q6 94 6 84 L6 16 Q6 6 16 6 Z")

const lane_across = Figure.parse("M12 50 L28 50 M42 50 L58 50 M72 50 L88 50")
const lane_down = Figure.parse("M50 12 L50 28 M50 42 L50 58 M50 72 L50 88")

// Empty squares get road markings and nothing else, so that no scenery can be taken for a clue.
pub fn draw_streets(edit page: Page, grid: Grid, is_empty: fn(Square) -> Bool) {
  for square in all_squares(grid.size) {
    placement = grid.cell(square).placement()
    match (square.x % 2 == 0, square.y % 2 == 0) {
      (false, false) => page.print(:blue, :fill(block.placed(placement)), 0.17)
      _ if not is_empty(square) => {}
      (true, true) =>
        page.print(:blue, :fill(circle(grid.center(square), 0.05 * grid.pitch())), 0.7)
      (true, false) => page.print(:pink, :line(lane_down.placed(placement), 0.4), 0.45)
      (false, true) => page.print(:pink, :line(lane_across.placed(placement), 0.4), 0.45)
    }
  }

  for i in 1..grid.size {
    offset = F64(i) * grid.pitch()
    for ends in [
      [point(offset, 0.0), point(offset, grid.width)],
      [point(0.0, offset), point(grid.width, offset)],
    ] {
      page.print(:blue, :line(polyline(ends.map(end => grid.corner.plus(end))), 0.18), 0.55)
    }
  }

  page.print(:blue, :line(rectangle(grid.corner, grid.width, grid.width), 0.6))
}

fn draw_labels(edit page: Page, grid: Grid) {
  font = Font { face: :bold, size: 3.0, alignment: :middle }
  for i in 0..grid.size {
    along = grid.center(Square { x: i, y: i })
    page.write(column_name(i), point(along.x, grid.corner.y - 1.8), font)
    page.write("{i + 1}", point(grid.corner.x - 3.4, along.y + 1.1), font)
  }
}

// The sofa is seen from above. It's drawn lying from left to right, about the origin.
const sofa_frame = Figure.parse(
  "M-52 -36 L52 -36 Q68 -36 68 -20 L68 28 Q68 36 60 36 L-60 36 Q-68 36 -68 28 L-68 -20 "
    + "Q-68 -36 -52 -36 Z"
)

const sofa_seat = Figure.parse("R-51 -17 102 53")

const sofa_seams =
  Figure.parse("M-17 -17 L-17 -36 M17 -17 L17 -36 M-51 -17 L-63 -31 M51 -17 L63 -31")

fn heading(sofa: Sofa) -> Int {
  if sofa.swinger.y == sofa.anchor.y { 0 } else { -90 }
}

// The seat faces down or right, but at an edge of the map it always faces out.
fn sofa_placement(grid: Grid, sofa: Sofa) -> Placement {
  is_turned_round = sofa.middle().x == 0 or sofa.middle().y == 0
  Placement {
    to: grid.center(sofa.middle()),
    scale: grid.pitch() / 100.0,
    degrees: F64(heading(sofa)) + if is_turned_round { 180.0 } else { 0.0 },
  }
}

pub fn label_seat(edit page: Page, grid: Grid, sofa: Sofa, label: Str) {
  seat = sofa_placement(grid, sofa).apply(point(0.0, 10.0))
  write_along(edit page, grid, sofa, label, seat)
}

fn write_along(edit page: Page, grid: Grid, sofa: Sofa, label: Str, center: Point) {
  font = Font { face: :bold, size: 0.24 * grid.pitch(), alignment: :middle, degrees: heading(sofa) }
  page.print(:blue, centered_words(label, center, font))
}

pub fn draw_sofa(edit page: Page, grid: Grid, sofa: Sofa) {
  placement = sofa_placement(grid, sofa)
  page.cover(:pink, :fill(sofa_frame.placed(placement)))
  page.cover(:pink, :fill(sofa_seat.placed(placement)), 0.3)
  for figure in [sofa_frame, sofa_seat, sofa_seams] {
    page.print(:blue, :line(figure.placed(placement), 0.028 * grid.pitch()))
  }
}

fn draw_finish(edit page: Page, grid: Grid, sofa: Sofa) {
  placement = sofa_placement(grid, sofa)
  page.clear(:fill(sofa_frame.placed(placement)))
  page.print(:blue, :dashes(sofa_frame.placed(placement), 0.028 * grid.pitch()))
  page.print(:blue, :line(sofa_seat.placed(placement), 0.015 * grid.pitch()))
}

const rider_limbs =
  Figure.parse("M50 52 L50 26 M27 21 L37 32 L50 29 L63 32 L73 21 M50 44 L62 46 L58 56")

const rider_head = Figure.parse("O50 16 9 9")

pub fn draw_rider(edit page: Page, rider: Rider, cell: Cell) {
  placement = cell.placement()
  page.clear(:line(rider_limbs.placed(placement), 0.15 * cell.width))
  page.clear(:line(rider_head.placed(placement), 0.08 * cell.width))
  page.cover(ink_of(rider), :line(rider_limbs.placed(placement), 0.07 * cell.width))
  page.cover(ink_of(rider), :fill(rider_head.placed(placement)))
  draw_wheel(edit page, rider, placement.apply(point(50.0, 72.0)), 0.19 * cell.width)
}

// The initial tells the riders apart on a page that's printed in gray.
fn draw_wheel(edit page: Page, rider: Rider, hub: Point, radius: F64) {
  page.clear(:fill(circle(hub, radius)))
  page.cover(ink_of(rider), :line(circle(hub, radius), 0.3 * radius))
  font = Font { face: :bold, size: 1.35 * radius, alignment: :middle }
  page.print(ink_of(rider), centered_words(rider.initial, hub, font))
}
