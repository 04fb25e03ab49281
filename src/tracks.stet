// Draws swings on a map.
import ./artwork { draw_wreck }
import ./figure { Figure, Point, circle, point, polygon, quarter_circle, rectangle }
import ./incident { Exhibit }
import ./press { Font, Page, centered_words }
import ./rider { Rider, rider_on }
import ./scene { fate_of }
import ./sofa { Sofa, Swing, all_squares }
import ./street_map { Grid, draw_rider, draw_sofa, ink_of, label_seat }

// Tints the squares that the swing flattens.
pub fn draw_sweep(edit page: Page, grid: Grid, swing: Swing) {
  for square in all_squares(grid.size).filter(square => swing.sweeps(square)) {
    corner = grid.center(square).minus(point(0.5, 0.5).times(grid.pitch()))
    page.print(:pink, :fill(rectangle(corner, grid.pitch(), grid.pitch())), 0.22)
  }
}

// A track's width, and its arrowhead's, are shares of a square. The arrowhead runs from `base` to
// `tip` degrees round the swing. A swing that's alone in a picture is bold. A route is fine, since
// four of its tracks can cross one burst, and with their margins they have to leave half of it.
table Weight | width: F64 | arrowhead_width: F64 | base: F64 | tip: F64 {
  bold       | 0.085      | 0.3                  | 54.0      | 64.0
  fine       | 0.045      | 0.22                 | 53.0      | 60.5
}

// Both riders' tracks, with the swings numbered from 1.
pub fn draw_route(edit page: Page, grid: Grid, start: Sofa, route: [Swing]) {
  clear_the_way(edit page, grid, start, route)
  ink_swings(edit page, grid, start, route)
}

// The same tracks for a sheet, where the clues still have to be read. So what they knocked over is
// drawn again in front of their bare margins, and only their ink lies on it.
pub fn draw_opening(
  edit page: Page,
  grid: Grid,
  start: Sofa,
  opening: [Swing],
  exhibits: [Exhibit],
) {
  clear_the_way(edit page, grid, start, opening)
  for exhibit in exhibits {
    if fate_of(exhibit.square, opening) == :standing { continue }
    draw_wreck(edit page, exhibit.thing.drawing(), exhibit.lean, grid.cell(exhibit.square))
  }

  ink_swings(edit page, grid, start, opening)
}

// A bare margin keeps a track clear of whatever it runs over. It's left by the track's own ink, so
// that the two slip together.
fn clear_the_way(edit page: Page, grid: Grid, start: Sofa, route: [Swing]) {
  for swing in route {
    ink = ink_of(rider_on(swing.from, start))
    page.cover(ink, :line(arc(grid, swing), 2.0 * Weight.fine.width * grid.pitch()), 0.0)
  }
}

fn ink_swings(edit page: Page, grid: Grid, start: Sofa, route: [Swing]) {
  for swing in route {
    draw_path(edit page, grid, swing, rider_on(swing.from, start), :fine)
  }

  for swing in route {
    draw_arrowhead(edit page, grid, swing, rider_on(swing.from, start), :fine)
  }

  number_swings(edit page, grid, start, route)
}

// Each swing gets a dot where it lands, and its number halfway along.
fn number_swings(edit page: Page, grid: Grid, start: Sofa, route: [Swing]) {
  for i, swing in route {
    ink = ink_of(rider_on(swing.from, start))
    page.cover(ink, :fill(circle(grid.center(swing.to), 0.1 * grid.pitch())))

    middle = on_arc(grid, swing, 45.0)
    font = Font { face: :bold, size: 0.28 * grid.pitch(), alignment: :middle }
    page.cover(ink, :fill(circle(middle, 0.22 * grid.pitch())))
    page.cover(ink, centered_words("{i + 1}", middle, font), 0.0)
  }
}

// When the sofa's label is printed. The sheet and the hint page differ, and either order would do,
// but changing one would change the bytes of every such page.
pub type LabelOrder = before_the_track | after_the_riders

// A picture of one swing, by Pinkerton: the sofa, a bold track with its arrowhead, and both riders.
pub fn draw_lone_swing(edit page: Page, grid: Grid, swing: Swing, label_order: LabelOrder) {
  sofa = swing.before()
  draw_sofa(edit page, grid, sofa)
  if label_order == :before_the_track { label_seat(edit page, grid, sofa, "SOFA") }
  draw_path(edit page, grid, swing, :pinkerton, :bold)
  draw_arrowhead(edit page, grid, swing, :pinkerton, :bold)
  draw_rider(edit page, :pinkerton, grid.cell(swing.from))
  draw_rider(edit page, :bluett, grid.cell(swing.anchor))
  if label_order == :after_the_riders { label_seat(edit page, grid, sofa, "SOFA") }
}

fn draw_path(edit page: Page, grid: Grid, swing: Swing, rider: Rider, weight: Weight) {
  page.cover(ink_of(rider), :line(arc(grid, swing), weight.width * grid.pitch()))
}

// The arrowhead comes just after the swing's number, since further on it would be in the middle of
// the street, where a label may be.
fn draw_arrowhead(edit page: Page, grid: Grid, swing: Swing, rider: Rider, weight: Weight) {
  barb = weight.arrowhead_width / 4.0  // Half of its width, where the sofa is two squares long.
  arrowhead = polygon([
    on_arc(grid, swing, weight.tip),
    on_arc(grid, swing, weight.base, reach: 1.0 + barb),
    on_arc(grid, swing, weight.base, reach: 1.0 - barb),
  ])
  page.cover(ink_of(rider), :fill(arrowhead))
}

fn arc(grid: Grid, swing: Swing) -> Figure {
  quarter_circle(grid.center(swing.anchor), grid.center(swing.from), grid.center(swing.to))
}

// Where the swinging rider is after this many degrees. `reach` is a share of the sofa's length.
fn on_arc(grid: Grid, swing: Swing, degrees: F64, reach: F64 = 1.0) -> Point {
  anchor = grid.center(swing.anchor)
  along = grid.center(swing.from).minus(anchor).times(degrees.to_radians().cos())
  out = grid.center(swing.to).minus(anchor).times(degrees.to_radians().sin())
  anchor.plus(along.plus(out).times(reach))
}
