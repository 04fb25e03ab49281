// Draws swings on a map.
import ./artwork { draw_wreck }
import ./figure { Figure, Point, circle, point, polygon, quarter_circle, rectangle }
import ./incident { Exhibit }
import ./press { Font, Page }
import ./scene { fate_of }
import ./sofa { Sofa, Swing, all_squares }
import ./street_map { Grid, Rider, rider_on }

// Tints the squares that the swing flattens.
pub fn draw_sweep(edit page: Page, grid: Grid, swing: Swing) {
  for square in all_squares(grid.size).filter(square => swing.sweeps(square)) {
    corner = grid.center(square).minus(point(0.5, 0.5).times(grid.pitch()))
    page.print(:pink, :fill(rectangle(corner, grid.pitch(), grid.pitch())), 0.22)
  }
}

// Both riders' tracks, with the swings numbered from 1.
pub fn draw_route(edit page: Page, grid: Grid, start: Sofa, route: [Swing]) {
  clear_the_way(edit page, grid, route)
  for swing in route {
    draw_track(edit page, grid, swing, rider_on(swing.from, start))
  }

  number_swings(edit page, grid, start, route)
}

// The same tracks for a sheet, where the clues still have to be read. Four tracks can cross one
// square, so what they knocked over is drawn again in front of them, under the arrows and numbers.
pub fn draw_opening(
  edit page: Page,
  grid: Grid,
  start: Sofa,
  opening: [Swing],
  exhibits: [Exhibit],
) {
  clear_the_way(edit page, grid, opening)
  for swing in opening {
    draw_path(edit page, grid, swing, rider_on(swing.from, start))
  }

  for exhibit in exhibits {
    if fate_of(exhibit.square, opening) == :standing { continue }
    draw_wreck(edit page, exhibit.thing.drawing(), exhibit.lean, grid.cell(exhibit.square))
  }

  for swing in opening {
    draw_arrowhead(edit page, grid, swing, rider_on(swing.from, start))
  }

  number_swings(edit page, grid, start, opening)
}

// A bare margin keeps a track clear of whatever it runs over.
fn clear_the_way(edit page: Page, grid: Grid, route: [Swing]) {
  for swing in route { page.clear(:line(arc(grid, swing), 0.15 * grid.pitch())) }
}

// Each swing gets a dot where it lands, and its number halfway along.
fn number_swings(edit page: Page, grid: Grid, start: Sofa, route: [Swing]) {
  for i, swing in route {
    ink = rider_on(swing.from, start).ink
    page.cover(ink, :fill(circle(grid.center(swing.to), 0.1 * grid.pitch())))

    middle = on_arc(grid, swing, 45.0)
    font = Font { face: :bold, size: 0.28 * grid.pitch(), alignment: :middle }
    page.cover(ink, :fill(circle(middle, 0.22 * grid.pitch())))
    page.cover(ink, :words("{i + 1}", middle.plus(point(0.0, 0.36 * font.size)), font), 0.0)
  }
}

// The wheel's path, with an arrowhead, in the rider's own ink.
pub fn draw_track(edit page: Page, grid: Grid, swing: Swing, rider: Rider) {
  draw_path(edit page, grid, swing, rider)
  draw_arrowhead(edit page, grid, swing, rider)
}

fn draw_path(edit page: Page, grid: Grid, swing: Swing, rider: Rider) {
  page.cover(rider.ink, :line(arc(grid, swing), 0.085 * grid.pitch()))
}

// The arrowhead comes just after the swing's number, since further on it would be in the middle of
// the street, where a label may be.
fn draw_arrowhead(edit page: Page, grid: Grid, swing: Swing, rider: Rider) {
  arrowhead = polygon([
    on_arc(grid, swing, 64.0),
    on_arc(grid, swing, 54.0, reach: 1.075),
    on_arc(grid, swing, 54.0, reach: 0.925),
  ])
  page.cover(rider.ink, :fill(arrowhead))
}

fn arc(grid: Grid, swing: Swing) -> Figure {
  quarter_circle(grid.center(swing.anchor), grid.center(swing.from), grid.center(swing.to))
}

// Where the swinging rider is after this many degrees. `reach` is a share of the sofa's length.
fn on_arc(grid: Grid, swing: Swing, degrees: F64, reach: F64 = 1.0) -> Point {
  anchor = grid.center(swing.anchor)
  along = grid.center(swing.from).minus(anchor).times(degrees.to_radians().cos())
  out = grid.center(swing.to).minus(anchor).times(degrees.to_radians().sin())
  anchor.plus(along.plus(out).times(reach))
}
