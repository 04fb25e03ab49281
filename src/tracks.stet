// Draws swings on a map.
import ./figure { Point, point, polygon, quarter_circle, rectangle }
import ./press { Page }
import ./sofa { Swing, all_squares }
import ./street_map { Grid, Rider }

// Tints the squares that the swing flattens.
pub fn draw_sweep(edit page: Page, grid: Grid, swing: Swing) {
  for square in all_squares(grid.size).filter(square => swing.sweeps(square)) {
    corner = grid.center(square).minus(point(0.5, 0.5).times(grid.pitch()))
    page.print(:pink, :fill(rectangle(corner, grid.pitch(), grid.pitch())), 0.22)
  }
}

// The wheel's path, with an arrowhead, in the rider's own ink.
pub fn draw_track(edit page: Page, grid: Grid, swing: Swing, rider: Rider) {
  arc = quarter_circle(grid.center(swing.anchor), grid.center(swing.from), grid.center(swing.to))
  page.cover(rider.ink, :line(arc, 0.085 * grid.pitch()))
  arrowhead = polygon([
    on_arc(grid, swing, 78.0),
    on_arc(grid, swing, 68.0, reach: 1.075),
    on_arc(grid, swing, 68.0, reach: 0.925),
  ])
  page.cover(rider.ink, :fill(arrowhead))
}

// Where the swinging rider is after this many degrees. `reach` is a share of the sofa's length.
fn on_arc(grid: Grid, swing: Swing, degrees: F64, reach: F64 = 1.0) -> Point {
  anchor = grid.center(swing.anchor)
  along = grid.center(swing.from).minus(anchor).times(degrees.to_radians().cos())
  out = grid.center(swing.to).minus(anchor).times(degrees.to_radians().sin())
  anchor.plus(along.plus(out).times(reach))
}
