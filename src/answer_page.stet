// The answer: the map with both tracks on it, and the accident report.
import ./artwork { Cell }
import ./figure { point, polyline, rectangle }
import ./incident { Incident }
import ./layout { draw_masthead, margin, text_width, write_paragraph }
import ./press { Font, Page }
import ./puzzle { Puzzle }
import ./report { Report }
import ./rider { Rider, rider_on }
import ./street_map { Grid, draw_map, draw_rider, draw_riders, ink_of, label_ends }
import ./tracks { draw_route }

const heading = "Accident Report"
const typed = Font { face: :typewriter, size: 2.9 }

pub fn answer_page(incident: Incident, report: Report) -> Page {
  scene = incident.puzzle.scene
  var page = Page("{heading}: {incident.grade.name} case {incident.number}")
  draw_masthead(edit page, heading, incident.grade, incident.number)

  grid = Grid { corner: point(21.0, 35.0), width: 138.0, size: scene.size }
  draw_map(edit page, grid, scene, incident.exhibits)
  draw_route(edit page, grid, scene.start, incident.puzzle.answer)
  draw_riders(edit page, grid, scene)
  label_ends(edit page, grid, scene)
  for rider in Rider.all { list_stops(edit page, rider, incident.puzzle) }
  type_report(edit page, report)
  page
}

// A column beside the map, with the crossing that the rider reached at each of their swings.
fn list_stops(edit page: Page, rider: Rider, puzzle: Puzzle) {
  x = 170.5 + 17.0 * F64(Int(rider))
  draw_rider(edit page, rider, Cell { center: point(x, 42.0), width: 15.0 })
  name_font = Font { face: :bold, size: 3.1, alignment: :middle }
  page.print(ink_of(rider), :words(rider.title, point(x, 54.0), name_font))
  for i, swing in puzzle.answer {
    if rider_on(swing.from, puzzle.scene.start) != rider { continue }
    y = 60.5 + 3.55 * F64(i)
    page.print(
      ink_of(rider),
      :words("{i + 1}", point(x - 1.5, y), Font { face: :plain, size: 3.1, alignment: :end }),
    )

    page.print(ink_of(rider), :words(swing.to.name(), point(x, y), Font { face: :bold, size: 3.1 }))
  }
}

fn type_report(edit page: Page, report: Report) {
  var y = write_paragraph(edit page, report.summary, point(margin, 180.0), text_width, typed) + 2.0
  page.print(:pink, :fill(rectangle(point(margin - 1.0, y - 3.3), text_width + 2.0, 4.7)), 0.4)
  type_row(edit page, y, ["SWING", "RIDER", "AT", "CASUALTY"])
  y += 1.0
  for entry in report.entries {
    y += 4.3
    type_row(edit page, y, ["{entry.swing_number}", entry.rider.title, entry.square, entry.account])
    rule = polyline([point(margin - 1.0, y + 1.3), point(margin + text_width + 1.0, y + 1.3)])
    page.print(:pink, :line(rule, 0.15), 0.5)
  }

  _ = write_paragraph(edit page, report.findings, point(margin, y + 6.5), text_width, typed)
}

const column_offsets = [0.0, 12.0, 31.0, 40.0]

fn type_row(edit page: Page, y: F64, cells: [Str]) {
  for i, cell in cells {
    page.write(cell, point(margin + column_offsets[i], y), typed)
  }
}
