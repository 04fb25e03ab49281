// Help for someone who has only paper. It's drawn from the nudges alone, which hold no swing.
import ./artwork { draw_thing }
import ./figure { point, polyline, rectangle }
import ./furniture { Thing }
import ./generator { Grade }
import ./hint_words { nudge_line }
import ./hints { Nudge }
import ./layout { caption, draw_masthead, margin, text_width, width_of, write_paragraph }
import ./press { Font, Page }
import ./sofa { Square, Swing }
import ./street_map { Grid, draw_streets }
import ./tracks { draw_lone_swing }

const heading = "Hints for the Stuck"
const prose = Font { face: :plain, size: 3.2 }

const working_back = "Your sheet says who swung last. Take that rider back a quarter circle, then "
  + "the other rider, and so on in turn. A swing flattens the same squares backward as forward. When "
  + "one end gets hard, try the other."

const looking_ahead = "To test a swing, pencil it in lightly. That is a look of 1, and each swing "
  + "beyond it adds 1. A swing is wrong if it leaves the map, hits something standing, repeats a "
  + "position, or joins the ends with something fallen not yet hit. It is also wrong if every way "
  + "on from it is wrong. If one of a rider's two swings is wrong, draw the other."

const stuck_end = "The two ends have to meet. So when you try a swing at one end, check the other. "
  + "If every way on from there soon leaves the map, hits something standing or repeats a position "
  + "before the ends can meet, that end is stuck, and the swing that you tried is wrong."

const cut_off =
  "Everything fallen has to be hit, so the sofa needs a way in to it and a way out. If "
    + "a swing leaves no way in, or no way out, for something that you have not hit yet, that thing is "
    + "cut off, and the swing is wrong. In the picture, P swings away from the hydrant. The only way "
    + "into that corner is from where the sofa lies now, and it can never come back to that position."

const finding_your_place = "First draw every swing that a look of 1 settles, at both ends. Then "
  + "count your swings from each end: from END, swing 1 is the last of the trip. Your nudge is the "
  + "first one below whose swing you have not drawn, so cover the rest. It says whose swing it is, how "
  + "far to look and which things to watch. It only works if your swings so far are right."

pub fn hint_page(grade: Grade, number: Int, nudges: [Nudge]) -> Page {
  var page = Page("{heading}: {grade.name} case {number}")
  draw_masthead(edit page, heading, grade, number)
  var y = write_lesson(edit page, "Work back from END", working_back, 34.0, text_width)
  y = write_lesson(edit page, "Look ahead", looking_ahead, y, text_width)

  picture = Grid { corner: point(margin + text_width - 46.0, y - 3.5), width: 46.0, size: 5 }
  draw_cut_off(edit page, picture)
  beside = text_width - picture.width - 4.0
  y = write_lesson(edit page, "A stuck end", stuck_end, y, beside)
  y = write_lesson(edit page, "A cut-off casualty", cut_off, y, beside)

  y = max(y, picture.corner.y + picture.width + 11.0)
  y = write_lesson(edit page, "Find your place", finding_your_place, y, text_width)
  list_nudges(edit page, nudges, y)
  page
}

// Returns the baseline for whatever comes next.
fn write_lesson(edit page: Page, title: Str, text: Str, y: F64, width: F64) -> F64 {
  page.print(:pink, :fill(rectangle(point(margin - 1.0, y - 3.5), width + 1.0, 4.7)), 0.4)
  page.write(title, point(margin, y), Font { face: :bold, size: 3.4 })
  write_paragraph(edit page, text, point(margin, y + 5.0), width, prose) + 2.0
}

// It has no letters or numbers on its edges, so that it can't be taken for part of the case's map.
fn draw_cut_off(edit page: Page, grid: Grid) {
  hydrant = Square { x: 0, y: 0 }
  swing = Swing {
    from: Square { x: 2, y: 2 },
    anchor: Square { x: 2, y: 0 },
    to: Square { x: 4, y: 0 },
  }

  draw_streets(edit page, grid, square => square != hydrant and not swing.before().covers(square))
  draw_thing(edit page, Thing.hydrant.drawing(), :fallen, :right, grid.cell(hydrant))
  draw_lone_swing(edit page, grid, swing, :after_the_riders)
  page.write("A cut-off. This is not your map.", grid.below(4.0), caption)
}

const last_baseline = 267.0

// Each nudge has one line, so that the rest can be covered up. A long list is set closer, and a
// line with very many squares is set smaller.
fn list_nudges(edit page: Page, nudges: [Nudge], top: F64) {
  spacing = min(6.5, (last_baseline - top) / F64(max(nudges.size - 1, 1)))
  for i, nudge in nudges {
    line = nudge_line(nudge)
    y = top + spacing * F64(i)
    size = prose.size * min(1.0, text_width / width_of(line, prose))
    page.write(line, point(margin, y), Font { ..prose, size })
    below = y + spacing / 2.0 - 1.0
    page.print(
      :pink,
      :line(polyline([point(margin - 1.0, below), point(margin + text_width, below)]), 0.15),
      0.5,
    )
  }
}
