// What the pages have in common: margins, a masthead, captions and paragraphs.
import unicode/wrapping
import ./figure { Point, circle, point, rectangle }
import ./generator { Grade }
import ./press { Font, Page, page_width }

pub const margin = 15.0
pub const text_width = page_width - 2.0 * margin
pub const caption = Font { face: :bold, size: 2.9, alignment: :middle }

// The pink copy of the heading is off by more than the press would put it, as a shadow.
pub fn draw_masthead(edit page: Page, heading: Str, grade: Grade, number: Int) {
  font = Font { face: :bold, size: 10.6 }
  page.print(:pink, :words(heading, point(margin + 0.7, 23.6), font))
  page.write(heading, point(margin, 23.0), font)

  middle = page_width - margin - 21.0
  page.print(:pink, :fill(rectangle(point(middle - 21.0, 12.0), 42.0, 14.0)), 0.4)
  page.print(:blue, :line(rectangle(point(middle - 21.0, 12.0), 42.0, 14.0), 0.5))
  page.write(grade.name.upper_ascii(), point(middle - 18.5, 18.2), Font { face: :bold, size: 4.2 })
  page.write("Case {number}", point(middle - 18.5, 23.4), Font { face: :typewriter, size: 3.2 })
  for other in Grade.all {
    pip = circle(point(middle + 7.0 + 3.5 * F64(Int(other)), 16.7), 1.2)
    if Int(other) <= Int(grade) { page.print(:blue, :fill(pip)) }
    page.print(:blue, :line(pip, 0.3))
  }
}

// The typewriter's letters are all 0.6 wide. The other face is whichever one the viewer has, so
// this is a generous average for English prose.
pub fn width_of(text: Str, font: Font) -> F64 {
  F64(text.char_count()) * font.size * if font.face == :typewriter { 0.6 } else { 0.49 }
}

// Returns the baseline for the line that would come next.
pub fn write_paragraph(
  edit page: Page,
  text: Str,
  first_baseline: Point,
  width: F64,
  font: Font,
) -> F64 {
  var y = first_baseline.y
  for line in wrapping.at_spaces(text, width, words => width_of(words, font)) {
    page.write(line, point(first_baseline.x, y), font)
    y += 1.28 * font.size
  }

  y
}
