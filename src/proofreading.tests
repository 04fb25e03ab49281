// Reads a page back, for tests.
import ./layout { width_of }
import ./press { Page, page_height, page_width }

// All of the page's words, in the order that they were written.
pub fn wording(page: Page) -> Text {
  var lines = List<Text>()
  for mark in page.marks {
    if mark.shape is :words(text, _, _) { lines.push(text) }
  }

  lines.join(" ")
}

// The lines of text that come within 10 mm of the paper's edge, which a printer may not reach.
pub fn overflowing(page: Page) -> List<Text> {
  var lines = List<Text>()
  for mark in page.marks {
    :words(text, baseline, font) = mark.shape else continue
    width = width_of(text, font)
    left = baseline.x - width * F64(Int(font.alignment)) / 2.0
    if left < 10.0 or left + width > page_width - 10.0 or baseline.y > page_height - 10.0 {
      lines.push(text)
    }
  }

  lines
}
