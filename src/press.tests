import ./figure { rectangle }

fn printed(page: Page) -> Text {
  var rng = random.new(1)
  page.svg(edit rng)
}

test "each mark goes on its own ink's plate" {
  var page = Page("Proof")
  page.print(:blue, :fill(rectangle(point(1.0, 1.0), 2.0, 2.0)))
  page.print(:pink, :line(rectangle(point(5.0, 5.0), 2.0, 2.0), 0.5), 0.5)
  svg = printed(page)
  (pink, some(blue)) = svg.cut_text("<g id=\"blue\"") else panic("there's a blue plate")
  expect pink.contains("M5.00 5.00")
    and pink.contains("#ffa4d0")
    and not pink.contains("M1.00 1.00L")
  expect blue.contains("M1.00 1.00L")
    and blue.contains("#005cb0")
    and not blue.contains("M5.00 5.00")
}

test "words are escaped" {
  var page = Page("Sofa & Sons")
  page.write("<ouch>", point(1.0, 1.0), Font { face: :plain, size: 3.0 })
  expect printed(page).contains("Sofa &amp; Sons") and printed(page).contains("&lt;ouch&gt;")
}

test "the plates are always out of register, but only slightly" (seed: u32) {
  var rng = random.new(seed)
  slip = misalignment(edit rng)
  expect 0.2 < slip.x.hypot(slip.y) <= max_misalignment
}

expect printed(Page("")).contains("@page \{ margin: 0 }")

test "words keep their place, their ink and their alignment, and white ones come after their disc" {
  var page = Page("")
  font = Font { face: :bold, size: 3.0, alignment: :end, degrees: -90 }
  page.cover(:pink, :fill(rectangle(point(5.0, 5.0), 2.0, 2.0)))
  page.print(:pink, :words("7", point(6.0, 6.5), font), 0.0)
  page.write("B", point(1.0, 2.0), font)
  (pink, some(blue)) = printed(page).cut_text("<g id=\"blue\"") else panic("there's a blue plate")
  (_, some(over_the_disc)) = pink.cut_text("L5.00 7.00Z' fill='#ff48a0'") else panic("it's pink")
  expect over_the_disc.contains("translate(6.00 6.50) rotate(-90)")
  expect over_the_disc.contains("text-anchor='end' fill='#ffffff'>7<")
  expect blue.contains("L5.00 7.00Z' fill='#ffffff'") and blue.contains("fill='#005cb0'>B<")
}
