import math
import ./figure { rectangle }

fn printed(page: Page) -> Text {
  var rng = random.new(1)
  page.svg(edit rng)
}

// The lines of the file that come after the paper and before the grain.
fn printed_marks(page: Page) -> List<Text> {
  lines = printed(page).lines()
  paper = lines.find_where(line => line.starts_with("<rect")) else panic("there's paper")
  lines[paper + 1..lines.size - 2].map(line => "{line}")
}

test "marks are printed in order, each in its own ink, and only the pink slips" {
  var page = Page("Proof"), rng = random.new(1)
  square = rectangle(point(1.0, 1.0), 2.0, 2.0)
  page.print(:blue, :fill(square))
  page.print(:pink, :line(square, 0.5), 0.5)
  page.cover(:pink, :fill(square), 0.5)
  page.clear(:fill(square))
  page.cover(:blue, :fill(square))

  slip = misalignment(edit rng)
  pink = "class='pink' transform='translate({slip.x.to_fixed(2)} {slip.y.to_fixed(2)})'"
  blue = "class='blue' transform='translate(0.00 0.00)'"
  path = "path d='M1.00 1.00L3.00 1.00L3.00 3.00L1.00 3.00Z'"
  expect printed_marks(page).join("\n") == """
    <g {blue} style='mix-blend-mode:multiply'>
    <{path} fill='#005cb0' fill-opacity='1'/>
    </g>
    <g {pink} style='mix-blend-mode:multiply'>
    <{path} fill='none' stroke='#ff48a0' stroke-opacity='0.5' stroke-width='0.50'/>
    </g>
    <g {pink}>
    <{path} fill='#ffa4d0' fill-opacity='1'/>
    </g>
    <g {blue}>
    <{path} fill='#ffffff' fill-opacity='1'/>
    <{path} fill='#005cb0' fill-opacity='1'/>
    </g>
    """
}

test "words are escaped" {
  var page = Page("Sofa & Sons")
  page.write("<ouch>", point(1.0, 1.0), Font { face: :plain, size: 3.0 })
  expect printed(page).contains("Sofa &amp; Sons") and printed(page).contains("&lt;ouch&gt;")
}

test "the inks are always out of register, but only slightly" (seed: u32) {
  var rng = random.new(seed)
  slip = misalignment(edit rng)
  expect 0.2 < slip.x.hypot(slip.y) <= max_misalignment
}

expect printed(Page("")).contains("@page \{ margin: 0 }")

test "words keep their place, their ink and their alignment, and white ones come after their disc" {
  var page = Page("")
  font = Font { face: :bold, size: 3.0, alignment: :end, degrees: -90 }
  page.cover(:pink, :fill(rectangle(point(5.0, 5.0), 2.0, 2.0)))
  page.cover(:pink, :words("7", point(6.0, 6.5), font), 0.0)
  page.write("B", point(1.0, 2.0), font)
  [pink, disc, white, _, blue, letter, _] = printed_marks(page) else panic("there are two passes")
  expect pink.contains("class='pink'") and not pink.contains("blend")
  expect disc.contains("L5.00 7.00Z' fill='#ff48a0' fill-opacity='1'")
  expect white.contains("translate(6.00 6.50) rotate(-90)")
  expect white.contains("text-anchor='end' fill='#ffffff' fill-opacity='1'>7<")
  expect blue.contains("class='blue'") and letter.contains("fill='#005cb0' fill-opacity='1'>B<")
}

test "scaled type keeps its middle, and the marks around it are left alone" {
  font = Font { face: :bold, size: 4.0, alignment: :middle, degrees: each(0, -90) }
  (middle, box) = (point(10.0, 20.0), rectangle(point(5.0, 5.0), 2.0, 2.0))
  var page = Page(""), expected = Page("")
  page.print(:blue, centered_words("A", middle, font))
  page.with_type_scaled(1.5, (edit scaled) => {
    scaled.print(:pink, :fill(box))
    scaled.cover(:pink, centered_words("B", middle, font), 0.0)
  })

  expected.print(:blue, centered_words("A", middle, font))
  expected.print(:pink, :fill(box))
  expected.cover(:pink, centered_words("B", middle, Font { ..font, size: 6.0 }), 0.0)
  expect printed_marks(page) == printed_marks(expected)
}

test "the picture is the whole page, at full size" {
  svg = printed(Page(""))
  expect svg.contains(`width="210mm" height="279mm"`) and svg.contains(`viewBox="0 0 210 279"`)
}

test "white paper goes under the marks, and only the grain goes over them" {
  (_, some(drawn)) = printed(Page("")).cut_text("</defs>\n") else panic("the grain is defined")
  expect drawn.lines() == [
    `<rect width="100%" height="100%" fill="#fff"/>`,
    `<rect width="100%" height="100%" fill="url(#grain)"/>`,
    "</svg>",
  ]
}

// The strokes of the smallest lettering are about 0.27 wide.
test "the grain takes a little of the ink, and no speck could break a letter" (seed: u32) {
  var rng = random.new(seed), bare_area = 0.0
  for layer in specks(edit rng) {
    (dots, some(rest)) = layer.text().cut_text("stroke-width='") else panic("specks have a width")
    width = rest.cut('\'').0.to_float() else panic("it's a number")
    expect width < 0.27
    bare_area += F64(dots.count("M")) * math.pi * width * width / 4.0
  }

  expect 0.02 < bare_area / (grain_tile * grain_tile) < 0.1
}
