// A two-color press. Marks are printed in order, in pink or blue, grainy and slightly out of
// register. All lengths are in millimeters.
import markup
import random { Rng }
import ./figure { Figure, Point, point }

// As wide as A4 and as tall as US Letter, so that it prints on either at full size.
pub const page_width = 210.0
pub const page_height = 279.0

// The furthest that the pink ink lands from the blue.
pub const max_misalignment = 0.36

pub table Ink | rgb: [Int; 3] {
  pink        | [255, 72, 160]
  blue        | [0, 92, 176]
}

// The share of the paper that the ink covers.
pub type Coverage = F64 where 0.0 <= it <= 1.0

pub table Face | family: Literal                                    | weight: Int {
  plain        | "Helvetica, Arial, Liberation Sans, sans-serif"    | 400
  bold         | "Helvetica, Arial, Liberation Sans, sans-serif"    | 700
  typewriter   | "Courier New, Liberation Mono, Courier, monospace" | 700
}

pub type Alignment = start | middle | end
pub data Font { face: Face, size: F64, alignment: Alignment = :start, degrees: Int = 0 }

pub type Shape =
  | fill(Figure)
  | line(Figure, width: F64)
  | dashes(Figure, width: F64)
  | words(Text, baseline: Point, Font)

// Words that have the middle of their capitals on this point, in place of their baseline.
pub fn centered_words(text: Str, middle: Point, font: Font) -> Shape {
  :words(text, middle.plus(font.middle_to_baseline()), font)
}

// This is Helvetica's, as a share of the font's size.
const capital_height = 0.72

fn Font.middle_to_baseline(self) -> Point {
  point(0.0, capital_height / 2.0 * @size).rotated(F64(@degrees))
}

// An opaque mark hides what's under it, in either ink. Any other is overprinted.
pub data Mark { ink: Ink, coverage: Coverage, shape: Shape, is_opaque: Bool }

pub type Page { pub readonly title: Text, pub readonly marks: List<Mark> }

pub fn Page.new(title: Str) -> Page { Page { title, marks: [] } }

pub fn Page.print(edit self, ink: Ink, take shape: Shape, coverage: Coverage = 1.0) {
  @marks.push(Mark { ink, coverage, shape, is_opaque: false })
}

pub fn Page.write(edit self, text: Str, baseline: Point, font: Font) {
  @print(:blue, :words(text, baseline, font))
}

// Leaves bare paper, whatever was there.
pub fn Page.clear(edit self, take shape: Shape) { @cover(:blue, shape, 0.0) }

// Prints in one ink, with nothing showing through.
pub fn Page.cover(edit self, ink: Ink, take shape: Shape, coverage: Coverage = 1.0) {
  @marks.push(Mark { ink, coverage, shape, is_opaque: true })
}

// Any words that `draw` prints are set this many times as large, each about its own middle.
pub fn Page.with_type_scaled(edit self, scale: F64, draw: fn(edit Page)) {
  first = @marks.size
  draw(edit self)
  for edit mark in @marks[first..] {
    :words(text, baseline, font) = mark.shape else continue
    middle = baseline.minus(font.middle_to_baseline())
    mark.shape = centered_words(text, middle, Font { ..font, size: font.size * scale })
  }
}

// The marks keep their order, and aren't gathered into a layer for each ink, since one layer's bare
// paper would hide the other in a viewer that doesn't blend. The grain is made of plain specks. A
// filter or a mask would make printers turn the whole page into a coarse bitmap.
pub fn Page.svg(self, edit rng: Rng) -> Text {
  slip = misalignment(edit rng)
  passes = @marks.chunks_by(mark => (mark.ink, mark.is_opaque)).map(marks => pass(marks, slip))
  content: Html = """
    <title>{@title}</title>
    <defs>
    <pattern id="grain" width="{grain_tile}" height="{grain_tile}" patternUnits="userSpaceOnUse" patternTransform="rotate(52)">{specks(edit rng)}</pattern>
    </defs>
    <rect width="100%" height="100%" fill="#fff"/>
    {passes}<rect width="100%" height="100%" fill="url(#grain)"/>
    """
  "{svg_opening()}\n{content.xml()}\n</svg>\n"
}

// With a browser's usual margins, the foot of the page would spill onto a second sheet. Html has no
// way to put a style in an SVG, so this part, which holds only constants, is plain text.
fn svg_opening() -> Text {
  """
    <svg xmlns="http://www.w3.org/2000/svg" width="{page_width}mm" height="{page_height}mm"
    viewBox="0 0 {page_width} {page_height}" stroke-linecap="round" stroke-linejoin="round">
    <style>@page \{ margin: 0 }</style>
    """
}

fn misalignment(edit rng: Rng) -> Point {
  point(max_misalignment * (0.7 + 0.3 * rng.float()), 0.0).rotated(360.0 * rng.float())
}

const grain_tile = 19.0

// Flecks of bare paper, where the ink didn't take. There are many fine ones and a few large ones.
fn specks(edit rng: Rng) -> List<Html> {
  var layers = List<Html>()
  for (width, count) in [(0.09, 1300), (0.15, 380), (0.24, 45)] {
    var dots = ""
    for _ in 0..count {
      (x, y) = (grain_tile * rng.float(), grain_tile * rng.float())
      dots.add("M{x.to_fixed(2)} {y.to_fixed(2)}h.02")
    }

    layers.push("<path d='{dots}' stroke='#fff' stroke-opacity='.8' stroke-width='{width}'/>")
  }

  layers
}

// A run of marks that are all in one ink, and all opaque or all overprinted. Blending only darkens
// the color where they overlap earlier ones.
fn pass(marks: [Mark], slip: Point) -> Html {
  ink = marks[0].ink
  offset = if ink == :pink { slip } else { point(0.0, 0.0) }
  transform = "translate({offset.x.to_fixed(2)} {offset.y.to_fixed(2)})"
  elements = marks.map(mark => mark.element())
  if marks[0].is_opaque {
    "<g class='{ink.name}' transform='{transform}'>\n{elements}</g>\n"
  } else {
    "<g class='{ink.name}' transform='{transform}' style='mix-blend-mode:multiply'>\n{elements}</g>\n"
  }
}

// An overprinted tint is thin ink and not a pale color, so that even unblended it hides nothing.
fn Mark.element(self) -> Html {
  color = @ink.tint(if @is_opaque { @coverage } else { 1.0 })
  opacity = if @is_opaque { 1.0 } else { @coverage }
  match @shape {
    :fill(figure) => "<path d='{figure.path_data()}' fill='{color}' fill-opacity='{opacity}'/>\n"
    :line(figure, width) => "<path d='{figure.path_data()}' fill='none' stroke='{color}' stroke-opacity='{opacity}' stroke-width='{width.to_fixed(2)}'/>\n"
    :dashes(figure, width) => "<path d='{figure.path_data()}' fill='none' stroke='{color}' stroke-opacity='{opacity}' stroke-width='{width.to_fixed(2)}' stroke-dasharray='{(2.6 * width).to_fixed(2)}'/>\n"
    :words(text, at, font) => "<text transform='translate({at.x.to_fixed(2)} {at.y.to_fixed(2)}) rotate({font.degrees})' font-family='{font.face.family}' font-weight='{font.face.weight}' font-size='{font.size.to_fixed(2)}' text-anchor='{font.alignment.name}' fill='{color}' fill-opacity='{opacity}'>{text}</text>\n"
  }
}

fn Ink.tint(self, coverage: Coverage) -> Text {
  channels = @rgb.map(full => {
    (255.0 - coverage * F64(255 - full)).round().to_int_clamped(0, 255).hex(2)
  })

  "#{channels.join("")}"
}
