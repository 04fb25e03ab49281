// A two-color press. Marks go on a pink plate or a blue one, and the plates are printed one over
// the other, grainy and slightly out of register. All lengths are in millimeters.
import markup
import random { Rng }
import ./figure { Figure, Point, point }

// As wide as A4 and as tall as US Letter, so that it prints on either at full size.
pub const page_width = 210.0
pub const page_height = 279.0

// The furthest that the pink plate lands from the blue one.
pub const max_misalignment = 0.36

pub table Ink | rgb: [Int; 3] {
  pink        | [255, 72, 160]
  blue        | [0, 92, 176]
}

// The share of the paper that the ink covers. A mark hides earlier ones on its own plate.
pub type Coverage = F64 where 0.0 <= it <= 1.0

pub table Face | family: Literal                                    | weight: Int {
  plain        | "Helvetica, Arial, Liberation Sans, sans-serif"    | 400
  bold         | "Helvetica, Arial, Liberation Sans, sans-serif"    | 700
  typewriter   | "Courier New, Liberation Mono, Courier, monospace" | 700
}

pub type Alignment = start | middle | end
pub data Font { face: Face, size: F64, alignment: Alignment = :start, degrees: Int = 0 }

pub type Shape =
  | fill(Figure)
  | line(Figure, width: F64)
  | dashes(Figure, width: F64)
  | words(Text, baseline: Point, Font)

pub data Mark { ink: Ink, coverage: Coverage, shape: Shape }

pub type Page { pub readonly title: Text, pub readonly marks: List<Mark> }

pub fn Page.new(title: Str) -> Page { Page { title, marks: [] } }

pub fn Page.print(edit self, ink: Ink, take shape: Shape, coverage: Coverage = 1.0) {
  @marks.push(Mark { ink, coverage, shape })
}

pub fn Page.write(edit self, text: Str, baseline: Point, font: Font) {
  @print(:blue, :words(text, baseline, font))
}

// Leaves bare paper, whatever was on either plate.
pub fn Page.clear(edit self, shape: Shape) {
  for ink in Ink.all { @print(ink, shape, 0.0) }
}

// Prints in one ink, with nothing of the other showing through.
pub fn Page.cover(edit self, ink: Ink, shape: Shape, coverage: Coverage = 1.0) {
  for plate in Ink.all {
    @print(plate, shape, if plate == ink { coverage } else { 0.0 })
  }
}

// The grain is made of plain specks and not a filter, which printers would turn into a coarse
// bitmap.
pub fn Page.svg(self, edit rng: Rng) -> Text {
  slip = misalignment(edit rng)
  pink_grain = specks(edit rng)
  blue_grain = specks(edit rng)
  content: Html = """
    <title>{@title}</title>
    <defs>
    <pattern id="pink-grain" width="{grain_tile}" height="{grain_tile}" patternUnits="userSpaceOnUse" patternTransform="rotate(15)">{pink_grain}</pattern>
    <pattern id="blue-grain" width="{grain_tile}" height="{grain_tile}" patternUnits="userSpaceOnUse" patternTransform="rotate(52)">{blue_grain}</pattern>
    </defs>
    <rect width="100%" height="100%" fill="#fff"/>
    <g id="pink" transform="translate({slip.x.to_fixed(2)} {slip.y.to_fixed(2)})">
    {@plate(:pink)}<rect width="100%" height="100%" fill="url(#pink-grain)"/>
    </g>
    <g id="blue" style="mix-blend-mode:multiply">
    {@plate(:blue)}<rect width="100%" height="100%" fill="url(#blue-grain)"/>
    </g>
    """
  "{svg_opening()}\n{content.xml()}\n</svg>\n"
}

// With a browser's usual margins, the foot of the page would spill onto a second sheet. Html has no
// way to put a style in an SVG, so this part, which holds only constants, is plain text.
fn svg_opening() -> Text {
  """
    <svg xmlns="http://www.w3.org/2000/svg" width="{page_width}mm" height="{page_height}mm"
    viewBox="0 0 {page_width} {page_height}" stroke-linecap="round" stroke-linejoin="round">
    <style>@page \{ margin: 0 }</style>
    """
}

fn misalignment(edit rng: Rng) -> Point {
  point(max_misalignment * (0.7 + 0.3 * rng.float()), 0.0).rotated(360.0 * rng.float())
}

const grain_tile = 19.0

// Flecks of bare paper, where the ink didn't take. There are many fine ones and a few large ones.
fn specks(edit rng: Rng) -> List<Html> {
  var layers = List<Html>()
  for (width, count) in [(0.09, 1300), (0.15, 380), (0.24, 45)] {
    var dots = ""
    for _ in 0..count {
      (x, y) = (grain_tile * rng.float(), grain_tile * rng.float())
      dots.add("M{x.to_fixed(2)} {y.to_fixed(2)}h.02")
    }

    layers.push("<path d='{dots}' stroke='#fff' stroke-opacity='.8' stroke-width='{width}'/>")
  }

  layers
}

fn Page.plate(self, ink: Ink) -> List<Html> {
  @marks.filter(mark => mark.ink == ink).map(mark => mark.element())
}

fn Mark.element(self) -> Html {
  color = @color()
  match @shape {
    :fill(figure) => "<path d='{figure.path_data()}' fill='{color}'/>\n"
    :line(figure, width) => "<path d='{figure.path_data()}' fill='none' stroke='{color}' stroke-width='{width.to_fixed(2)}'/>\n"
    :dashes(figure, width) => "<path d='{figure.path_data()}' fill='none' stroke='{color}' stroke-width='{width.to_fixed(2)}' stroke-dasharray='{(2.6 * width).to_fixed(2)}'/>\n"
    :words(text, at, font) => "<text transform='translate({at.x.to_fixed(2)} {at.y.to_fixed(2)}) rotate({font.degrees})' font-family='{font.face.family}' font-weight='{font.face.weight}' font-size='{font.size.to_fixed(2)}' text-anchor='{font.alignment.name}' fill='{color}'>{text}</text>\n"
  }
}

fn Mark.color(self) -> Text {
  channels = @ink.rgb.map(full => {
    (255.0 - @coverage * F64(255 - full)).round().to_int_clamped(0, 255).hex(2)
  })

  "#{channels.join("")}"
}
