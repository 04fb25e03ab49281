// Draws a thing inside its square, either upright or knocked flying.
//
// Artwork is drawn on a square 100 units wide, where the ground is at y = 88. It's a list of parts,
// back to front and separated by semicolons. Each is a paint's name and then a figure.
import ./figure { Bounds, Figure, Placement, Point, point, polygon }
import ./press { Page }
import ./scene { Fate }

// When a thing falls, its body tips over by `tilt` degrees and the loose parts come off.
pub data Drawing { body: Text, loose: Text, tilt: F64 = 68.0 }

// A square on the page.
pub data Cell { center: Point, width: F64 }

// Maps the artwork's units onto the cell.
pub fn Cell.placement(self) -> Placement {
  Placement { origin: point(50.0, 50.0), to: @center, scale: @width / 100.0 }
}

pub table Lean | sign: F64 {
  left         | -1.0
  right        | 1.0
}

pub fn draw_thing(edit page: Page, drawing: Drawing, fate: Fate, lean: Lean, cell: Cell) {
  match fate {
    :standing => {
      parts = parts_of("line M14 88 L86 88") + parts_of(drawing.body) + parts_of(drawing.loose)
      draw_parts(edit page, parts, cell)
    }
    :fallen => {
      page.cover(:pink, :fill(burst().placed(cell.placement())), 0.62)
      draw_wreck(edit page, drawing, lean, cell)
    }
  }
}

// A fallen thing, without its burst.
pub fn draw_wreck(edit page: Page, drawing: Drawing, lean: Lean, cell: Cell) {
  body = parts_of(drawing.body)
  loose = parts_of(drawing.loose)
  heap = tossed(body, lean.sign * drawing.tilt, point(50.0, 60.0), point(80.0, 58.0))
  flying = tossed(loose, lean.sign * -28.0, point(50.0 - lean.sign * 19.0, 23.0), point(42.0, 28.0))
  draw_parts(edit page, heap + flying, cell)
}

// Everything fallen lies on this, so that it's told by shape as well as by color.
fn burst() -> Figure {
  polygon(List.filled_by(24, i => {
    reach = if i % 2 == 0 { 45.0 } else { 31.0 }
    point(reach, 0.0).rotated(15.0 * F64(i)).plus(point(50.0, 50.0))
  }))
}

// `line` is only an outline. The others fill the figure and then outline it.
type Paint = line | white | pink | pale | blue
data Part { paint: Paint, figure: Figure }

fn parts_of(artwork: Str) -> List<Part> {
  artwork.split(';').map(part => {
    (name, some(notation)) = part.trim().cut(' ') else panic("each part has a paint and a figure")
    paint = Paint.from_name(name) else panic("artwork only names paints that exist")
    Part { paint, figure: Figure.parse(notation) }
  })
}

// Turns the parts, and shrinks them to fit in a space of this center and extent.
fn tossed(parts: [Part], degrees: F64, center: Point, room: Point) -> List<Part> {
  turned = moved(parts, Placement { to: point(0.0, 0.0), degrees })
  bounds = Bounds.around(turned.flat_map(part => part.figure.points()))
  scale = min(0.9, min(room.x / bounds.extent().x, room.y / bounds.extent().y))
  moved(turned, Placement { origin: bounds.center(), to: center, scale })
}

fn moved(parts: [Part], placement: Placement) -> List<Part> {
  parts.map(part => Part { paint: part.paint, figure: part.figure.placed(placement) })
}

fn draw_parts(edit page: Page, parts: [Part], cell: Cell) {
  for part in moved(parts, cell.placement()) {
    match part.paint {
      :line => {}
      :white => page.clear(:fill(part.figure))
      :pink => page.cover(:pink, :fill(part.figure))
      :pale => page.cover(:blue, :fill(part.figure), 0.4)
      :blue => page.cover(:blue, :fill(part.figure))
    }

    page.print(:blue, :line(part.figure, 0.028 * cell.width))
  }
}
