import ./artwork { Cell, Lean, draw_thing }
import ./figure { point }
import ./press { Page, max_misalignment }
import ./scene { Fate }

// The narrowest square on any page, where the misalignment counts for most.
const cell = Cell { center: point(100.0, 100.0), width: 10.0 }

test "no ink leaves a thing's square, however it falls and however the inks slip" {
  var page = Page("")
  draw_thing(edit page, each(Thing.all).drawing(), each(Fate.all), each(Lean.all), cell)
  for mark in page.marks {
    (figure, spread) = match mark.shape {
      :fill(figure) => (figure, 0.0)
      :line(figure, width) | :dashes(figure, width) => (figure, width / 2.0)
      :words(_, _, _) => panic("things have no lettering")
    }

    for p in figure.points() {
      offset = p.minus(cell.center)
      expect max(offset.x.abs(), offset.y.abs()) + spread + max_misalignment < cell.width / 2.0
    }
  }
}
