import random
import ./answer_page { answer_page }
import ./artwork { draw_thing }
import ./incident { Incident }
import ./map_reading { maps_on }
import ./overprinting { buried_bursts }
import ./report { Report }
import ./sofa { Square }
import ./street_map { draw_streets }

// The inks slip furthest, as a share of a square, where the squares are smallest.
fn smallest_pitch() -> F64 {
  incident = Incident(:fiendish, 1)
  var rng = random.new(1)
  maps_on(answer_page(incident, Report.on(incident, edit rng)))[0].pitch()
}

// No route has more tracks over a square than this does, so it stands for every case.
test "half of a burst is left even with every possible swing drawn at once" {
  set_time_limit(120s)
  square = Square { x: each(1, 2), y: each(1, 2) }
  grid = Grid { corner: point(20.0, 40.0), width: 5.0 * smallest_pitch(), size: 5 }
  sofas = all_squares(5)
    .flat_map(swinger => all_squares(5).map(anchor => Sofa { swinger, anchor }))
    .filter(sofa => sofa.is_on_a_street(5))
  swings = sofas.flat_map(sofa => sofa.swings(5))
  expect swings.size == 32

  exhibit = Exhibit { square, thing: :policeman, fate: :fallen, lean: :left }
  var page = Page("")
  draw_streets(edit page, grid, other => other != square)
  draw_thing(edit page, exhibit.thing.drawing(), :fallen, exhibit.lean, grid.cell(square))

  // Either rider may have either set of crossings.
  start = each(sofas[0], sofas[0].reversed())
  match each("answer", "head start") {
    "answer" => draw_route(edit page, grid, start, swings)
    else => draw_opening(edit page, grid, start, swings, [exhibit])
  }

  expect buried_bursts(page) == []
}
