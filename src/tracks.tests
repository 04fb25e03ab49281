import ./artwork { Lean, draw_thing }
import ./furniture { Thing }
import ./incident { Incident }
import ./map_reading { maps_on }
import ./overprinting { bursts_over_half_hidden, drawings_over_a_third_hidden }
import ./sample_pages { answer_for }
import ./sofa { MapSize, Square }
import ./street_map { draw_streets }

// The inks slip furthest, as a share of a square, where the squares are smallest.
fn smallest_pitch() -> F64 { maps_on(answer_for(Incident(:fiendish, 1)))[0].pitch() }

fn all_sofas(size: MapSize) -> List<Sofa> {
  all_squares(size)
    .flat_map(swinger => all_squares(size).map(anchor => Sofa { swinger, anchor }))
    .filter(sofa => sofa.is_on_a_street(size))
}

fn map_with(exhibit: Exhibit, grid: Grid) -> Page {
  var page = Page("")
  draw_streets(edit page, grid, square => square != exhibit.square)
  draw_thing(
    edit page,
    exhibit.thing.drawing(),
    exhibit.fate,
    exhibit.lean,
    grid.cell(exhibit.square),
  )
  page
}

// No route has more tracks over a square than this does, so it stands for every case.
test "half of a burst is left even with every possible swing drawn at once" {
  set_time_limit(120s)
  square = Square { x: each(1, 2), y: each(1, 2) }
  grid = Grid { corner: point(20.0, 40.0), width: 5.0 * smallest_pitch(), size: 5 }
  sofas = all_sofas(5)
  swings = sofas.flat_map(sofa => sofa.swings(5))
  expect swings.size == 32

  exhibit = Exhibit { square, thing: :policeman, fate: :fallen, lean: :left }
  var page = map_with(exhibit, grid)

  // Either rider may have either set of crossings.
  start = each(sofas[0], sofas[0].reversed())
  match each("answer", "head start") {
    "answer" => draw_route(edit page, grid, start, swings)
    else => draw_opening(edit page, grid, start, swings, [exhibit])
  }

  expect bursts_over_half_hidden(page) == []
}

// Every way that a trip of six swings can go on from these.
fn openings_from(swings: [Swing], size: MapSize) -> List<List<Swing>> {
  if swings.size == 6 { return [copy swings] }
  swings[swings.size - 1].after()
    .swings(size)
    .filter(next => not swings.any(swing => swing.before().lies_like(next.after())))
    .flat_map(next => openings_from(copy swings + [next], size))
}

// A track keeps to the outer part of its sweep.
fn runs_over(swing: Swing, square: Square) -> Bool {
  swing.sweeps(square)
    and (square.x - swing.anchor.x).abs() + (square.y - swing.anchor.y).abs() >= 2
}

test "two thirds of any drawing is left under as many tracks as a head start can have" {
  set_time_limit(120s)
  (square, most) =
    each((Square { x: 3, y: 2 }, 4), (Square { x: 2, y: 3 }, 4), (Square { x: 2, y: 2 }, 3))
  grid = Grid { corner: point(20.0, 40.0), width: 70.0, size: 7 }
  sofas = all_sofas(7)
  crowds = sofas
    .flat_map(sofa => sofa.swings(7))
    .flat_map(first => openings_from([first], 7))
    .map(opening => opening.filter(swing => runs_over(swing, square)))
  expect crowds.map(crowd => crowd.size).max() == most

  thickest = Map.of(
    crowds.filter(crowd => crowd.size == most),
    crowd => (crowd.map(swing => "{swing}").sorted(), copy crowd),
  )
  for thing in Thing.all {
    for lean in Lean.all {
      exhibit = Exhibit { square, thing, fate: :fallen, lean }
      plain = map_with(exhibit, grid)
      for _, swings in thickest {
        var page = copy plain
        draw_opening(edit page, grid, sofas[0], swings, [exhibit])
        expect drawings_over_a_third_hidden(page, plain) == []
      }
    }
  }
}
