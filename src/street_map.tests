import ./incident { Incident }

test "the riders are told apart by their crossings, and take turns from Pinkerton on" (
  number: u32,
) {
  puzzle = Incident(:easy, number).puzzle
  for i, swing in puzzle.answer {
    swinger: Rider = if i % 2 == 0 { :pinkerton } else { :bluett }
    expect rider_on(swing.from, puzzle.scene.start) == swinger
    expect rider_on(swing.to, puzzle.scene.start) == swinger
    expect rider_on(swing.anchor, puzzle.scene.start) != swinger
  }
}

const grid = Grid { corner: point(20.0, 40.0), width: 90.0, size: 9 }

// The names of the squares that a figure reaches into, going by the printed grid.
fn squares_under(figure: Figure) -> Set<Text> {
  Set.of(figure.points().map(p => {
    x = ((p.x - 20.0) / 10.0).floor().to_int() else panic("on the page")
    y = ((p.y - 40.0) / 10.0).floor().to_int() else panic("on the page")
    Square { x, y }.name()
  }))
}

test "each fallen thing has a burst in its own square, and nothing else has one" (number: u32) {
  incident = Incident(:easy, number)
  var page = Page("")
  draw_map(edit page, grid, incident.puzzle.scene, incident.exhibits)
  var bursts = List<Text>()
  for mark in page.marks {
    if mark.coverage == 0.62 and mark.shape is :fill(figure) {
      bursts.extend(squares_under(figure).keys())
    }
  }

  expect bursts.sorted() == incident.puzzle.scene.squares(:fallen).map(at => at.name()).sorted()
}
